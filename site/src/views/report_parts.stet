// The report's totals, its differences and its corrections.
import ../fix_words
import ../rules/book { Correction }
import ../rules/checks { Check }
import ../rules/count_changes { CountChange }
import ../rules/entries { Source }
import ../rules/money { Money }
import ../rules/report { Report, Section, total }
import ../screens
import ../words { full_day, signed }

// This comes first, and no setting leaves it out.
pub view Unresolved(account: Report) {
  agreed = account.checks.count(check => not check.is_unresolved())

  <section class="unresolved" class.has-some={not account.unresolved.is_empty()}>
    <h2>"Unresolved differences"</h2>
    <p>
      if account.unresolved.is_empty() { "There are none. " }
      if account.checks.is_empty() {
        "The purse wasn't checked against the diary in this year."
      } else {
        "The purse agreed with the diary at {agreed} of this year's {account.checks.size.with_noun("count", "counts")}."
      }
    </p>
    if not account.unresolved.is_empty() {
      <table>
        <thead>
          <tr>
            <th>"Between the counts of"</th>
            <th class="number wide-only">"Expected"</th>
            <th class="number wide-only">"Counted"</th>
            <th class="number">"Difference"</th>
          </tr>
        </thead>
        <tbody>
          for check in account.unresolved key check.id() {
            <Difference check={check} account={account}/>
          }
        </tbody>
      </table>
    }
  </section>
}

view Difference(check: Check, account: Report) {
  counted_on = check.to.when.date

  <tr>
    <td>
      <a href={screens.count_link(check.id())}>
        "{full_day(check.from.when.date)} and {full_day(counted_on)}"
      </a>
      if counted_on < account.year.first {
        " " <small>"From an earlier year, so not in the totals below."</small>
      }
      if counted_on > account.year.last {
        " " <small>"Found after this year ended, so not in the totals below."</small>
      }
      if not check.to.note.is_empty() { " " <small>{check.to.note}</small> }
    </td>
    <td class="number wide-only">{words.money(check.expected)}</td>
    <td class="number wide-only">{words.money(check.to.cash)}</td>
    <td class="number"><strong>{words.verdict(check)}</strong></td>
  </tr>
}

// A note on an unresolved count is shown with its difference.
pub view Notes(account: Report) {
  noted = account.checks.filter(check => not check.is_unresolved() and not check.to.note.is_empty())

  if noted.is_empty() { return }
  <section>
    <h2>"Notes on counts that agreed"</h2>
    <ul>
      for check in noted key check.id() {
        <li>"{full_day(check.to.when.date)}: {check.to.note}"</li>
      }
    </ul>
  </section>
}

pub view Summary(account: Report) {
  <div class="summary">
    <section class="purse">
      <h2>"The purse"</h2>
      <dl>
        <Figure label="At the start" text={words.money(account.opening_cash)}/>
        for source in Source.all {
          received = total(account.income_from(source))
          if received > 0 { <Figure label={source.label} text={signed(received)}/> }
        }
        <Figure label="Spent from the purse" text={signed(-account.paid_from_purse)}/>
        <Figure label="Paid back to the guardian" text={signed(-account.repaid)}/>
        if account.checks.any(check => check.is_unresolved()) {
          <Figure label="Unresolved differences, net" text={signed(account.counted_difference)}/>
        }
        <Figure label="At the end" text={words.money(account.closing_cash)}/>
      </dl>
    </section>
    <section class="guardian">
      <h2>"The guardian's own money"</h2>
      <dl>
        <Figure label="Owed at the start" text={words.money(account.owed_at_start)}/>
        <Figure label="Spent by the guardian" text={signed(account.paid_by_guardian)}/>
        <Figure label="Paid back from the purse" text={signed(-account.repaid)}/>
        <Figure label="Owed at the end" text={words.money(account.owed_at_end)}/>
      </dl>
    </section>
  </div>
}

view Figure(label: Str, text: Str) {
  <div><dt>{label}</dt><dd class="money">{text}</dd></div>
}

pub view Categories(account: Report) {
  largest = account.sections.map(section => total(section.entries)).max() else return

  <section class="categories">
    <h2>"Spending by category"</h2>
    <table>
      <thead>
        <tr>
          <th>"Category"</th>
          <th class="wide-only"></th>
          <th class="number">"Undocumented"</th>
          <th class="number">"Total"</th>
        </tr>
      </thead>
      <tbody>
        for section in account.sections key section.category {
          <CategoryRow section={section} largest={largest}/>
        }
      </tbody>
      <tfoot>
        <tr>
          <th>"All spending"</th>
          <td class="wide-only"></td>
          <td class="number">{words.money(total(account.undocumented()))}</td>
          <td class="number">{words.money(total(account.spending()))}</td>
        </tr>
      </tfoot>
    </table>
  </section>
}

view CategoryRow(section: Section, largest: Money) {
  spent = total(section.entries)
  undocumented = total(section.entries.filter(entry => entry.is_undocumented()))

  <tr>
    <td>{section.category.label}</td>
    <td class="bar wide-only">
      <div style.width="{100 * spent.units / largest.units}%">
        <div style.width="{100 * undocumented.units / spent.units}%"></div>
      </div>
    </td>
    <td class="number">
      if undocumented > 0 { "{words.money(undocumented)}" } else { "–" }
    </td>
    <td class="number">{words.money(spent)}</td>
  </tr>
}

pub view Estimates(account: Report) {
  marked = account.estimated()

  if marked.is_empty() { return }
  <section class="estimates">
    <h2>"Estimates"</h2>
    <p>
      "Of the figures above, {words.money(total(marked))} is estimated, in {marked.size.with_noun("entry", "entries")} marked below. "
      "An estimate was worked back from a count of the purse, and has no receipt or signature."
    </p>
  </section>
}

pub view Corrections(corrections: List<Correction>) {
  if corrections.is_empty() { return }
  <section class="corrections">
    <h2>"Corrections that the guardian approved"</h2>
    <ul>
      for at, correction in corrections key at {
        <li>
          "{fix_words.cleared_by(correction)} "
          "Approved on {full_day(correction.approved_on)}: {fix_words.approved(correction)}"
        </li>
      }
    </ul>
  </section>
}

pub view CountChanges(changes: List<CountChange>) {
  if changes.is_empty() { return }
  <section class="count-changes">
    <h2>"Counts changed by hand"</h2>
    <ul>
      for at, change in changes key at {
        <li>
          {what_was_done(change)}
          for check in change.altered key check.id() {
            if check.id() == change.was.id() {
              " It had been {words.verdict(check)}."
            } else {
              " The count of {full_day(check.to.when.date)} had been {words.verdict(check)}."
            }
          }
        </li>
      }
    </ul>
  </section>
}

fn what_was_done(change: CountChange) -> Text {
  count = "The count of {full_day(change.was.when.date)}"
  (day, cash) = (full_day(change.changed_on), words.money(change.was.cash))
  now = change.now else return "{count}, which found {cash}, was deleted on {day}."
  moved = if now.when == change.was.when { "" } else { ", and moved to {full_day(now.when.date)}" }
  "{count} was changed on {day} from {cash} to {words.money(now.cash)}{moved}."
}
