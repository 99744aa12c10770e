// Every count of the purse, with the working of the one that's chosen.
import icons { Icon }
import extra/data_table
import ../rules/book { Book }
import ../rules/checks { Check }
import ../rules/drafts { EntryDraft }
import ../rules/ledger { Line }
import ../screens
import ../words
import ./count_dialog
import ./entry_dialog
import ./ledger_table { LedgerTable }
import ./suggestions { Approved, Suggestions }

pub view CountsScreen(book: Book, count_id: Int?) {
  live all = checks.all_checks(book.diary).reversed()
  live chosen = @all.first_where(check => check.id() == count_id) else @all.first()

  <title>"Counts"</title>
  <header>
    <h1>"Counts"</h1>
    <button class="primary" on.click={count_dialog.new_count()}>
      <Icon name={icons.coins}/>
      "Count the purse"
    </button>
  </header>
  if @chosen is some(check) {
    <div class="counts">
      <CountList all={@all} chosen_id={check.id()}/>
      <Working key={check.id()} book={book} check={check}/>
    </div>
  } else {
    <p class="empty">
      "You haven't counted the purse since the diary opened. The more often you do, the fewer days there are to search when something is off."
    </p>
  }
}

view CountList(all: [Check], chosen_id: Int) {
  <ul class="count-list" aria-label="All counts">
    for check in all key check.id() {
      <li>
        <a
          href={screens.count_link(check.id())}
          aria-current={if check.id() == chosen_id { "true" }}
        >
          <span>"{words.day(check.to.when.date)} "</span>
          <span class="status {if check.is_unresolved() { "danger" } else { "success" }}">
            {words.verdict(check)}
          </span>
        </a>
      </li>
    }
  </ul>
}

view Working(book: Book, check: Check) {
  live lines = ledger.between(ledger.lines(book.diary), check)

  <article class="working">
    <Verdict check={check}/>
    <Sum check={check} lines={@lines}/>
    if not check.to.note.is_empty() { <p class="note">"Your note: {check.to.note}"</p> }
    <Approved book={book} check={check}/>
    if check.is_unresolved() { <Suggestions book={book} check={check}/> }
    <div class="row between">
      <h2>"Between the two counts"</h2>
      <button on.click={add_forgotten(check)}>"Add a forgotten entry"</button>
      <button on.click={count_dialog.edit_count(check.to)}>"Edit count or note"</button>
    </div>
    <Entries lines={@lines}/>
  </article>
}

fn add_forgotten(check: Check) {
  entry_dialog.open(EntryDraft { date: check.to.when.date, before_count: check.id() })
}

view Verdict(check: Check) {
  <hgroup class="verdict" class.off={check.is_unresolved()}>
    if check.is_unresolved() {
      <h2>"The purse was {words.verdict(check)}"</h2>
      <p>"It arose between your counts {words.span(check)}."</p>
    } else {
      <h2>"The purse agreed to the cent"</h2>
      <p>"The entries add up between your counts {words.span(check)}."</p>
    }
  </hgroup>
}

view Sum(check: Check, lines: [Line]) {
  <dl class="sum">
    <div>
      <dt>"Counted {words.day(check.from.when.date)}"</dt><dd>{words.money(check.from.cash)}</dd>
    </div>
    <div><dt>"Put in"</dt><dd>{words.signed(ledger.money_in(lines))}</dd></div>
    <div><dt>"Taken out"</dt><dd>{words.signed(-ledger.money_out(lines))}</dd></div>
    <div class="outcome"><dt>"Should have been"</dt><dd>{words.money(check.expected)}</dd></div>
    <div class="outcome">
      <dt>"Counted {words.day(check.to.when.date)}"</dt><dd>{words.money(check.to.cash)}</dd>
    </div>
  </dl>
}

view Entries(lines: [Line]) {
  live rows = ledger_table.rows_of(lines)
  live columns = ledger_table.columns.filter(column => column.field != "kind")
  live table = data_table.table(@rows, row => row.id, @columns)

  <LedgerTable
    table={@table}
    lines={lines}
    label="Entries between the two counts"
    empty="Nothing was written down between them."
  />
  if @table.page_count > 1 { <data_table.Footer table={@table}/> }
}
