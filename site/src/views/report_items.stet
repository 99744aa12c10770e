// The report's entries, one by one.
import ../rules/entries { Entry }
import ../rules/report { Report, total }
import ../words { full_day, money }

// The short report leaves out the entries that have receipts, but never those that don't.
pub view Items(account: Report, lists_all: Bool) {
  missing = account.undocumented()

  <section class="items">
    <h2>
      if lists_all { "Every entry" } else { "Undocumented spending" }
    </h2>
    <p>
      if account.sections.is_empty() {
        "Nothing was spent in this year."
      } else {
        "Of {account.spending().size.with_noun("expense", "expenses")}, {missing.size} had no receipt or signature."
      }
    </p>
    if lists_all {
      for section in account.sections key section.category {
        <Group name={section.category.label} entries={section.entries}/>
      }
      <Group name="Money in" entries={account.income}/>
    } else {
      <Group name="No receipt or signature" entries={missing}/>
      <Group
        name="Estimated money in"
        entries={account.income.filter(entry => entry.is_estimated())}
      />
    }
  </section>
}

view Group(name: Str, entries: [Entry]) {
  if entries.is_empty() { return }
  <table aria-label={name}>
    <thead>
      <tr><th colspan="3">{name}</th><th class="number">{money(total(entries))}</th></tr>
    </thead>
    <tbody>
      for entry in entries { <Item entry={entry}/> }
    </tbody>
  </table>
}

view Item(entry: Entry) {
  <tr>
    <td class="reference">"No. {entry.number}"</td>
    <td class="day">{full_day(entry.when.date)}</td>
    <td>
      {entry.title}
      if entry.is_undocumented() { " " <span class="mark">"Undocumented"</span> }
      if entry.is_estimated() { " " <span class="mark">"Estimated"</span> }
      if entry.split_mark() is some(mark) { " " <small>{mark}</small> }
      if entry.kind is :outlay(_) { " " <small class="hers">{who_paid(entry)}</small> }
      if not entry.note.is_empty() { " " <small>{entry.note}</small> }
    </td>
    <td class="number">{money(entry.amount)}</td>
  </tr>
}

fn who_paid(outlay: Entry) -> Text {
  repaid = outlay.repaid else return "Paid by the guardian, and still owed."
  "Paid by the guardian, and paid back on {full_day(repaid.date)}."
}
