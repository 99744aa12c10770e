// The cash book as a CSV file, for an accountant's spreadsheet.
import csv
import ./diary { Diary }
import ./entries { Entry }
import ./ledger { Line }
import ./money { Money }

const headings: List<Text> = [
  "Date", "No.", "What", "Category", "Undocumented", "Guardian's money", "Purse", "Difference",
  "Balance", "Note",
]

pub fn to_csv(diary: Diary) -> Text {
  var sheet = csv.Writer.for_people(',')
  sheet.write_row(headings)
  for line in ledger.lines(diary) { sheet.write_row(cells(line)) }

  // Excel needs this mark to read the file as UTF-8.
  "\u{feff}{sheet.take_text()}"
}

fn cells(line: Line) -> List<Text> {
  (what, note): (List<Text>, Text) = match line.event {
    :opening(_) => (["", "Opened the diary", "", ""], "")
    :count(check) => (["", "Counted the purse", "", ""], check.to.note)
    :repayment(entry) => (["{entry.number}", "Paid back: {entry.title}", "", ""], marked(entry, []))
    :entry(entry) => {
      mark = if entry.is_undocumented() { "yes" } else { "" }
      notes: List<Text> = [entry.split_mark() else "", entry.note]
      (["{entry.number}", entry.title, entry.label(), mark], marked(entry, notes))
    }
  }

  difference = if line.event is :count(check) { check.difference() } else { none }
  sums: List<Money?> = [
    line.event.guardian_change(),
    line.event.purse_change(),
    difference,
    line.balance,
  ]
  ["{line.when.date}"] + what + sums.map(sum => sum.map(it => "{it}") else "") + [note]
}

// Marks lead the note, so that the columns are the same in every year's sheet.
fn marked(entry: Entry, notes: List<Text>) -> Text {
  marks: List<Text> = if entry.is_estimated() { ["Estimated"] } else { [] }
  (marks + notes).filter(note => not note.is_empty()).join(" · ")
}
