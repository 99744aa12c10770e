// The cash book's lines as a table, with his money and hers in columns of their own.
import fields
import icons { Icon }
import time { Date }
import extra/data_table { Column }
import ../rules/entries { Entry }
import ../rules/ledger { Line }
import ../rules/money { Money }
import ../screens
import ../words
import ./count_dialog
import ./entry_dialog
import ./estimate_mark { EstimateMark }

pub data Row {
  id: Text,
  position: Int,  // Its line's place in the ledger.
  date: Date,
  title: Text,
  detail: Text = "",
  mark: Text = "",
  kind: Text,
  receipt: Text = "",
  purse: Money? = none,
  hers: Money? = none,
  balance: Money,
}

pub Row is fields.Fields

pub const columns: List<Column> = [
  data_table.column("title", "What", cell_class: "wrap", also_shows: ["detail", "mark"]),
  data_table.column("date", "Date"),
  data_table.column("kind", "Category", filter: true, cell_class: "wide-only"),
  data_table.column("receipt", "Receipt", filter: true),
  data_table.column("hers", "Your money", cell_class: "card-top"),
  data_table.column("purse", "Purse", cell_class: "card-top"),
  data_table.column("balance", "Balance", sortable: false),
]

pub fn rows_of(lines: [Line]) -> List<Row> {
  List.filled_by(lines.size, position => row_of(lines[position], position))
}

fn row_of(line: Line, position: Int) -> Row {
  row = Row {
    id: "count-{line.when.turn}",
    position,
    date: line.when.date,
    title: "Counted the purse",
    kind: "Count",
    purse: line.event.purse_change(),
    hers: line.event.guardian_change(),
    balance: line.balance,
  }

  match line.event {
    :opening(_) => Row { ..row, title: "Opened the diary" }
    :count(check) => Row { ..row, detail: check.to.note }
    :entry(entry) => Row {
      ..row,
      id: "entry-{entry.number}",
      title: entry.title,
      detail: detail_of(entry),
      mark: mark_of(entry),
      kind: entry.label(),
      receipt: receipt_of(entry),
    }
    :repayment(entry) => Row {
      ..row,
      id: "repayment-{entry.number}",
      title: "Paid back: {entry.title}",
      detail: "For No. {entry.number}",
      mark: mark_of(entry),
      kind: "Paid back to you",
    }
  }
}

fn detail_of(entry: Entry) -> Text {
  details: List<Text> = ["No. {entry.number}", entry.split_mark() else "", entry.note]
  details.filter(detail => not detail.is_empty()).join(" · ")
}

fn mark_of(entry: Entry) -> Str {
  if entry.is_estimated() { "Estimated" } else { "" }
}

fn receipt_of(entry: Entry) -> Text {
  if entry.is_undocumented() { return "Missing" }
  match entry.category() {
    none => ""
    some(:pocket_money) => "Signed"
    some(_) => "Kept"
  }
}

// `table` has to have the rows of `lines`.
pub view LedgerTable(table: data_table.table<Row>, lines: [Line], label: Str, empty: Str = "") {
  <data_table.Table table={table} label={label} empty={empty} class="ledger">
    view cell(row, field) {
      line = lines.get(row.position) else return
      match field {
        "title" => <Title row={row} line={line}/>
        "date" => "{words.day(row.date)}"
        "kind" => <span class="muted">{row.kind}</span>
        "receipt" if row.receipt == "Missing" => <span class="badge warning">"Missing"</span>
        "receipt" => if not row.receipt.is_empty() { <span class="muted">{row.receipt}</span> }
        "hers" => if row.hers is some(change) {
          <span class="hers">
            <small class="narrow-only">"Yours "</small>{words.signed(change)}
          </span>
        }
        "purse" => if row.purse is some(change) {
          <span class.success={change > 0}>{words.signed(change)}</span>
        }
        else => <span class="balance" class.danger={row.balance < 0}>
          {words.money(row.balance)}
        </span>
      }
    }
  </data_table.Table>
}

view Title(row: Row, line: Line) {
  match line.event {
    :opening(count) => {
      <span class="counted">
        <Icon name={icons.coins}/>
        <button class="plain row-link" on.click={count_dialog.edit_count(count)}>
          {row.title}
        </button>
      </span>
    }
    :count(check) => {
      <span class="counted" class.off={check.is_unresolved()}>
        <Icon name={icons.coins}/>
        <a class="row-link" href={screens.count_link(check.id())}>{row.title}</a>
        " "
        <span class="badge {if check.is_unresolved() { "danger" } else { "success" }}">
          {words.verdict(check)}
        </span>
      </span>
    }
    :entry(entry) | :repayment(entry) => {
      <button
        class="plain row-link"
        aria-label="Edit {row.title}, No. {entry.number}"
        on.click={entry_dialog.edit_entry(entry)}
      >
        {row.title}
      </button>
      " "
      <small class="muted">{row.detail}</small>
      <EstimateMark entry={entry}/>
    }
  }
}
