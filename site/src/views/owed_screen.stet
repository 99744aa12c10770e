// What she has paid for with her own money, and what she has been paid back.
import fields
import time { Date }
import extra/data_table { Column }
import widgets/dialog
import widgets/toasts
import ../rules/book { Book }
import ../rules/debts
import ../rules/diary { Diary }
import ../rules/entries { Entry }
import ../rules/money { Money }
import ../store
import ../words
import ./entry_dialog
import ./estimate_mark { EstimateMark }
import ./forms
import ./repay_dialog { RepayDialog }

data Row { number: Int, title: Text, date: Date, has_receipt: Bool, repaid: Date?, amount: Money }
Row is fields.Fields

fn row_of(entry: Entry) -> Row {
  Row {
    number: entry.number,
    title: entry.title,
    date: entry.when.date,
    has_receipt: entry.has_receipt,
    repaid: entry.repaid?.date,
    amount: entry.amount,
  }
}

const unpaid_columns: List<Column> = [
  data_table.column("title", "What", cell_class: "wrap"),
  data_table.column("date", "You paid on"),
  data_table.column("has_receipt", "Receipt"),
  data_table.column("amount", "Amount"),
]

const repaid_columns: List<Column> = [
  data_table.column("title", "What", cell_class: "wrap"),
  data_table.column("date", "You paid on"),
  data_table.column("repaid", "Paid back on"),
  data_table.column("amount", "Amount"),
  data_table.actions_column("Take back", width: 120),
]

pub view OwedScreen(book: Book) {
  var paying: List<Int>? = none
  live owed = book.diary.owed()
  live rows = debts.unpaid(book.diary).map(row_of)
  live table = data_table.table(@rows, row => "{row.number}", unpaid_columns, selectable: true)
  live ticked = @table.selected_rows()
  live chosen = if @ticked.is_empty() { @rows } else { @ticked }

  <title>"Owed to you"</title>
  <header>
    <hgroup>
      if @owed == 0 {
        <h1>"You aren't owed anything"</h1>
      } else {
        <h1>"You're owed " <span class="hers">{words.money(@owed)}</span></h1>
      }
      <p>
        "What you pay for stays apart from {book.profile.relative}'s money until you pay yourself back."
      </p>
    </hgroup>
    if @owed > 0 {
      <button class="primary" on.click={@paying = @chosen.map(row => row.number)}>
        if @ticked.is_empty() {
          "Pay it all back"
        } else {
          "Pay back {words.money(@ticked.sum(row => row.amount))}"
        }
      </button>
    }
  </header>
  if @rows.is_empty() {
    <p class="empty">
      "When you use your own money, write an entry and choose “I paid”. It will wait here."
    </p>
  } else {
    <data_table.Table table={@table} label="Not yet paid back" class="unpaid">
      view cell(row, field) { <Cell diary={book.diary} row={row} field={field}/> }
    </data_table.Table>
    if @table.page_count > 1 { <data_table.Footer table={@table}/> }
  }
  <Repaid diary={book.diary}/>
  if @paying is some(numbers) {
    <RepayDialog
      diary={book.diary}
      numbers={numbers}
      on.close={@paying = none}
      on.paid={
        @paying = none
        @table.clear_selection()
      }
    />
  }
}

view Repaid(diary: Diary) {
  live rows = debts.repaid(diary).map(row_of)
  live table = data_table.table(@rows, row => "{row.number}", repaid_columns)

  if not @rows.is_empty() {
    <section>
      <h2>"Already paid back"</h2>
      <data_table.Table table={@table} label="Already paid back" class="repaid">
        view cell(row, field) { <Cell diary={diary} row={row} field={field}/> }
      </data_table.Table>
      if @table.page_count > 1 { <data_table.Footer table={@table}/> }
    </section>
  }
}

view Cell(diary: Diary, row: Row, field: Str) {
  entry = diary.entries.get(row.number) else return

  match field {
    "title" => {
      <button class="link" on.click={entry_dialog.edit_entry(entry)}>{row.title}</button>
      <span class="muted">" No. {row.number}"</span>
      <EstimateMark entry={entry}/>
    }
    "date" => "{words.day(row.date)}"
    "repaid" => if row.repaid is some(date) { "{words.day(date)}" }
    "has_receipt" if row.has_receipt => <span class="muted">"Kept"</span>
    "has_receipt" => <span class="badge warning">"Missing"</span>
    "amount" => "{words.money(row.amount)}"
    else => {
      <button
        class="ghost small"
        aria-label="Take back the repayment of No. {row.number}"
        on.click={take_back(entry)}
      >
        "Take back"
      </button>
    }
  }
}

action take_back(entry: Entry) {
  skip if running

  detail = "Do this only if you never took the {words.money(entry.amount)}, or have put it back. The diary will expect it in the purse, and you'll be owed it again."
  if not await dialog.confirm(
    "Take back the repayment for “{entry.title}”?",
    detail: detail,
    accept: "Take it back",
  ) {
    return
  }

  number = entry.number
  {
    forms.check_entry(entry, advice: "Nothing was taken back.")
    forms.save(it => it.take_back_repayment(number))
  } catch problem {
    toasts.show(problem.message, kind: :warning)
    return
  }

  store.announce("You're owed for “{entry.title}” again.")
}
