// The main screen: how things stand, and everything that has been written down.
import icons { Icon }
import extra/data_table
import ../rules/book { Book }
import ../rules/ledger { Line }
import ./count_dialog
import ./entry_dialog
import ./ledger_table { LedgerTable }
import ./overview { Reminders, Standing }
import ./purse_chart { PurseChart }

pub view DiaryScreen(book: Book) {
  live lines = ledger.lines(book.diary)

  <title>"{book.profile.relative}'s purse"</title>
  <header>
    <h1>"{book.profile.relative}'s purse"</h1>
    <div class="row actions no-print">
      <button on.click={count_dialog.new_count()}>
        <Icon name={icons.coins}/>"Count the purse"
      </button>
      <button class="primary" on.click={entry_dialog.new_entry()}>
        <Icon name={icons.plus}/>"Write an entry"
      </button>
    </div>
  </header>
  <div class="overview card">
    <Standing diary={book.diary}/>
    if @lines.size > 1 {
      <PurseChart lines={@lines}/>
    } else {
      <FirstSteps relative={book.profile.relative}/>
    }
  </div>
  <Reminders diary={book.diary}/>
  <Ledger lines={@lines.reversed()}/>
}

view FirstSteps(relative: Str) {
  <ol class="first-steps">
    <li>
      <strong>"Write an entry"</strong>
      " for each purchase, for pocket money, and when {relative}'s allowance goes into the purse."
    </li>
    <li>
      <strong>"Count the purse"</strong>" every week or two. The diary checks itself against it."
    </li>
    <li><strong>"Print the report"</strong>" when the year's account is due."</li>
  </ol>
}

view Ledger(lines: [Line]) {
  live rows = ledger_table.rows_of(lines)
  live table = data_table.table(@rows, row => row.id, ledger_table.columns)

  <div class="stack">
    <data_table.Toolbar table={@table} class="no-print"/>
    <LedgerTable table={@table} lines={lines} label="Diary"/>
    if @rows.size > 10 { <data_table.Footer table={@table} class="no-print"/> }
  </div>
}
