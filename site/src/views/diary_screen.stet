// The main screen: how things stand, and everything that has been written down.
import icons { Icon }
import extra/data_table
import ../rules/book { Book }
import ../rules/checks
import ../rules/ledger
import ../words
import ./count_dialog
import ./entry_dialog
import ./ledger_table { LedgerTable }

pub view DiaryScreen(book: Book) {
  live lines = ledger.lines(book.diary).reversed()
  live rows = ledger_table.rows_of(@lines)
  live table = data_table.table(@rows, row => row.id, ledger_table.columns)

  <title>"{book.profile.relative}'s purse"</title>
  <header>
    <h1>"{book.profile.relative}'s purse"</h1>
    <button on.click={count_dialog.new_count()}><Icon name={icons.coins}/>"Count the purse"</button>
    <button class="primary" on.click={entry_dialog.new_entry()}>
      <Icon name={icons.plus}/>"Write an entry"
    </button>
  </header>
  <Standing book={book}/>
  <div class="stack">
    <data_table.Toolbar table={@table} class="no-print"/>
    <LedgerTable table={@table} lines={@lines} label="Diary"/>
    <data_table.Footer table={@table} class="no-print"/>
  </div>
}

view Standing(book: Book) {
  live purse = checks.purse_now(book.diary)
  live unresolved = checks.all_checks(book.diary).count(check => check.is_unresolved())

  <dl class="stats">
    <div><dt>"Should be in the purse"</dt><dd>{words.money(@purse)}</dd></div>
    <div><dt>"Owed to you"</dt><dd class="hers">{words.money(book.diary.owed())}</dd></div>
    <div><dt>"Unresolved differences"</dt><dd>"{@unresolved}"</dd></div>
  </dl>
}
