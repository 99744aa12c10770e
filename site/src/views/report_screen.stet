// The year's account, laid out as the sheet that it prints on.
import icons { Icon }
import locale
import ../rules/book { Book }
import ../rules/report { Report, Year }
import ../store
import ../words { full_day }
import ./report_items { Items }
import ./report_parts {
  Categories, Corrections, CountChanges, Estimates, Notes, Summary, Unresolved,
}

pub view ReportScreen(book: Book) {
  var years_back = 0
  var lists_all = true
  live years = report.years_of(book.diary, store.today, book.profile.first_month).reversed()
  live year = @years.get(@years_back) else @years.first()

  <title>"Account of {book.profile.relative}'s money"</title>

  chosen = @year else return

  <div class="row controls no-print">
    <select aria-label="Year" value={edit @years_back}>
      for back, other in @years key back { <option value="{back}">{name_of(other)}</option> }
    </select>
    <label><input type="checkbox" checked={edit @lists_all}/>"List every entry"</label>
    <button class="primary end" on.click={Window.print()}>
      <Icon name={icons.printer}/>"Print"
    </button>
  </div>
  <Sheet book={book} account={report.report(book.diary, chosen)} lists_all={@lists_all}/>
}

fn name_of(year: Year) -> Text {
  if year.first.month == 1 { return "{year.first.year}" }
  "{locale.date(year.first, :month_and_year)} to {locale.date(year.last, :month_and_year)}"
}

view Sheet(book: Book, account: Report, lists_all: Bool) {
  <article class="sheet">
    <Heading book={book} year={account.year}/>
    <Unresolved account={account}/>
    <Summary account={account}/>
    <Categories account={account}/>
    <Estimates account={account}/>
    <Corrections corrections={book.corrections_in(account.year)}/>
    <CountChanges changes={book.count_changes_in(account.year, store.today)}/>
    <Notes account={account}/>
    <Items account={account} lists_all={lists_all}/>
    <div class="signature">
      <span>
        "Signed{if book.profile.guardian.is_empty() { "" } else { ", {book.profile.guardian}" }}"
      </span>
      <span>"Date"</span>
    </div>
  </article>
}

view Heading(book: Book, year: Year) {
  first = max(year.first, book.diary.opening().when.date)

  <hgroup>
    <h1>
      "Account of {book.profile.relative}'s money{if book.is_sample { " (sample)" } else { "" }}"
    </h1>
    <p>
      "{full_day(first)} to {full_day(year.last)}"
      if store.today < year.last { ", as it stood on {full_day(store.today)}" }
      if not book.profile.guardian.is_empty() { " · Kept by {book.profile.guardian}" }
    </p>
  </hgroup>
}
