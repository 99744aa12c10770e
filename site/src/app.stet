// Guardian's Cash Diary. The rules are in rules/, what's saved is in store.stet, and the screens
// are in views/.
import icons { Icon }
import router
import site
import widgets/dialog
import widgets/toasts
import ./rules/book { Book }
import ./rules/diary { Diary }
import ./rules/explanations
import ./rules/fixes { Fix }
import ./rules/repayments
import ./rules/sample
import ./screens { Screen }
import ./store
import ./views/count_dialog { CountDialog }
import ./views/counts_screen { CountsScreen }
import ./views/diary_screen { DiaryScreen }
import ./views/entry_dialog { EntryDialog }
import ./views/owed_screen { OwedScreen }
import ./views/report_screen { ReportScreen }
import ./views/settings_screen { SettingsScreen }
import ./views/split_dialog { SplitDialog }
import ./views/suggestions { says_it_happened, says_they_differ }
import ./views/welcome { Welcome }

// No explanation is applied without a yes, and there's no way round the function that asks for one.
// `explain` and `doubts_raised_by` only try corrections out, on a copy.
claim before store.approve(_, _, _) { dialog.confirm returned true }

claim never uses Fix.correct except [
  store.approve,
  explanations.explain,
  explanations.doubts_raised_by,
]

// The yes is to that very explanation, and another question's yes is to those very lookalikes.
claim before store.approve(_, approved, cleared) {
  says_it_happened(_, approved) returned true
    and (cleared.is_empty() or says_they_differ(cleared) returned true)
}

// Every repayment goes through one of the two functions that look for lookalikes.
claim never uses Diary.repay except [repayments.repay_all, Fix.correct, sample.sample_book]

// Only an approved explanation changes what she was paid back.
claim never uses Diary.reprice except [Fix.correct]

// No diary is erased or replaced without a yes, even if it's the sample, and there's no way round
// the function that sees whether it has changed since she was asked.
claim before store.replace_book(_) { dialog.confirm returned true }

claim never uses store.replace_book except [store.ask_to_replace]

// Apart from that, only starting a diary, changing it and Undo write what's saved.
claim never uses Storage.set except [
  store.replace_book,
  store.begin,
  store.change_diary,
  store.set_profile,
  store.approve,
  store.announce,
]

const config = site.Config { base: "./" }

view Page() {
  if store.book is some(book) { <Shell book={book}/> } else { <Welcome/> }
  <dialog.ConfirmDialog/>
  <toasts.ToastList class="no-print"/>
}

view Shell(book: Book) {
  live screen = Screen.from_name(router.query("screen") else "") else :diary

  <div class="shell">
    <header>
      <a class="brand" href={Screen.diary.link()}>
        <Icon name={icons.book_open_check}/>"Cash Diary"
      </a>
      <nav>
        for other in Screen.all {
          <a href={other.link()} aria-current={if other == @screen { "page" }}>
            <ScreenIcon screen={other}/>
            {other.label}
          </a>
        }
      </nav>
    </header>
    <main class="flow" class.narrow={@screen == :settings}>
      <Banners book={book}/>
      match @screen {
        :diary => <DiaryScreen book={book}/>
        :counts => <CountsScreen book={book} count_id={router.query("count")?.to_int()}/>
        :owed => <OwedScreen book={book}/>
        :report => <ReportScreen book={book}/>
        :settings => <SettingsScreen book={book}/>
      }
    </main>
  </div>
  <EntryDialog book={book}/>
  <SplitDialog/>
  <CountDialog book={book}/>
}

view ScreenIcon(screen: Screen) {
  match screen {
    :diary => <Icon name={icons.notebook_pen}/>
    :counts => <Icon name={icons.coins}/>
    :owed => <Icon name={icons.hand_coins}/>
    :report => <Icon name={icons.file_text}/>
    :settings => <Icon name={icons.settings}/>
  }
}

view Banners(book: Book) {
  if store.has_save_failed {
    <p class="alert danger no-print" role="alert">
      "This browser couldn't save your last change. Download a backup from Settings before you close the page."
    </p>
  }
  if book.is_sample {
    <div class="sample-banner no-print">
      <span>
        "This is a made-up sample."
        <span class="wide-only">" Try anything, since it's cleared when you start your own."</span>
      </span>
      <button class="small" on.click={ask_to_leave_sample()}>"Start my own"</button>
    </div>
  }
}

action ask_to_leave_sample() {
  skip if running

  _ = await store.ask_to_replace(
    none,
    "Clear the sample?",
    detail: "Anything that you've written in it goes too.",
    accept: "Clear it",
    refusal: "Nothing was cleared.",
    is_destructive: false,
  )
}
