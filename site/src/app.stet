// Guardian's Cash Diary. The rules are in rules/, what's saved is in store.stet, and the screens
// are in views/.
import icons { Icon }
import widgets/dialog
import widgets/toasts
import ./rules/book { Book }
import ./store
import ./views/diary_screen { DiaryScreen }
import ./views/entry_dialog { EntryDialog }
import ./views/welcome { Welcome }

// The screen is in the query string, so that any host of plain files can serve a link to it.
view Page() at "/" {
  if store.book is some(book) {
    <div class="shell">
      <header>
        <a class="brand" href="/"><Icon name={icons.book_open_check}/>"Cash Diary"</a>
      </header>
      <main class="flow">
        <Banners book={book}/>
        <DiaryScreen book={book}/>
      </main>
    </div>
    <EntryDialog book={book}/>
  } else {
    <Welcome/>
  }
  <dialog.ConfirmDialog/>
  <toasts.ToastList class="no-print"/>
}

view Banners(book: Book) {
  if store.has_save_failed {
    <p class="alert danger no-print" role="alert">
      "This browser couldn't save your last change. Download a backup from Settings before you close the page."
    </p>
  }
  if book.is_sample {
    <div class="sample-banner no-print">
      <span>
        "This is a made-up sample. Try anything: nothing you do in it is kept when you start your own."
      </span>
      <button class="small" on.click={store.leave_sample()}>"Start my own diary"</button>
    </div>
  }
}
