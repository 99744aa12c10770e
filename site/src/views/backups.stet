// Files that the diary is copied to and restored from.
import browser
import icons { Icon }
import json
import uploads
import widgets/dialog
import widgets/toasts
import ../rules/book { Book }
import ../rules/spreadsheet
import ../store

pub fn download(book: Book) {
  Files.download(File([json.encode(book)], "cash-diary-{store.today}.json"))
}

pub fn download_spreadsheet(book: Book) {
  Files.download(File([spreadsheet.to_csv(book.diary)], "cash-diary-{store.today}.csv"))
}

pub view RestoreButton(...uploads.FileButton) {
  <uploads.FileButton
    accept=".json"
    multiple={false}
    on.files={for file in value { read_backup(file) }}
    ...
  >
    <Icon name={icons.upload}/>
    "Restore a backup"
  </uploads.FileButton>
}

// A backup that has been read, and is waiting for her answer.
var offered: Book? = none

action read_backup(file: File) {
  queue if running

  text = await Files.read_text(file) else ""
  @offered = json.try_decode<Book>(text)
  if @offered is none {
    toasts.show(
      "That file isn't a backup of a cash diary, or it's damaged. Nothing was changed.",
      kind: :error,
    )
  }
}

// A task asks this, since a question from the file button's own handler can be declined as stale
// once a file has been chosen.
task ask_to_restore {
  restart on @offered

  backup = copy (@offered else return)
  entries = backup.diary.entries.size.with_noun("entry", "entries")
  detail = "It's {backup.profile.relative}'s diary, with {entries}. It will replace whatever is in this browser."
  is_destructive = store.book is not none
  if await dialog.confirm(
    "Restore this backup?",
    detail: detail,
    accept: "Restore it",
    is_destructive: is_destructive,
  ) {
    store.replace_book(backup)
  }

  @offered = none
}

// What's saved may have been written by a newer version of the page, so it's offered as it is.
pub view UnreadableAlert() {
  if not store.is_unreadable { return }
  <div class="alert danger" role="alert">
    <p>
      "There's a diary in this browser, but it can't be read. Keep a copy of it before you start another."
    </p>
    <button on.click={Files.download(File([store.saved_text()], "cash-diary-unreadable.json"))}>
      "Download it as it is"
    </button>
  </div>
}
