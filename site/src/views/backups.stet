// Files that the diary is copied to and restored from.
import browser
import icons { Icon }
import json
import uploads
import widgets/toasts
import ../rules/book { Book }
import ../rules/entries { Entry }
import ../rules/losses
import ../rules/spreadsheet
import ../store
import ../words

pub fn download(book: Book) {
  Files.download(File([json.encode(book)], "cash-diary-{store.today}.json"))
}

pub fn download_spreadsheet(book: Book) {
  Files.download(File([spreadsheet.to_csv(book.diary)], "cash-diary-{store.today}.csv"))
}

pub view RestoreButton(...uploads.FileButton) {
  <uploads.FileButton
    accept=".json"
    multiple={false}
    on.files={for file in value { read_backup(file) }}
    ...
  >
    <Icon name={icons.upload}/>
    "Restore a backup"
  </uploads.FileButton>
}

// A backup that has been read, and is waiting for her answer.
var offered: Book? = none

action read_backup(file: File) {
  queue if running

  text = await Files.read_text(file) else ""
  @offered = json.try_decode<Book>(text)
  if @offered is none {
    toasts.show(
      "That file isn't a backup of a cash diary, or it's damaged. Nothing was changed.",
      kind: :error,
    )
  }
}

// A task asks this, since a question from the file button's own handler can be declined as stale
// once a file has been chosen.
task ask_to_restore {
  restart on @offered

  backup = copy (@offered else return)
  entries = backup.diary.entries.size.with_noun("entry", "entries")
  var detail = "It's {backup.profile.relative}'s diary, with {entries}. It will replace whatever is in this browser."
  if store.book is some(book) { detail.add(" {what_is_lost(backup, book)}") }
  _ = await store.ask_to_replace(
    backup,
    "Restore this backup?",
    detail: detail,
    accept: "Restore it",
    refusal: "Nothing was restored.",
    is_destructive: store.book is not none,
  )

  @offered = none
}

fn what_is_lost(backup: Book, book: Book) -> Text {
  lost = losses.of_restoring(backup, book)
  if lost.is_empty() {
    if backup.profile == book.profile { return "Nothing would be lost." }
    return "Nothing would be lost but your settings, which it has differently."
  }

  entries = lost.entries.with_noun("entry", "entries")
  var text = "{entries} and {lost.counts.with_noun("count", "counts")} would be lost or changed."
  if not lost.repaid.is_empty() {
    those = if lost.repaid.size == 1 { "that" } else { "those" }
    text.add(
      " It lacks {lost.repaid.map(entry => repayment(entry)).join(", and ")}. Don't take {those} again."
    )
  }

  if lost.has_corrections {
    text.add(" The report would lose lines about approved corrections.")
  }

  if lost.has_count_changes {
    text.add(" The report would lose lines about counts changed by hand.")
  }

  text
}

fn repayment(entry: Entry) -> Text {
  when = entry.repaid else panic("it has been paid back")
  "the repayment of {words.money(entry.amount)} for No. {entry.number}, “{entry.title}”, on {words.full_day(when.date)}"
}

// What's saved may have been written by a newer version of the page, so it's offered as it is.
pub view UnreadableAlert() {
  if not store.is_unreadable { return }
  <div class="alert danger" role="alert">
    <p>
      "There's a diary in this browser, but it can't be read. Keep a copy of it before you start another."
    </p>
    <button on.click={Files.download(File([store.saved_text()], "cash-diary-unreadable.json"))}>
      "Download it as it is"
    </button>
  </div>
}
