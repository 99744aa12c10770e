// The book that's saved in this browser. Other files can change it only through the functions here.
import json { Json }
import locale
import storage
import time { Date }
import widgets/dialog
import widgets/toasts
import ./rules/book { Book, Profile }
import ./rules/diary { Diary, Refusal }
import ./rules/explanations { Explanation }
import ./rules/doubts { Doubt }

const storage_key = "cash-diary"

data Saved { book: Book? = none }
Saved is Json

// A year's records mustn't be lost when a browser crashes, which is what the :unsent area is for.
live saved = storage.slot(storage_key, Saved {}, area: :unsent, shows_notice: false)

pub live book = @saved.value.book
pub live has_save_failed = @saved.has_failed
pub live is_unreadable = @saved.is_unreadable

pub fn saved_text() -> Text { Storage.get(:unsent, storage_key) else "" }

pub var today = read_today()

fn read_today() -> Date { locale.local_date(Clock.now()) else time.date(Clock.now()) }

// The page may be left open overnight.
task follow_the_calendar {
  loop {
    await sleep(1m)
    @today = read_today()
  }
}

// Starts a diary, unless there's one that can't be read, or another tab has just started one.
pub fn begin(first: Book) {
  if @is_unreadable { return }
  @saved.change(it => if it.book is none { it.book = copy first })
}

// Asks whether to put `other` in place of what's saved, and returns whether that was done. Her yes
// covers only what was there when she was asked. If that has changed, she's told `refusal`.
pub fn ask_to_replace(
  take other: Book?,
  question: Str,
  detail: Str,
  accept: Str,
  refusal: Str,
  is_destructive: Bool = true,
) -> Bool {
  // The text has what this tab can't read, or hasn't yet heard of.
  seen = (copy @book, saved_text())
  if not await dialog.confirm(
    question,
    detail: detail,
    accept: accept,
    is_destructive: is_destructive,
  ) {
    return false
  }

  if (copy @book, saved_text()) != seen {
    toasts.show("The diary has changed since you were asked. {refusal}", kind: :warning)
    return false
  }

  replace_book(other)
  true
}

pub fn replace_book(other: Book?) {
  announce.stop()
  @saved.set(Saved { book: other })
}

// The book before and after this tab's latest change.
var last_change: (Book, Book)? = none

fn change<R: Owned, E>(make_change: pure fn(edit Book) -> R fails E) -> R fails E | Refusal {
  (was, now, result) = @saved.change(it => {
    was = copy (it.book else fail Refusal.missing)
    var now = copy was
    result = make_change(edit now)
    it.book = copy now
    (was, now, result)
  })

  @last_change = (was, now)
  result
}

pub fn change_diary<R: Owned>(make_change: pure fn(edit Diary) -> R fails Refusal) -> R
    fails Refusal {
  date = @today
  change(it => it.change_by_hand(date, make_change))
}

pub fn set_profile(profile: Profile) { change(it => it.profile = copy profile) }

pub fn approve(count_id: Int, explanation: Explanation, cleared: List<Doubt>) {
  date = @today
  change(it => it.approve(count_id, explanation, date, cleared: cleared))
}

// Says what the latest change was, and offers to undo it. That's refused once anything else has
// changed, in this tab or another, since it would erase that too.
pub action announce(message: Text) {
  restart if running

  (was, now) = @last_change.take() else return
  if not await toasts.show_with_button(message, "Undo") { return }
  is_undone = @saved.change(it => {
    if it.book != now { return false }
    it.book = copy was
    true
  })

  if not is_undone {
    toasts.show("That can't be undone, since the diary has changed again.")
  }
}
