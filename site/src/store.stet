// The book that's saved in this browser. Other files can change it only through the functions here.
import json { Json }
import locale
import storage
import time { Date }
import ./rules/book { Book }

data Saved { book: Book? = none }
Saved is Json

// A year's records mustn't be lost when a browser crashes, which is what the :unsent area is for.
live saved = storage.slot("cash-diary", Saved {}, area: :unsent, shows_notice: false)

pub live book = @saved.value.book
pub live has_save_failed = @saved.has_failed

pub var today = read_today()

fn read_today() -> Date { locale.local_date(Clock.now()) else time.date(Clock.now()) }

// The page may be left open overnight.
task follow_the_calendar {
  loop {
    await sleep(1m)
    @today = read_today()
  }
}

// Starts a diary, unless another tab has just started one.
pub fn begin(first: Book) {
  @saved.change(it => if it.book is none { it.book = copy first })
}

pub fn leave_sample() {
  @saved.change(it => if it.book?.is_sample == true { it.book = none })
}
