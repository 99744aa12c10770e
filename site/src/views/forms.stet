// What the forms share.
import browser
import time { Date }
import ../rules/diary { Count, Diary, Refusal }
import ../rules/drafts
import ../rules/entries { Entry }
import ../rules/money { Cash }
import ../store
import ../words

// Why a form wasn't accepted, in words for the person who filled it in.
pub data Problem { message: Text }

pub fn Problem.new(message: Str) -> Problem { Problem { message } }

pub fn past_day(entered: Date?) -> Date {
  drafts.past_day(entered, store.today) catch gap { fail Problem(gap.message) }
}

pub fn counted_cash(entered: Cash?) -> Cash {
  entered else fail Problem("Enter the cash in the purse, even if it's 0.")
}

pub fn relative_name(entered: Str) -> Text {
  if entered.is_blank() {
    fail Problem("Enter the name of the person whose money it is.")
  }

  entered.trim()
}

pub table explain(refusal: Refusal) -> Str {
  :missing        => "That's no longer in the diary. It may have been removed in another tab."
  :before_opening => "That's before the diary opens. To go back further, edit the diary's first line."
  :not_owed       => "You've already been paid back for that, or it wasn't your money."
  :repaid_early   => "You can't be paid back before the day that you paid."
  :repaid_ahead   => "If you paid after that day's count, you can't be paid back before it."
  :opens_late     => "The diary has to open before everything that's in it."
  :is_opening     => "The opening count can't be removed."
  :is_repaid      => "You've been paid back for this. Take that back first, under Owed to you."
  :looks_paid     => "Check that these are different purchases, or delete the extra entry."
  :looks_taken    => "Check that you haven't taken this money already."
  :cannot_split   => "Money in and pocket money can't be split."
  :part_amount    => "The amount has to be at least a cent, and less than the entry's."
  :part_category  => "Choose a category that isn't the entry's own, or Pocket money."
}

const open_it_again = "Cancel, and open it again."

// Saving a form that was opened before someone else's change would silently take that change back.
fn check_unchanged<T: Equal>(shown: T, saved: T?, advice: Str) {
  if saved != shown {
    fail Problem("This has changed since you opened it. {advice}")
  }
}

// Fails unless the diary still has the entry just as she was shown it.
pub fn check_entry(shown: Entry, advice: Str = open_it_again) {
  check_unchanged(shown, store.book?.diary.entries.get(shown.number), advice)
}

pub fn check_count(shown: Count) {
  check_unchanged(shown, store.book?.diary.count_of(shown.id()), open_it_again)
}

// Changes the diary, or fails with the reason why not.
pub fn save<R: Owned>(make_change: pure fn(edit Diary) -> R fails Refusal) -> R fails Problem {
  store.change_diary(make_change) catch refusal { fail Problem(explain(refusal)) }
}

// Something that's written up days later most likely came before that day's count, and something
// from today most likely came after it.
pub fn likely_next_count(diary: Diary, date: Date?) -> Int? {
  day = try date
  if day == store.today { none } else { diary.counts_on(day).last()?.id() }
}

pub view CashField(edit cash: Cash?, ...input) {
  <label>
    "Cash in the purse"
    <input inputmode="decimal" placeholder="0.00" value={edit @cash} .../>
  </label>
}

// Asks which side of a count something was on, if the purse was counted that day.
pub view SideOfCount(diary: Diary, date: Date?, edit before_count: Int?) {
  counts = diary.counts_on(date else return)

  if counts.is_empty() { return }
  <label>
    "Before or after that day's count?"
    <select value={edit @before_count}>
      for count in counts key count.id() {
        <option value="{count.id()}">"Before I counted {words.money(count.cash)}"</option>
      }
      <option value="">"After I counted"</option>
    </select>
  </label>
}

// A button that stops at a mistyped field, as a form's submit button does. After a plain button's
// press, the page would wipe that text.
pub view CheckedButton(children: view(), on.press, ...button) {
  fn press(click: Event?) {
    owner = click?.current_target?.as<HTMLButtonElement>()?.form else panic("it's in a form")
    if owner.report_validity() { on.press() }
  }

  <button type="button" on.click={press(browser.event_of(event.handle))} ...>children()</button>
}

pub view ProblemAlert(problem: Problem?) {
  if problem is some(found) { <p class="alert danger" role="alert">{found.message}</p> }
}
