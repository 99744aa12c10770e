// An entry while it's being typed, when any part of it may still be missing.
import text_search
import time { Date }
import unicode
import ./diary { Diary }
import ./entries { Category, Entry, Kind, Source }
import ./habits
import ./money { Amount }

pub table Form | label: Str {
  purchase     | "Purchase"
  pocket_money | "Pocket money"
  outlay       | "I paid"
  income       | "Money in"
}

pub data EntryDraft {
  original: Entry? = none,  // This is the entry that's being edited, unless it's a new one.
  form: Form = :purchase,
  title: Text = "",
  amount: Amount? = none,
  date: Date?,
  before_count: Int? = none,
  category: Category? = none,
  source: Source = :allowance,
  has_receipt: Bool = false,
  note: Text = "",
}

pub table Gap | message: Str {
  title       | "Say what it was."
  amount      | "Enter the amount."
  category    | "Choose a category."
  date        | "Enter the date."
  future      | "That day hasn't come yet."
}

// Every form needs a day, and one that has come.
pub fn past_day(entered: Date?, today: Date) -> Date fails Gap {
  date = entered else fail Gap.date
  if date > today { fail Gap.future }
  date
}

pub fn EntryDraft.of(entry: Entry, diary: Diary) -> EntryDraft {
  EntryDraft {
    ..EntryDraft.like(entry, entry.when.date),
    original: entry,
    before_count: diary.count_after(entry.when),
    has_receipt: entry.has_receipt,
    note: entry.note,
  }
}

// A new entry for the same thing on another day. It has no receipt until she says so.
pub fn EntryDraft.like(entry: Entry, date: Date) -> EntryDraft {
  form: Form = match entry.kind {
    :income(_) => :income
    :purchase(:pocket_money) => :pocket_money
    :purchase(_) => :purchase
    :outlay(_) => :outlay
  }

  source = if entry.kind is :income(from) { from } else { Source.allowance }
  EntryDraft {
    form,
    title: entry.title,
    amount: entry.amount,
    date,
    category: entry.category(),
    source,
  }
}

pub fn EntryDraft.is_worked_back(self) -> Bool { @original?.is_worked_back == true }

// The title that's used if she doesn't give one.
pub fn EntryDraft.usual_title(self) -> Str? {
  match @form {
    :pocket_money => "Pocket money"
    :income => @source.label
    :purchase | :outlay => none
  }
}

fn EntryDraft.kind(self) -> Kind? {
  match @form {
    :purchase => :purchase(try @category)
    :pocket_money => :purchase(:pocket_money)
    :outlay => :outlay(try @category)
    :income => :income(@source)
  }
}

pub fn EntryDraft.finish(self, diary: Diary, today: Date) -> Entry fails Gap {
  // The entry says what she typed. It's her money only if she chose "I paid".
  claim if succeeds {
    @amount == result.amount
      and @date == result.when.date
      and result.when.date <= today
      and result.has_receipt == @has_receipt
      and result.repaid is none
      and result.number == (@original?.number else 0)
      and (result.kind is :outlay(_)) == (@form == :outlay)
      and (result.kind is :income(_)) == (@form == :income)
  }

  claim if succeeds and @form is :purchase | :outlay { result.category() == @category }

  typed = unicode.trim(@title)
  title = if typed.is_empty() { @usual_title() else fail Gap.title } else { typed }
  amount = @amount else fail Gap.amount
  kind = @kind() else fail Gap.category
  date = past_day(@date, today)
  var when = diary.place(date, @before_count)

  // An entry that hasn't moved keeps its place among the others of its day.
  if @original is some(was)
      and was.when.date == date
      and diary.count_after(was.when) == diary.count_after(when) {
    when = was.when
  }

  note = unicode.trim(@note)
  Entry {
    number: @original?.number else 0,
    when,
    title,
    amount,
    kind,
    has_receipt: @has_receipt,
    note,
    is_worked_back: @is_worked_back(),
    split_from: @original?.split_from,
  }
}

// The latest entry for each title that has what she has typed so far, newest first. Its price
// is copied, so it's never an estimate.
pub fn EntryDraft.precedents(self, diary: Diary) -> List<Entry> {
  if @title.is_blank() { return [] }
  var seen = Set<Text>(), found = List<Entry>()
  for entry in habits.known(diary.entries.values()).sorted_by(entry => -entry.number) {
    if (entry.kind is :income(_)) != (@form == :income) { continue }
    if not text_search.contains(entry.title, @title) or seen.has(habits.title_key(entry)) {
      continue
    }

    seen.add(habits.title_key(entry))
    found.push(entry)
    if found.size == 6 { break }
  }

  found
}

// Fills in what she hasn't from an earlier entry. Who paid is never copied.
pub fn EntryDraft.follow(edit self, earlier: Entry) {
  @title = earlier.title
  if @amount is none { @amount = earlier.amount }
  if earlier.kind is :income(source) { @source = source } else { @category = earlier.category() }
}
