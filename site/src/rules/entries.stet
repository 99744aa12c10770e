// One line of the diary, and what it does to his money and to hers.
import time { Date }
import ./money { Amount, Money }

// A place in the diary's order. The turn orders things within a day, since a purchase may come
// before or after that day's count. A count covers whatever is at its own turn or earlier.
pub data When { date: Date, turn: Int }

// The place after all that a day has, or will ever have.
pub fn When.close_of(date: Date) -> When { When { date, turn: Int.max_value() } }

pub fn When.is_by(self, other: When) -> Bool {
  claim result == ((@date.day_number(), @turn) <= (other.date.day_number(), other.turn))

  @date < other.date or (@date == other.date and @turn <= other.turn)
}

pub table Category | label: Str {
  food             | "Food and drink"
  clothes          | "Clothes"
  care             | "Health and care"
  travel           | "Travel"
  leisure          | "Outings and hobbies"
  household        | "Household"
  gifts            | "Gifts"
  pocket_money     | "Pocket money"
  other            | "Other"
}

pub table Source | label: Str {
  allowance      | "Allowance"
  gift           | "Gift received"
  refund         | "Refund"
  other          | "Other money in"
}

pub type Kind =
  | income(Source)      // Money that was put into his purse.
  | purchase(Category)  // Something that was paid for from his purse.
  | outlay(Category)    // Something that the guardian paid for with her own money.

// The same kind of entry, had the purse paid for it.
pub fn Kind.through_purse(self) -> Kind {
  if self is :outlay(category) { :purchase(category) } else { self }
}

// An outlay has room for one repayment, of its whole amount, so a second can't be written down.
pub data Entry {
  key number: Int = 0,  // The diary gives out the numbers, from 1.
  when: When,
  title: Text,
  amount: Amount,
  kind: Kind,
  has_receipt: Bool = false,
  note: Text = "",
  repaid: When? = none,
  is_worked_back: Bool = false,  // It was added at whatever amount made a count agree.
  split_from: Int? = none,  // The number on the paper receipt, if it was split off another entry.
}

pub fn Entry.category(self) -> Category? {
  claim every category: Category {
    (result == category) == (@kind == :purchase(category) or @kind == :outlay(category))
  }

  match @kind {
    :income(_) => none
    :purchase(category) | :outlay(category) => category
  }
}

pub fn Entry.label(self) -> Str {
  match @kind {
    :income(source) => source.label
    :purchase(category) | :outlay(category) => category.label
  }
}

pub fn Entry.is_undocumented(self) -> Bool { @kind is not :income(_) and not @has_receipt }

// Only a receipt or a signature makes a worked-back amount a known one, and only while she has it.
pub fn Entry.is_estimated(self) -> Bool { @is_worked_back and not @has_receipt }

pub fn Entry.can_be_split(self) -> Bool {
  @category() is some(category) and category != :pocket_money
}

// Whether a part of it may be put under this category.
pub fn Entry.can_split_into(self, category: Category) -> Bool {
  category != @category() and category != :pocket_money
}

// What leads from a part to the paper receipt, which has only the first number on it.
pub fn Entry.split_mark(self) -> Text? { @split_from.map(first => "Split from No. {first}") }

// When cash went into or out of the purse. Her own money never does, until she's paid back.
pub fn Entry.moved_at(self) -> When? {
  if @kind is :outlay(_) { @repaid } else { @when }
}

// How much the purse gained by this entry, which is negative for spending.
pub fn Entry.purse_change(self) -> Money {
  match @kind {
    :income(_) => @amount
    :purchase(_) => -@amount
    :outlay(_) => if @repaid is none { 0 } else { -@amount }
  }
}

// Whether its cash moved after one count and by the next.
pub fn Entry.moved_between(self, after: When, until: When) -> Bool {
  moved = @moved_at() else return false
  not moved.is_by(after) and moved.is_by(until)
}

// What the guardian is still owed for this entry.
pub fn Entry.owed(self) -> Money {
  if @kind is :outlay(_) and @repaid is none { @amount } else { 0 }
}

// Each thing that's bought for him is paid for exactly once, by the purse or by her.
pub proof fn is_paid_for_once(entry: Entry) {
  claim if entry.kind is :income(_) {
    entry.purse_change() == entry.amount and entry.owed() == 0
  } else {
    entry.owed() - entry.purse_change() == entry.amount
      and (entry.owed() == 0 or entry.purse_change() == 0)
  }
}
