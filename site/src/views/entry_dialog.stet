// The form for writing an entry or changing one.
import widgets/combobox
import widgets/dialog
import ../rules/book { Book }
import ../rules/diary { Diary }
import ../rules/drafts { EntryDraft, Form }
import ../rules/entries { Category, Entry, Source }
import ../rules/warnings
import ../store
import ../words
import ./forms { CheckedButton, Problem, ProblemAlert, SideOfCount }
import ./split_dialog

// What the form starts with, for as long as it's open.
var opened: EntryDraft? = none

pub fn open(draft: EntryDraft) { @opened = draft }

pub fn new_entry() { open(EntryDraft { date: store.today }) }

pub fn edit_entry(entry: Entry) { open(EntryDraft.of(entry, store.book?.diary else return)) }

pub view EntryDialog(book: Book) {
  if @opened is some(first) {
    <dialog.AlertDialog aria-labelledby="entry-heading" on.close={@opened = none}>
      <EntryForm diary={book.diary} relative={book.profile.relative} first={first}/>
    </dialog.AlertDialog>
  }
}

view EntryForm(diary: Diary, relative: Str, first: EntryDraft) {
  var draft = first
  var problem: Problem? = none
  live finished: Entry? = @draft.finish(diary, store.today) catch _ { none }
  live doubts = @finished.map(entry => warnings.on_writing(diary, entry)) else []
  live repaid = first.original?.repaid

  fn save() {
    entry = @draft.finish(diary, store.today) catch gap { fail Problem(gap.message) }
    if first.original is some(shown) {
      forms.check_entry(shown)
      forms.save(it => it.amend(entry))
      store.announce("Changed No. {entry.number}.")
    } else {
      number = forms.save(it => it.add(entry))
      store.announce("“{entry.title}” is No. {number} in the diary.")
    }
  }

  fn save_and_close() {
    save()
    @opened = none
  }

  fn save_and_go_on() {
    save()
    @problem = none
    @draft = EntryDraft { form: @draft.form, date: @draft.date, before_count: @draft.before_count }
    Window.focus("entry-title")
  }

  fn remove(entry: Entry) {
    forms.check_entry(entry)
    forms.save(it => it.remove(entry.number))
    store.announce("Deleted “{entry.title}”.")
    @opened = none
  }

  fn split(entry: Entry) {
    if @repaid is some(when) {
      fail Problem(
        "To split this, take its repayment back under Owed to you. Then split it, and write the repayment down again, dated {words.day(when.date)}."
      )
    }

    if @draft != first { fail Problem("Save your changes before you split this.") }
    split_dialog.open(entry)
    @opened = none
  }

  <form on.submit={save_and_close() catch found { @problem = found }}>
    <h2 id="entry-heading">
      if first.original is some(entry) { "Entry No. {entry.number}" } else { "Write an entry" }
    </h2>
    <FormChoice form={edit @draft.form} relative={relative} is_locked={@repaid is not none}/>
    <Fields draft={edit @draft} diary={diary} relative={relative} is_repaid={@repaid is not none}/>
    if @repaid is some(when) {
      <p class="alert">
        "You were paid back for this on {words.day(when.date)}, so the amount and who paid can't change. A repayment can be taken back under Owed to you."
      </p>
    }
    if @draft.is_worked_back() and not @draft.has_receipt {
      <p class="alert">
        "This amount is an estimate, worked back from a count. It stays marked until you have its receipt or signature."
      </p>
    }
    for at, doubt in @doubts key at {
      subject = if doubt.purchase.is_split() {
        "With the rest of its receipt, this"
      } else {
        "This"
      }
      <p class="alert warning" role="status">
        "{subject} looks like {words.whole(doubt.twin)}. Is it the same thing?"
      </p>
    }
    <ProblemAlert problem={@problem}/>
    <footer>
      if first.original is some(entry) and @repaid is none {
        <button
          type="button"
          class="ghost danger apart"
          on.click={remove(entry) catch found { @problem = found }}
        >
          "Delete"
        </button>
      }
      <button type="button" class="ghost" on.click={@opened = none}>"Cancel"</button>
      if first.original is some(entry) and entry.can_be_split() {
        <CheckedButton on.press={split(entry) catch found { @problem = found }}>
          "Split"
        </CheckedButton>
      }
      if first.original is none {
        <CheckedButton on.press={save_and_go_on() catch found { @problem = found }}>
          "Save and write another"
        </CheckedButton>
      }
      <button class="primary">"Save"</button>
    </footer>
  </form>
}

view FormChoice(edit form: Form, relative: Str, is_locked: Bool) {
  <div class="form-choice">
    <div class="segmented" role="group" aria-label="Kind of entry">
      for choice in Form.all {
        <CheckedButton
          aria-pressed={@form == choice}
          disabled={is_locked}
          on.press={@form = choice}
        >
          {choice.label}
        </CheckedButton>
      }
    </div>
    <small class={if @form == :outlay { "hers" } else { "muted" }}>
      match @form {
        :purchase => "Paid for with cash from {relative}'s purse."
        :pocket_money => "Taken from the purse and handed to {relative}."
        :outlay => "Paid for with your own money. It's owed to you, and the purse isn't touched."
        :income => "{relative}'s own money, put into the purse."
      }
    </small>
  </div>
}

view Fields(edit draft: EntryDraft, diary: Diary, relative: Str, is_repaid: Bool) {
  <div class="field">
    <label for="entry-title">"What was it?"</label>
    <combobox.Combobox
      id="entry-title"
      autofocus
      placeholder={@draft.usual_title()}
      text={@draft.title}
      options={@draft.precedents(diary)}
      no_options=""
      on.input={@draft.title = value}
      on.pick={@draft.follow(value)}
    >
      view row(earlier) {
        "{earlier.title} " <span class="muted">{words.money(earlier.amount)}</span>
      }
    </combobox.Combobox>
  </div>
  <div class="pair">
    <label>
      "Amount"
      <input
        inputmode="decimal"
        placeholder="0.00"
        disabled={is_repaid}
        value={edit @draft.amount}
      />
    </label>
    <label>
      "Date"
      <input
        type="date"
        value={edit @draft.date}
        on.input={@draft.before_count = forms.likely_next_count(diary, @draft.date)}
      />
    </label>
  </div>
  <SideOfCount diary={diary} date={@draft.date} before_count={edit @draft.before_count}/>
  if @draft.form == :income {
    <label>
      "Source"
      <select value={edit @draft.source}>
        for source in Source.all { <option value={source.name}>{source.label}</option> }
      </select>
    </label>
  } else if @draft.form != :pocket_money {
    <label>
      "Category"
      <select value={edit @draft.category}>
        <option value="">"Choose…"</option>
        for category in Category.all { <option value={category.name}>{category.label}</option> }
      </select>
    </label>
  }
  <label>"Note" <input placeholder="Optional" value={edit @draft.note}/></label>
  if @draft.form != :income or @draft.is_worked_back() {
    <label>
      <input type="checkbox" checked={edit @draft.has_receipt}/>
      if @draft.form == :pocket_money { "{relative} signed for it" } else { "I have the receipt" }
    </label>
  }
}
