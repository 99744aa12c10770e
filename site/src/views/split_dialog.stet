// The form for putting part of an expense under another category.
import unicode
import widgets/dialog
import ../rules/drafts { Gap }
import ../rules/entries { Category, Entry }
import ../rules/money { Money }
import ../store
import ../words
import ./forms { Problem, ProblemAlert }

// The entry as it was when the form opened, for as long as that's open.
var opened: Entry? = none

pub fn open(entry: Entry) { @opened = entry }

pub view SplitDialog() {
  if @opened is some(entry) {
    <dialog.AlertDialog aria-labelledby="split-heading" on.close={@opened = none}>
      <SplitForm key={entry.number} entry={entry}/>
    </dialog.AlertDialog>
  }
}

view SplitForm(entry: Entry) {
  var title = entry.title

  // This is any sum, so that the form can give this entry's limits for one that's outside them.
  var amount: Money? = none
  var category: Category? = none
  var problem: Problem? = none

  fn split() {
    typed: Text = unicode.trim(@title)
    if typed.is_empty() { fail Problem(Gap.title.message) }
    share = @amount else fail Problem(Gap.amount.message)
    chosen = @category else fail Problem(Gap.category.message)
    source = entry.number
    forms.check_entry(entry)
    number = forms.save(it => it.split(source, typed, share, chosen))
    store.announce("“{typed}” was split off as No. {number}.")
    @opened = none
  }

  <form on.submit={split() catch found { @problem = found }}>
    <h2 id="split-heading">"Split No. {entry.number}"</h2>
    <p class="muted">
      "“{entry.title}” is {words.price(entry)}, under {entry.label()}. The other part comes off that, and becomes an entry of its own."
    </p>
    <label>"What was the other part?" <input autofocus value={edit @title}/></label>
    <label>"Amount" <input inputmode="decimal" placeholder="0.00" value={edit @amount}/></label>
    <label>
      "Category"
      <select value={edit @category}>
        <option value="">"Choose…"</option>
        for choice in Category.all.filter(choice => entry.can_split_into(choice)) {
          <option value={choice.name}>{choice.label}</option>
        }
      </select>
    </label>
    <ProblemAlert problem={@problem}/>
    <footer>
      <button type="button" class="ghost" on.click={@opened = none}>"Cancel"</button>
      <button class="primary">"Split it"</button>
    </footer>
  </form>
}
