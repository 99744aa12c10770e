// The form for writing down a count of the purse, or correcting one.
import router
import time { Date }
import widgets/dialog
import ../rules/book { Book }
import ../rules/coins { Pile }
import ../rules/diary { Count, Diary }
import ../rules/money { Cash }
import ../screens
import ../store
import ../words
import ./forms { CashField, Problem, ProblemAlert }

type Task = new | change(Count)

var opened: Task? = none

pub fn new_count() { @opened = :new }

pub fn edit_count(count: Count) { @opened = :change(count) }

pub view CountDialog(book: Book) {
  if @opened is some(chosen) {
    <dialog.AlertDialog aria-labelledby="count-heading" on.close={@opened = none}>
      match chosen {
        :new => <NewCount/>
        :change(count) => <ChangeCount count={count} diary={book.diary}/>
      }
    </dialog.AlertDialog>
  }
}

view NewCount() {
  var cash: Cash? = none
  var date: Date? = store.today
  var problem: Problem? = none

  fn save() {
    found = forms.counted_cash(@cash)
    counted_on = forms.past_day(@date)
    id = forms.save(it => it.add_count(counted_on, found))
    store.announce("Counted {words.money(found)}.")
    @opened = none
    router.push(screens.count_link(id))
  }

  <form on.submit={save() catch found { @problem = found }}>
    <h2 id="count-heading">"Count the purse"</h2>
    <p class="muted">
      "Count what's really there, and the diary will then compare it with its own total."
    </p>
    <div class="pair">
      <CashField autofocus cash={edit @cash}/>
      <label>"Date" <input type="date" value={edit @date}/></label>
    </div>
    <Tally on.total={@cash = value}/>
    <ProblemAlert problem={@problem}/>
    <footer>
      <button type="button" class="ghost" on.click={@opened = none}>"Cancel"</button>
      <button class="primary">"Check it"</button>
    </footer>
  </form>
}

view Tally(on.total: Cash?) {
  var piles = coins.denominations(words.currency).map(value => Pile { value })

  <details>
    <summary>"Add it up by notes and coins"</summary>
    <div class="tally">
      for at, pile in @piles key at {
        <label>
          "{words.money(pile.value)} ×"
          <input
            inputmode="numeric"
            value={edit @piles[at].pieces}
            on.input={on.total(Cash.of(coins.total(@piles)))}
          />
        </label>
      }
    </div>
  </details>
}

view ChangeCount(count: Count, diary: Diary) {
  var cash: Cash? = count.cash
  var date: Date? = count.when.date
  var note = count.note
  var problem: Problem? = none
  live is_opening = count.id() == diary.opening().id()

  fn save() {
    forms.check_count(count)
    found = forms.counted_cash(@cash)
    opened_on = if @is_opening { forms.past_day(@date) } else { none }
    (id, remark) = (count.id(), @note.trim())
    forms.save(it => {
      it.amend_count(id, found, remark)
      if opened_on is some(day) { it.move_opening(day) }
    })

    store.announce("Changed the count.")
    @opened = none
  }

  fn remove() {
    forms.check_count(count)
    id = count.id()
    forms.save(it => it.remove_count(id))
    store.announce("Deleted the count of {words.day(count.when.date)}.")
    @opened = none
  }

  <form on.submit={save() catch found { @problem = found }}>
    <h2 id="count-heading">
      if @is_opening { "The opening count" } else { "The count of {words.day(count.when.date)}" }
    </h2>
    <CashField autofocus cash={edit @cash}/>
    if @is_opening {
      <label>"Date" <input type="date" value={edit @date}/></label>
    } else {
      <small class="muted">
        "Change this only if you wrote it down wrongly. If the cash really was off, leave it and add a note."
      </small>
      <label>"Note for the report" <textarea value={edit @note}></textarea></label>
    }
    <ProblemAlert problem={@problem}/>
    <footer>
      if not @is_opening {
        <button
          type="button"
          class="ghost danger apart"
          on.click={remove() catch found { @problem = found }}
        >
          "Delete"
        </button>
      }
      <button type="button" class="ghost" on.click={@opened = none}>"Cancel"</button>
      <button class="primary">"Save"</button>
    </footer>
  </form>
}
