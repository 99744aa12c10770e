// The first screen, which says what the page is for and opens a diary.
import icons { Icon }
import router
import time { Date }
import ../rules/book { Book, Currency, Profile }
import ../rules/diary { Diary }
import ../rules/money { Cash }
import ../rules/sample
import ../screens { Screen }
import ../store
import ./backups { RestoreButton, UnreadableAlert }
import ./forms { CashField, Problem, ProblemAlert }

pub view Welcome() {
  <main class="welcome">
    <section class="pitch">
      <p class="eyebrow"><Icon name={icons.book_open_check}/>"Guardian's Cash Diary"</p>
      <h1>"Look after someone's money, and account for every cent."</h1>
      <p class="lead">
        "Write down what's spent, and count the purse now and then. If the two disagree, the diary narrows it to the days between two counts and suggests what happened."
      </p>
      <Illustration/>
    </section>
    <section class="start">
      <UnreadableAlert/>
      <OpeningForm/>
      <button on.click={begin(sample.sample_book(store.today))}>
        "Look around a sample diary"
        <Icon name={icons.arrow_right}/>
      </button>
      <p class="muted">"There's no account. The diary stays in this browser."</p>
      <RestoreButton class="ghost"/>
    </section>
  </main>
}

action begin(book: Book) {
  skip if running

  if store.is_unreadable {
    if not await store.ask_to_replace(
      book,
      "Replace the diary that can't be read?",
      detail: "You won't be able to download it afterward.",
      accept: "Replace it",
      refusal: "Nothing was replaced.",
    ) {
      return
    }
  } else {
    store.begin(book)
  }

  // The address may still name the screen on which an earlier diary was left.
  router.replace(Screen.diary.link())
}

view Illustration() {
  <figure aria-label="An example">
    <ol>
      <li><span>"Counted on Monday"</span><span>"60.00"</span></li>
      <li><span>"Pocket money"</span><span>"−15.00"</span></li>
      <li><span>"Haircut"</span><span>"−" <mark>"21"</mark> ".50"</span></li>
      <li><span>"There should be"</span><span>"23.50"</span></li>
      <li><span>"Counted on Sunday"</span><span>"32.50"</span></li>
    </ol>
    <figcaption>
      <strong>"9.00 over."</strong>
      " Was the haircut 12.50? That would explain it to the cent."
    </figcaption>
  </figure>
}

view OpeningForm() {
  var relative = ""
  var currency = Currency.usd
  var cash: Cash? = none
  var date: Date? = store.today
  var problem: Problem? = none

  fn open() {
    profile = Profile { relative: forms.relative_name(@relative), currency: @currency }
    counted = forms.counted_cash(@cash)
    begin(Book { profile, diary: Diary(forms.past_day(@date), counted) })
  }

  <form class="card stack" on.submit={open() catch problem { @problem = problem }}>
    <h2>"Start a diary"</h2>
    <label>"Whose money is it?" <input placeholder="First name" value={edit @relative}/></label>
    <div class="pair">
      <CashField cash={edit @cash}/>
      <label>
        "Currency"
        <select value={edit @currency}>
          for choice in Currency.all { <option value={choice.name}>{choice.label}</option> }
        </select>
      </label>
    </div>
    <label>"Counted on" <input type="date" value={edit @date}/></label>
    <ProblemAlert problem={@problem}/>
    <button class="primary">"Open the diary"</button>
  </form>
}
