// The form with which she pays herself back from the purse.
import time { Date }
import widgets/dialog
import ../rules/checks { Check }
import ../rules/diary { Diary }
import ../rules/doubts { Doubt }
import ../rules/repayments
import ../rules/report { total }
import ../rules/shortfalls
import ../screens
import ../store
import ../words
import ./estimate_mark { EstimateMark }
import ./forms { Problem, ProblemAlert, SideOfCount }

pub view RepayDialog(diary: Diary, numbers: List<Int>, on.close, on.paid) {
  var date: Date? = store.today
  var before_count: Int? = none
  var cleared: List<Doubt> = []
  var not_taken: List<Check> = []
  var problem: Problem? = none
  live outlays = numbers.filter_map(number => diary.entries.get(number))
  live doubts = doubts.before_repaying(diary, numbers)
  live place = @date.map(day => diary.place(day, @before_count))
  live shortfalls = shortfalls.before_repaying(diary, numbers, repaid: @place)
  live in_purse = @place.map(when => checks.purse_at(diary, when))

  fn repay() {
    when = diary.place(forms.past_day(@date), @before_count)
    (paying, sum) = (copy numbers, total(@outlays))
    (different, unrelated) = (copy @cleared, copy @not_taken)
    forms.save(it => {
      repayments.repay_all(edit it, paying, when, cleared: different, not_taken: unrelated)
    })

    store.announce("Paid you back {words.money(sum)}.")
    on.paid()
  }

  <dialog.AlertDialog aria-labelledby="repay-heading" on.close={on.close()}>
    <form on.submit={repay() catch found { @problem = found }}>
      <h2 id="repay-heading">"Take {words.money(total(@outlays))} from the purse"</h2>
      <ul class="list">
        for outlay in @outlays {
          <li>
            <div>{outlay.title}<EstimateMark entry={outlay}/>" "</div>
            <span class="money">{words.money(outlay.amount)}</span>
          </li>
        }
      </ul>
      <label>
        "Date"
        <input
          type="date"
          value={edit @date}
          on.input={@before_count = forms.likely_next_count(diary, @date)}
        />
      </label>
      <SideOfCount diary={diary} date={@date} before_count={edit @before_count}/>
      if @in_purse is some(cash) and cash < total(@outlays) {
        <p class="alert warning">
          "By the diary, the purse has only {words.money(cash)} in it then."
        </p>
      }
      for warning in words.doubts(@doubts) { <p class="alert warning">{warning}</p> }
      if not @doubts.is_empty() {
        <label>
          <input
            type="checkbox"
            checked={repayments.are_cleared(@doubts, @cleared)}
            on.change={@cleared = if checked { @doubts } else { [] }}
          />
          "These are different purchases"
        </label>
      }
      for check in @shortfalls key check.id() { <Shortfall check={check}/> }
      if not @shortfalls.is_empty() {
        <label>
          <input
            type="checkbox"
            checked={repayments.are_cleared(@shortfalls, @not_taken)}
            on.change={@not_taken = if checked { @shortfalls } else { [] }}
          />
          "I haven't taken this already"
        </label>
      }
      <ProblemAlert problem={@problem}/>
      <footer>
        <button type="button" class="ghost" on.click={on.close()}>"Cancel"</button>
        <button class="primary">"I've taken it"</button>
      </footer>
    </form>
  </dialog.AlertDialog>
}

view Shortfall(check: Check) {
  <p class="alert warning">
    <span>
      "The count of {words.full_day(check.to.when.date)} was {words.verdict(check)}, so you may have taken the money already. "
      <a href={screens.count_link(check.id())}>"You can put that right on the count's screen."</a>
    </span>
  </p>
}
