// The form with which she pays herself back from the purse.
import time { Date }
import widgets/dialog
import ../rules/checks
import ../rules/diary { Diary }
import ../rules/repayments { Doubt }
import ../rules/report { total }
import ../store
import ../words
import ./forms { Problem, ProblemAlert, SideOfCount }

pub view RepayDialog(diary: Diary, numbers: List<Int>, on.close, on.paid) {
  var date: Date? = store.today
  var before_count: Int? = none
  var cleared: List<Doubt> = []
  var problem: Problem? = none
  live outlays = numbers.filter_map(number => diary.entries.get(number))
  live doubts = repayments.doubts_about(diary, numbers)
  live in_purse = @date.map(day => checks.purse_at(diary, diary.place(day, @before_count)))

  fn repay() {
    when = diary.place(forms.past_day(@date), @before_count)
    (paying, sum, different) = (copy numbers, total(@outlays), copy @cleared)
    forms.save(it => repayments.repay_all(edit it, paying, when, cleared: different))
    store.announce("Paid you back {words.money(sum)}.")
    on.paid()
  }

  <dialog.AlertDialog aria-labelledby="repay-heading" on.close={on.close()}>
    <form on.submit={repay() catch found { @problem = found }}>
      <h2 id="repay-heading">"Take {words.money(total(@outlays))} from the purse"</h2>
      <ul class="list">
        for outlay in @outlays {
          <li>
            <div>"{outlay.title} "</div><span class="money">{words.money(outlay.amount)}</span>
          </li>
        }
      </ul>
      <label>
        "Date"
        <input
          type="date"
          value={edit @date}
          on.input={@before_count = forms.likely_next_count(diary, @date)}
        />
      </label>
      <SideOfCount diary={diary} date={@date} before_count={edit @before_count}/>
      if @in_purse is some(cash) and cash < total(@outlays) {
        <p class="alert warning">
          "By the diary, the purse has only {words.money(cash)} in it then."
        </p>
      }
      for warning in words.doubts(@doubts) { <p class="alert warning">{warning}</p> }
      if not @doubts.is_empty() {
        <label>
          <input
            type="checkbox"
            checked={repayments.are_cleared(@doubts, @cleared)}
            on.change={@cleared = if checked { @doubts } else { [] }}
          />
          "These are different purchases"
        </label>
      }
      <ProblemAlert problem={@problem}/>
      <footer>
        <button type="button" class="ghost" on.click={on.close()}>"Cancel"</button>
        <button class="primary">"I've taken it"</button>
      </footer>
    </form>
  </dialog.AlertDialog>
}
