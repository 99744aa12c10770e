// The top of the diary: how things stand, and what has fallen due.
import icons { Icon }
import ../rules/checks
import ../rules/diary { Diary }
import ../rules/drafts { EntryDraft }
import ../rules/habits { Miss }
import ../screens { Screen }
import ../store
import ../words
import ./entry_dialog
import ./forms

pub view Standing(diary: Diary) {
  live purse = checks.purse_now(diary)
  live unresolved = checks.all_checks(diary).filter(check => check.is_unresolved())
  live last_count = diary.counts.last() else diary.opening()

  <dl class="stats">
    <div>
      <dt>"Should be in the purse"</dt>
      <dd class.danger={@purse < 0}>{words.money(@purse)}</dd>
      <dd>
        if @purse < 0 {
          "That's below zero. Is some money in missing?"
        } else {
          "Last counted {words.day(@last_count.when.date)}"
        }
      </dd>
    </div>
    <div>
      <dt>"Owed to you"</dt>
      <dd class="hers">{words.money(diary.owed())}</dd>
      if diary.owed() > 0 {
        <dd><a href={Screen.owed.link()}>"Pay yourself back"</a></dd>
      }
    </div>
    <div>
      <dt>"Unresolved differences"</dt>
      <dd class.danger={not @unresolved.is_empty()}>"{@unresolved.size}"</dd>
      if @unresolved.last() is some(check) {
        <dd><a href={screens.count_link(check.id())}>"Look into {words.verdict(check)}"</a></dd>
      }
    </div>
  </dl>
}

pub view Reminders(diary: Diary) {
  live due = habits.due_by(diary, store.today)

  if @due.is_empty() { return }
  <div class="row reminders no-print">
    <span class="muted"><Icon name={icons.calendar_clock}/>" Usually due by now"</span>
    for miss in @due key miss.usual.number {
      <button class="small" on.click={write_up(diary, miss)}>
        "{miss.usual.title} · "
        if miss.price is some(price) { "{words.money(price)} · " }
        {words.day(miss.date)}
      </button>
    }
  </div>
}

fn write_up(diary: Diary, miss: Miss) {
  before_count = forms.likely_next_count(diary, miss.date)
  entry_dialog.open(EntryDraft {
    ..EntryDraft.like(miss.usual, miss.date),
    amount: miss.price,
    before_count,
  })
}
