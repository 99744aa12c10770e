// Names, the accounting year, and copies of the diary.
import icons { Icon }
import locale
import ../rules/book { Book, Currency, Profile }
import ../store
import ./backups { RestoreButton }
import ./forms { Problem, ProblemAlert }

pub view SettingsScreen(book: Book) {
  <title>"Settings"</title>
  <header><h1>"Settings"</h1></header>
  <ProfileForm key={book.profile} saved={book.profile}/>
  <section>
    <h2>"Keep a copy"</h2>
    <p class="muted">
      "The diary is only in this browser, and clearing the browser's data would erase it. Download a backup now and then."
    </p>
    <div class="row">
      <button on.click={backups.download(book)}>
        <Icon name={icons.download}/>"Download a backup"
      </button>
      <RestoreButton/>
      <button on.click={backups.download_spreadsheet(book)}>
        <Icon name={icons.sheet}/>"Export for a spreadsheet"
      </button>
    </div>
  </section>
  <section>
    <h2>"Start again"</h2>
    <div class="row">
      <button class="danger" on.click={ask_to_erase()}>"Erase this diary"</button>
    </div>
  </section>
}

view ProfileForm(saved: Profile) {
  var profile = saved
  var problem: Problem? = none

  fn save() {
    relative = forms.relative_name(@profile.relative)
    @problem = none
    store.set_profile(Profile {
      ..@profile,
      relative,
      guardian: @profile.guardian.trim(),
    }) catch refusal {
      fail Problem(forms.explain(refusal))
    }

    store.announce("Saved your settings.")
  }

  <form on.submit={save() catch found { @problem = found }}>
    <div class="pair">
      <label>"Whose money is it?" <input value={edit @profile.relative}/></label>
      <label>"Your name" <input value={edit @profile.guardian}/></label>
    </div>
    <div class="pair">
      <label>
        "The year begins in"
        <select value={edit @profile.first_month}>
          for month in 1..=12 {
            <option value="{month}">{locale.month_name(month)}</option>
          }
        </select>
      </label>
      <label>
        "Currency"
        <select value={edit @profile.currency}>
          for choice in Currency.all { <option value={choice.name}>{choice.label}</option> }
        </select>
        <small>"Amounts aren't converted."</small>
      </label>
    </div>
    <ProblemAlert problem={@problem}/>
    <div class="row"><button class="primary">"Save"</button></div>
  </form>
}

action ask_to_erase() {
  skip if running

  _ = await store.ask_to_replace(
    none,
    "Erase this diary?",
    detail: "Every entry and count will be gone, unless you have a backup.",
    accept: "Erase it",
    refusal: "Nothing was erased.",
  )
}
