// The first screen, which lists the seasons.
import ../../share/words
import ../../src/account
import ../../src/seasons
import ./layout { Field, Layout }

view SeasonsScreen() at "/" in Layout {
  live listed = await Server.seasons.list()
  live is_planner = await Server.account.is_staff()

  <header>
    <h1>"Seasons"</h1>
    <button on.click={Server.sign_out("/")}>"Sign out"</button>
  </header>
  <ul class="list">
    for season in @listed {
      <li><div>{season.name}<small>{words.span(season.calendar)}</small></div></li>
    }
  </ul>
  if @is_planner {
    <form
      on.submit={
        _ = await Server.seasons.add(form)
        form.reset()
      }
    >
      <Field label="Name" name="name" required/>
      <Field label="First Monday" name="starts" type="date" required/>
      <Field label="Weeks" name="weeks" inputmode="numeric" value="32" required/>
      <button class="primary">"Add season"</button>
    </form>
  }
}
