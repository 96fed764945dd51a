// The first screen, which lists the seasons.
import icons { Icon }
import ../../share/words
import ../../src/account
import ../../src/seasons
import ./layout { Shell }
import ./season_forms { NewSeasonDialog }

view SeasonsScreen() at "/" in Shell {
  live listed = await Server.seasons.list()
  live is_planner = await Server.account.is_planner()
  var is_adding = false

  <header>
    <hgroup>
      <h1>"Seasons"</h1><p>"Each is one pool of fruit, which every market draws on."</p>
    </hgroup>
    if @is_planner {
      <button class="primary" on.click={@is_adding = true}>
        <Icon name={icons.plus}/>"New season"
      </button>
    }
  </header>
  if @listed.is_empty() {
    <p class="empty">
      if @is_planner {
        "Start a season, and then enter how many trays will be packed each week."
      } else {
        "Your supply planner hasn't started a season yet."
      }
    </p>
  }
  <ul class="list">
    for season in @listed {
      <li>
        <div>
          <a href="/seasons/{season.id}">{season.name}</a>
          <small>{words.span(season.calendar)}</small>
        </div>
      </li>
    }
  </ul>
  if @is_adding { <NewSeasonDialog on.close={@is_adding = false}/> }
}
