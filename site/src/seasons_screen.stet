// The first screen, which lists the seasons.
import icons { Icon }
import ../../share/shortfall
import ../../share/supply { Supply }
import ../../share/words
import ../../src/account
import ../../src/seasons { ListedSeason }
import ./layout { Shell }
import ./season_forms { NewSeasonDialog }
import ./stock_chart { StockSketch }
import ./stock_screen { FreeNow }

view SeasonsScreen() at "/" in Shell {
  live listed = await Server.seasons.list()
  live is_planner = await Server.account.is_planner()
  var is_adding = false

  <header>
    <hgroup>
      <h1>"Seasons"</h1><p>"Each is one pool of fruit, which every market draws on."</p>
    </hgroup>
    if @is_planner {
      <button class="primary" on.click={@is_adding = true}>
        <Icon name={icons.plus}/>"New season"
      </button>
    }
  </header>
  if @listed.is_empty() {
    <p class="empty">
      if @is_planner {
        "Start a season, and then enter how many trays will be packed each week."
      } else {
        "Your supply planner hasn't started a season yet."
      }
    </p>
  }
  <div class="stack">
    for season in @listed { <SeasonCard season={season}/> }
  </div>
  if @is_adding { <NewSeasonDialog on.close={@is_adding = false}/> }
}

view SeasonCard(season: ListedSeason) {
  supply = season.supply

  <article class="card season">
    <div class="stack">
      <hgroup>
        <div class="row">
          <h2><a href="/seasons/{season.id}">{season.name}</a></h2>
          <Stage supply={supply}/>
        </div>
        <p>{words.span(supply.calendar)}</p>
      </hgroup>
      <dl class="stats">
        <FreeNow supply={supply}/>
        <div><dt>"Promised"</dt><dd>{season.promised.with_commas()}</dd></div>
        <div><dt>"Crop estimate"</dt><dd>{season.crop.with_commas()}</dd></div>
      </dl>
      if shortfall.find(supply.stock) is some(short) {
        <p class="danger">{short.headline(supply.calendar)}</p>
      }
    </div>
    <StockSketch supply={supply}/>
  </article>
}

view Stage(supply: Supply) {
  if supply.this_week < 0 {
    <span class="badge">"To come"</span>
  } else if supply.this_week < supply.calendar.weeks {
    <span class="badge primary">"Week {supply.this_week + 1}"</span>
  } else {
    <span class="badge">"Ended"</span>
  }
}
