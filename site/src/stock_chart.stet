// The stock across a season. Each week's bar is split into the trays that are free and those that
// later sailings need. It's made of boxes, so that its text keeps its size on any screen.
import page
import zone
import ../../share/calendar { Calendar }
import ../../share/stock
import ../../share/supply { Supply }
import ../../share/words
import ./scale { Scale }

// The weeks that are `closed` can be read, but not picked.
pub view StockChart(supply: Supply, selected: Int? = none, closed: List<Int> = [], on.pick: Int) {
  live axis = Scale.fitting(supply.stock)
  var id = page.uuid()

  fn pick(week: Int) {
    if not closed.has(week) { on.pick(week) }
  }

  // The chart is one stop for the Tab key, and the arrows move within it.
  fn step_to(week: Int) {
    if week < 0 or week >= supply.stock.size { return }
    pick(week)
    Window.focus("week-{@id}-{week}")
  }

  <div class="chart-row plot">
    <div class="ticks" aria-hidden="true">
      for tick in @axis.ticks() {
        <div class="tick" class.zero={tick == 0} style.bottom="{@axis.position(tick)}%">
          <span>{scale.abbreviate(tick)}</span>
        </div>
      }
    </div>
    <div class="chart-weeks" role="group" aria-label="Stock in each week">
      for week in 0..supply.stock.size {
        summary = summarize(supply, week)
        <button
          type="button"
          id="week-{@id}-{week}"
          tabindex={if week == (selected else 0) { 0 } else { -1 }}
          class="plain week-bar"
          class.ended={supply.has_ended(week)}
          class.is-short={supply.stock[week] < 0}
          aria-label={summary}
          aria-current={if selected == week { "true" }}
          aria-disabled={closed.has(week)}
          data-tip={summary}
          on.click={pick(week)}
          on.keydown.left={step_to(week - 1)}
          on.keydown.right={step_to(week + 1)}
        >
          <Bar axis={@axis} supply={supply} week={week}/>
          if week == supply.this_week { <span class="now">"Now"</span> }
        </button>
      }
    </div>
  </div>
  <WeekAxis calendar={supply.calendar}/>
}

// Just the bars, for a list of seasons.
pub view StockSketch(supply: Supply) {
  live axis = Scale.fitting(supply.stock)

  <div class="chart-weeks sketch" aria-hidden="true">
    for week in 0..supply.stock.size {
      <div class="week-bar"><Bar axis={@axis} supply={supply} week={week}/></div>
    }
  </div>
}

fn summarize(supply: Supply, week: Int) -> Text {
  (on_hand, free) = (supply.stock[week], stock.free(supply.stock, week))
  title = "Week {week + 1}, {words.day(supply.calendar.monday(week))}"
  if on_hand < 0 { return "{title}: {(-on_hand).with_commas()} short" }
  ending = if supply.has_ended(week) { ", ended" } else { "" }
  "{title}: {on_hand.with_commas()} in stock, {free.with_commas()} free{ending}"
}

view Bar(axis: Scale, supply: Supply, week: Int) {
  (on_hand, free) = (supply.stock[week], stock.free(supply.stock, week))

  if free > 0 {
    <Segment
      class={if supply.has_ended(week) { "fill-ended" } else { "fill-free" }}
      axis={axis}
      from={0}
      to={free}
    />
  }
  if on_hand > free {
    <Segment class="fill-held" axis={axis} from={free} to={on_hand}/>
  }
  if on_hand < 0 {
    <Segment class="fill-short" axis={axis} from={on_hand} to={0}/>
  }
}

view Segment(axis: Scale, from: Int, to: Int, ...i) {
  <i style.bottom="{axis.position(from)}%" style.height="{axis.length(to - from)}%" ...></i>
}

view WeekAxis(calendar: Calendar) {
  <div class="chart-row week-axis" aria-hidden="true">
    <span><span class="wide-only">"Week"</span></span>
    <div class="chart-weeks">
      for week in 0..calendar.weeks {
        monday = calendar.monday(week)
        <div>
          <span class="wide-only">"{week + 1}"</span>
          if monday.day <= 7 { <b>{zone.format("%b", monday.start_of_day())}</b> }
        </div>
      }
    </div>
  </div>
}

pub view Legend() {
  <ul class="legend">
    <li><i class="fill-free"></i>"Free to promise"</li>
    <li><i class="fill-held"></i>"Held for later sailings"</li>
    <li><i class="fill-ended"></i>"Ended"</li>
    <li><i class="fill-short"></i>"Short"</li>
  </ul>
}
