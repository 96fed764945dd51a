// A season's main screen, which shows what's free in each week.
import ../../share/plan { Plan }
import ../../src/plans
import ./season_layout { SeasonLayout }
import ./shortfall_alert { ShortfallAlert }
import ./week_table { WeekTable }

view StockScreen(id: Text) at "/seasons/{id}" in SeasonLayout {
  live plan = await Server.plans.get(id)

  <ShortfallAlert plan={@plan}/>
  <Figures plan={@plan}/>
  <section>
    <h2>"Week by week"</h2>
    <WeekTable plan={@plan}/>
  </section>
}

view Figures(plan: Plan) {
  last_week = plan.weeks() - 1

  <dl class="stats">
    if plan.supply.first_open_week() is some(week) {
      <div class="headline">
        <dt>
          if week == plan.supply.this_week { "Free this week" } else { "Free in week 1" }
        </dt>
        <dd>{plan.free(week).with_commas()}</dd>
      </div>
    }
    <div><dt>"Free by the last week"</dt><dd>{plan.free(last_week).with_commas()}</dd></div>
    <div><dt>"Promised"</dt><dd>{plan.loading.sum().with_commas()}</dd></div>
    <div><dt>"Crop estimate"</dt><dd>{plan.packing.sum().with_commas()}</dd></div>
  </dl>
}
