// A season's main screen, which shows what's free in each week.
import ../../share/plan { Plan }
import ../../share/stock
import ../../share/supply { Supply }
import ../../src/account
import ../../src/markets
import ../../src/plans
import ../../src/standings
import ./edit_shipment { ChangeButton, ShipmentEditor }
import ./proposal_panel { ProposalPanel }
import ./sailings_strip { SailingsStrip }
import ./season_layout { SeasonLayout }
import ./share_out { ShareOutDialog }
import ./shortfall_alert { ShortfallAlert }
import ./stock_chart { Legend, StockChart }
import ./week_panel { WeekPanel }
import ./week_table { WeekTable }

// `week` is the number of the week that's picked on the chart.
view StockScreen(id: Text, edit week: Int? = none) at "/seasons/{id}" in SeasonLayout {
  live plan = await Server.plans.get(id)
  live proposal = await Server.standings.get(id)
  live managers = await Server.markets.managers()
  live is_planner = await Server.account.is_planner()
  live picked = (@week else (@plan.supply.this_week + 1)).clamp(1, @plan.weeks()) - 1
  var editing_id: Text? = none
  var is_sharing_out = false

  if @proposal is some(proposal) {
    <ProposalPanel plan={@plan} proposal={proposal} managers={@managers} is_planner={@is_planner}/>
  }
  <ShortfallAlert plan={@plan} managers={@managers}>
    view buttons(shipment) {
      <ChangeButton plan={@plan} shipment={shipment} id={edit @editing_id}/>
    }
    view offer() {
      if @is_planner {
        <button on.click={@is_sharing_out = true}>"Share out the shortfall"</button>
      }
    }
  </ShortfallAlert>
  <Figures plan={@plan}/>
  <section>
    <header><h2>"Stock across the season"</h2><Legend/></header>
    <div class="chart">
      <StockChart supply={@plan.supply} selected={@picked} on.pick={@week = value + 1}/>
      <SailingsStrip plan={@plan} on.pick={@week = value + 1}/>
    </div>
    <WeekPanel plan={@plan} week={@picked}/>
  </section>
  <section>
    <h2>"Week by week"</h2>
    <WeekTable plan={@plan}/>
  </section>
  <ShipmentEditor plan={@plan} id={edit @editing_id}/>
  if @is_sharing_out {
    <ShareOutDialog
      plan={@plan}
      managers={@managers}
      replaces={@proposal is not none}
      on.close={@is_sharing_out = false}
    />
  }
}

view Figures(plan: Plan) {
  last_week = plan.weeks() - 1

  <dl class="stats">
    <FreeNow supply={plan.supply}/>
    <div><dt>"Free by the last week"</dt><dd>{plan.free(last_week).with_commas()}</dd></div>
    <div><dt>"Promised"</dt><dd>{plan.loading.sum().with_commas()}</dd></div>
    <div><dt>"Crop estimate"</dt><dd>{plan.packing.sum().with_commas()}</dd></div>
  </dl>
}

pub view FreeNow(supply: Supply) {
  week = supply.first_open_week() else return

  <div class="headline">
    <dt>
      if week == supply.this_week { "Trays free this week" } else { "Trays free in week 1" }
    </dt>
    <dd>{stock.free(supply.stock, week).with_commas()}</dd>
  </div>
}
