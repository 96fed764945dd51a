// What a season's screens share.
import icons { Icon }
import router
import ../../share/plan { Plan }
import ../../share/words
import ../../src/account
import ../../src/markets { ListedMarket }
import ../../src/plans
import ./layout { Shell }
import ./new_shipment { NewShipmentButton }
import ./season_forms { EditSeasonDialog }

pub view SeasonLayout(id: Text, children: view()) at "/seasons/{id}" in Shell {
  live plan = await Server.plans.get(id)
  live is_planner = await Server.account.is_planner()
  live listed = await Server.markets.list()
  live screen: Text = router.segments().get(2) else "stock"
  var is_editing = false

  <title>{@plan.name}</title>
  <header>
    <hgroup><h1>{@plan.name}</h1><p>{words.span(@plan.supply.calendar)}</p></hgroup>
    if @is_planner {
      <button on.click={@is_editing = true}>"Edit season"</button>
    }
    if @plan.supply.first_open_week() is some(week) {
      <NewShipmentButton plan={@plan} week={week} class="primary">
        <Icon name={icons.ship}/>"Plan an arrival"
      </NewShipmentButton>
    }
  </header>
  <nav class="season-nav" aria-label="This season">
    <a href="/seasons/{id}" aria-current={if @screen == "stock" { "page" }}>
      "Stock"
    </a>
    <a href="/seasons/{id}/shipments" aria-current={if @screen == "shipments" { "page" }}>
      "Shipments"
      if @plan.shortfall() is not none {
        <span class="badge danger">"{@plan.affected().size} short"</span>
      }
    </a>
    if @is_planner {
      <a href="/seasons/{id}/packing" aria-current={if @screen == "packing" { "page" }}>
        "Packing estimate"
      </a>
    }
  </nav>
  <NextStep plan={@plan} listed={@listed} is_planner={@is_planner}/>
  children()
  if @is_editing {
    <EditSeasonDialog plan={@plan} on.close={@is_editing = false}/>
  }
}

// Says what still has to be set up before fruit can be promised.
view NextStep(plan: Plan, listed: List<ListedMarket>, is_planner: Bool) {
  if is_planner {
    if listed.is_empty() {
      <div class="alert">
        <p>
          "Managers can plan arrivals once you've "<a href="/markets">"added their markets"</a>"."
        </p>
      </div>
    }
  } else if not listed.any(market => market.is_mine) {
    <div class="alert">"To plan arrivals, ask your supply planner to give you a market."</div>
  } else if plan.packing.sum() == 0 {
    <div class="alert">"Trays will be free once your supply planner has entered an estimate."</div>
  }
}
