// Where the planner previews the cuts that would share out a shortfall, and proposes them.
import calls
import unicode
import widgets/dialog
import widgets/toasts
import ../../share/cuts { Cut }
import ../../share/plan { Plan, PlannedShipment }
import ../../share/sharing
import ../../share/words
import ../../src/markets { Managers }
import ../../src/proposals
import ./cuts_table { CutsTable }
import ./stock_chart { Legend, StockChart }

// `replaces` says that the season already has a proposal.
pub view ShareOutDialog(plan: Plan, managers: Managers, replaces: Bool, on.close) {
  var spared: List<Text> = []
  live outcome = sharing.share_out(plan, @spared)
  live found: List<Cut> = if @outcome is :shared(shared) { shared } else { [] }
  live decision = calls.deciding_on(@found)

  fn spare(market_id: Text, is_spared: Bool) {
    @spared.retain(id => id != market_id)
    if is_spared { @spared.push(market_id) }
  }

  fn propose() {
    await Server.proposals.propose(plan.id, @spared, @decision.seen)
    toasts.show("The cuts have been proposed.", kind: :success)
    await on.close()
  }

  <dialog.Dialog class="share-out" aria-label="Share out the shortfall" on.close={on.close()}>
    <form on.submit={await propose()}>
      <h2>"Share out the shortfall"</h2>
      <p class="muted">
        "Nothing is trimmed until a market's manager accepts its cuts."
        if replaces {
          " This replaces the current proposal, and cuts that were accepted stay."
        }
      </p>
      <ul class="list market-totals">
        for shipment in one_for_each_market(plan) key shipment.market_id {
          <li>
            <div>
              <strong>{shipment.market}</strong>
              <small>{managers.get(shipment.market_id) else "No manager"}</small>
            </div>
            if @outcome is :shared(_) {
              <span>
                "{words.trays_or_none(cuts.total(cuts.of_market(@found, shipment.market_id)))} off"
              </span>
            }
            <label>
              <input
                type="checkbox"
                aria-label="Spare {shipment.market}"
                checked={@spared.has(shipment.market_id)}
                on.change={spare(shipment.market_id, checked)}
              />
              "Spare"
            </label>
          </li>
        }
      </ul>
      if @outcome is :uncovered(week) {
        <p class="alert danger" role="status">
          {sharing.explain_uncovered(plan.supply.calendar, week)}
        </p>
      } else if @found.is_empty() {
        <p class="alert success" role="status">"No week is short any more."</p>
      } else {
        <div class="chart compact">
          <p>"The stock if every market accepts."</p>
          <StockChart supply={cuts.applied(plan.supply, @found)}/>
          <Legend/>
        </div>
        <CutsTable plan={plan} asked={@found} label="Cuts" names_markets={true}/>
      }
      <footer>
        <button type="button" on.click={on.close()}>"Close"</button>
        <button class="primary" disabled={@found.is_empty()}>"Propose these cuts"</button>
      </footer>
    </form>
  </dialog.Dialog>
}

// A shipment stands for each market that has any, since it has the market's name.
fn one_for_each_market(plan: Plan) -> List<PlannedShipment> {
  Map
    .of(plan.shipments, it => (it.market_id, it))
    .values()
    .sorted_by(it => unicode.lower(it.market))
}
