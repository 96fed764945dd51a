// Where the planner revises the estimate, and sees what that would do before saving it.
import drafts
import editing { Draft }
import widgets/toasts
import ../../share/cuts
import ../../share/plan { Packing, Plan, WeekEstimate, by_week }
import ../../share/stock
import ../../share/words
import ../../src/account
import ../../src/estimates
import ../../src/markets { Managers }
import ../../src/plans
import ../../src/standings { ShownProposal }
import ./layout { Field }
import ./packing_table { Adjuster, PackingTable }
import ./season_layout { SeasonLayout }
import ./shortfall_alert { ShortfallAlert }
import ./stock_chart { Legend, StockChart }

view PackingScreen(id: Text) at "/seasons/{id}/packing" in SeasonLayout {
  live plan = await Server.plans.get(id)
  live proposal = await Server.standings.get(id)
  live managers = await Server.markets.managers()
  live is_planner = await Server.account.is_planner()

  if @is_planner {
    <PackingForm saved={@plan} proposal={@proposal} managers={@managers}/>
  } else {
    <p class="empty">
      "Only a supply planner can change the estimate. You can read it under Stock."
    </p>
  }
}

view PackingForm(saved: Plan, proposal: ShownProposal?, managers: Managers) {
  var draft = Draft.of(by_week(saved.packing))
  live preview = saved.repacked(as_typed(@draft, saved.packing))
  live is_changed = @preview.packing != saved.packing

  <Adjuster
    calendar={saved.supply.calendar}
    first_week={saved.supply.first_open_week() else 0}
    weeks={edit @draft}
  />
  <form
    class="packing"
    edits={edit @draft}
    key={saved.id}
    on.submit={
      await Server.estimates.revise(saved.id, form)
      form.reset()
      toasts.show("The estimate has been saved.", kind: :success)
    }
  >
    <PackingTable preview={@preview} saved={saved.packing} weeks={edit @draft}/>
    <div class="card stack preview">
      <div class="row">
        <h2>"A crop of {@preview.packing.sum().with_commas()} trays"</h2>
        if @is_changed {
          <span class="badge warning end">
            "Not saved. It was {saved.packing.sum().with_commas()}."
          </span>
        }
      </div>
      <div class="chart compact">
        <StockChart supply={@preview.supply} on.pick={Window.focus("packed-{value}")}/>
        <Legend/>
      </div>
      <RaisedPastWeeks saved={saved} packing={@preview.packing}/>
      if proposal is some(current)
          and not stock.is_just_as_short(saved.supply.stock, @preview.supply.stock) {
        <EndsProposal proposal={current}/>
      }
      <div class="save-row">
        <Field
          label="Reason, for the history"
          name="reason"
          placeholder="Hail near Te Puke"
          autocomplete="off"
        />
        <button class="primary">"Save estimate"</button>
        if @is_changed {
          <button type="button" on.click={form.reset()}>"Undo changes"</button>
        }
      </div>
      <drafts.Autosave name="estimate"/>
      <ShortfallAlert plan={@preview} managers={managers}/>
    </div>
  </form>
}

// The figure that's being corrected may have had trays cut that were on a ship all along.
view RaisedPastWeeks(saved: Plan, packing: Packing) {
  raised = List
    .filled_by(saved.supply.weeks_ended(), week => week)
    .filter(week => packing[week] > saved.packing[week])

  if raised.is_empty() { return }

  numbers = words.listed(raised.map(week => "{week + 1}"))

  <p class="alert warning raised" role="status">
    if raised.size == 1 {
      "This raises week {numbers}, which has ended. Any trays cut from its shipments "
    } else {
      "This raises weeks {numbers}, which have ended. Any trays cut from their shipments "
    }
    "stay cut, and may be shown as free even if they sailed."
  </p>
}

view EndsProposal(proposal: ShownProposal) {
  <p class="alert warning ends-proposal" role="status">
    "Saving this ends the proposal, since it changes how short a week is. "
    for ask in proposal.asks if ask.standing is :accepted {
      "{ask.market} has accepted {words.trays(cuts.total(ask.cuts))} off. "
    }
    "Accepted cuts stay, and a new proposal shares afresh unless you spare a market."
  </p>
}

// A week whose field doesn't hold a number yet is previewed as it's saved.
fn as_typed(weeks: Draft<List<WeekEstimate>>, saved: Packing) -> Packing {
  List.filled_by(saved.size, week => weeks.get(week)?.trays.value() else saved[week])
}
