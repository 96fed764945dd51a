// A season's proposal: what each market is asked for, and what it has answered.
import calls
import widgets/dialog
import widgets/toasts
import ../../share/cuts { Cut }
import ../../share/plan { Plan }
import ../../share/words
import ../../src/answers
import ../../src/markets { Managers }
import ../../src/proposals
import ../../src/standings { Ask, ShownProposal, Standing }
import ./cuts_table { CutsTable }
import ./ended_week { no_way_back }
import ./layout { Field }

pub view ProposalPanel(plan: Plan, proposal: ShownProposal, managers: Managers, is_planner: Bool) {
  live decision = calls.deciding_on(proposal.id)

  fn withdraw() {
    is_sure = await dialog.confirm(
      "Withdraw the proposal?",
      detail: "Cuts that were accepted stay.",
      accept: "Withdraw it",
      decline: "Keep it",
    )
    if is_sure { await Server.proposals.withdraw(plan.id, @decision.seen) }
  }

  <section class="proposal">
    <header>
      <hgroup><h2>"Proposed cuts"</h2><p class="outlook">{outlook(proposal)}</p></hgroup>
      if is_planner { <button on.click={await withdraw()}>"Withdraw"</button> }
    </header>
    <div class="asks">
      for ask in proposal.asks {
        <AskCard plan={plan} proposal_id={proposal.id} ask={ask} managers={managers}/>
      }
    </div>
  </section>
}

fn outlook(proposal: ShownProposal) -> Text {
  if not proposal.all_can_accept {
    return "The waiting markets' cuts now add up to too much, so they can't all accept. The planner should propose again."
  }

  result: Text = if proposal.left_short == 0 {
    "no week would be short"
  } else {
    "the season would still be {words.trays(proposal.left_short)} short"
  }

  if not proposal.asks.any(it => it.standing is :waiting) {
    return "No market is waiting, so {result}."
  }

  "If every waiting market accepted, {result}."
}

view AskCard(plan: Plan, proposal_id: Text, ask: Ask, managers: Managers) {
  live decision = calls.deciding_on(proposal_id)
  live amount = words.trays(cuts.total(ask.cuts))
  live may_answer = ask.is_mine and ask.standing is :waiting | :out_of_date(_)
  live off_ended_weeks = cuts.taken_off_ended_weeks(plan.supply, ask.cuts)
  var is_declining = false

  fn accept() {
    is_sure = await dialog.confirm(
      "Cut {@amount} from {ask.market}?",
      detail: consequences(ask.cuts, @off_ended_weeks),
      accept: "Make the cuts",
      decline: "Not now",
      is_destructive: true,
    )
    if not is_sure { return }
    await Server.answers.accept(plan.id, ask.market_id, @decision.seen)
    toasts.show("The cuts have been made.", kind: :success)
  }

  <article class="card stack ask" class.mine={ask.is_mine}>
    <div class="row">
      <hgroup>
        <h3>"{ask.market}, {@amount} off"</h3>
        <p>{managers.get(ask.market_id) else "No manager"}</p>
      </hgroup>
      <StandingBadge standing={ask.standing}/>
    </div>
    if ask.standing is :declined(reason) and not reason.is_empty() {
      <p class="why">"“{reason}”"</p>
    }
    if ask.standing is :out_of_date(why) { <p class="why">{why}</p> }
    <FoldingCuts key={proposal_id} plan={plan} ask={ask} starts_open={@may_answer}/>
    if @may_answer {
      <div class="row">
        if ask.standing is :waiting {
          // The key takes back a question that was asked before one of the weeks ended.
          <button
            key={@off_ended_weeks}
            class="primary"
            aria-label="Accept {ask.market}'s cuts"
            on.click={await accept()}
          >
            "Accept"
          </button>
        }
        <button aria-label="Decline {ask.market}'s cuts" on.click={@is_declining = true}>
          "Decline"
        </button>
      </div>
    }
  </article>
  if @is_declining {
    <dialog.Dialog aria-label="Decline the cuts" on.close={@is_declining = false}>
      <form
        on.submit={
          await Server.answers.decline(plan.id, ask.market_id, @decision.seen, form)
          @is_declining = false
        }
      >
        <h2>"Decline to cut {@amount} from {ask.market}?"</h2>
        <Field label="Reason, if you like" name="reason" autocomplete="off"/>
        <p class="muted">"Everyone sees the reason. A market can only answer once."</p>
        <footer>
          <button type="button" on.click={@is_declining = false}>"Close"</button>
          <button class="primary">"Decline the cuts"</button>
        </footer>
      </form>
    </dialog.Dialog>
  }
}

fn consequences(asked: [Cut], off_ended_weeks: Int) -> Text {
  cancelled = asked.count(it => it.cancels())
  effect: Text = if cancelled == 0 {
    "Its shipments keep their dates and notes."
  } else {
    "This cancels {cancelled.with_noun("shipment", "shipments")}."
  }

  if off_ended_weeks == 0 { return effect }
  "{effect} It takes {words.trays(off_ended_weeks)} off weeks that have ended. {no_way_back}"
}

view FoldingCuts(plan: Plan, ask: Ask, starts_open: Bool) {
  // This doesn't follow the parameter, so that only the reader folds or unfolds it.
  var started_open = starts_open

  <details open={@started_open}>
    <summary>"{ask.market}'s {ask.cuts.size.with_noun("cut", "cuts")}"</summary>
    <CutsTable plan={plan} asked={ask.cuts} label="{ask.market}'s cuts" shows_notes={true}/>
  </details>
}

view StandingBadge(standing: Standing) {
  match standing {
    :waiting => <span class="badge hue-1 end">"Waiting"</span>
    :accepted => <span class="badge success end">"Accepted"</span>
    :declined(_) => <span class="badge danger end">"Declined"</span>
    :out_of_date(_) => <span class="badge warning end">"Out of date"</span>
  }
}
