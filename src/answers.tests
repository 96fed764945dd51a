// Accepting and declining. These call the server directly, as anyone could.
import calls
import sim
import tasks
import server/scenarios { wait }
import ../share/booking { ShipmentDetails }
import ../share/plan { Status }
import ./helpers/accounts { invited, signed_in }
import ./helpers/board { Board, april, latest_change, march, set_up, to_japan }
import ./helpers/set_ups { short_season }
import ./history
import ./main { play }
import ./plans
import ./proposals
import ./shipments

with scenarios

fn both_accept(board: Board, seen: Seen<Text>, is_spain_first: Bool) {
  if is_spain_first { board.bo.send(board.accepting(board.spain, seen)) }
  board.ann.send(board.accepting(board.japan, seen))
  if not is_spain_first { board.bo.send(board.accepting(board.spain, seen)) }
}

test "once both markets accept, in either order, no week is short and the proposal has ended" {
  (is_spain_first, days_to_japan) = (each(false, true), each(14, 20))
  play(() => {
    board = short_season()
    first = copy board.plan().shipments[0]
    noting =
      calls.Edit.of(first.details(), ShipmentDetails { booking: first.booking, note: "At $41" })
    _ = board.ann.send(Server.shipments.update(first.id, noting))
    seen = board.propose()
    board.retime(:japan, days_to_japan)
    both_accept(board, seen, is_spain_first)

    plan = board.ann.send(Server.plans.get(board.season))
    expect plan.shipments.filter(it => it.is_mine).map(it => (it.booking, Text(it.note)))
      == [(to_japan(march(17), 240), "At $41"), (to_japan(march(31), 240), "")]
    expect board.sizes() == [240, 320, 240, 200]
    expect plan.supply.stock == [560, 240, 0, 0, 300, 300] and board.proposal() is none
    expect board.ann.send(board.accepting(board.japan, seen)) fails e
      and e.message == "That proposal has ended."
  })
}

test "only a market's managers answer for it, and only if it's asked" {
  play(() => {
    board = short_season()
    seen = board.propose([board.spain])
    for outsider in [board.pat, board.bo, signed_in("admin")] {
      expect outsider.send(board.accepting(board.japan, seen)) fails e and e.kind is :forbidden
      expect outsider.send(board.declining(board.japan, seen)) fails e and e.kind is :forbidden
    }

    for answering in [board.accepting(board.spain, seen), board.declining(board.spain, seen)] {
      expect board.bo.send(answering) fails e
        and e.message == "That market isn't asked to cut anything."
    }

    expect board.sizes() == [300, 400, 300, 200]
  })
}

// Each seed runs the tasks in other orders.
test "two managers who accept at once make their market's cuts once" (_seed: sim.Seed) {
  set_time_limit(2m)
  play(() => {
    (board, (cy, cy_id)) = (short_season(), invited("cy"))
    board.change_japan(japan => japan.manager_ids.push(cy_id))
    (managers, call) = ([board.ann, cy], board.accepting(board.japan, board.propose()))
    replies = simulate(only: [], () => tasks.map_index(2, i => managers[i].post_call(call)))
    expect replies.count(reply => reply.status() == 200) == 1
    expect replies.count(reply => reply.contains("has already answered")) == 1
    expect board.sizes() == [240, 400, 240, 200]

    name = if replies[0].status() == 200 { "ann" } else { "cy" }
    changes = board.bo.send(Server.history.list(none)).items
    expect changes[..4].map(it => "{it.author} {it.text}") == [
      "{name} changed Japan's 300 trays (loading in week 3, arriving 31 Mar) to 240 trays (loading in week 3, arriving 31 Mar).",
      "{name} changed Japan's 300 trays (loading in week 1, arriving 17 Mar) to 240 trays (loading in week 1, arriving 17 Mar).",
      "{name} accepted the proposal to cut 120 trays from Japan.",
      "pat proposed cutting 120 trays from Japan and 80 trays from Spain.",
    ]
  })
}

// Each seed runs the tasks in other orders.
test "an acceptance that races a cut by hand and a withdrawal makes all of its cuts or none" (
  _seed: sim.Seed,
) {
  set_time_limit(2m)
  play(() => {
    board = short_season()
    seen = board.propose()
    replies = simulate(only: [], () => tasks.map_index(3, i => match i {
      0 => board.ann.post_call(board.accepting(board.japan, seen)).status()
      1 => {
        board.resize(:spain, 250)
        200
      }
      else => board.pat.post_call(Server.proposals.withdraw(board.season, seen)).status()
    }))

    japan = if replies[0] == 200 { 240 } else { 300 }
    expect board.sizes() == [japan, 250, japan, 200] and board.proposal() is none

    // The cut by hand leaves too little for Japan's to be needed, so it can't have come first.
    changes = board.bo.send(Server.history.list(none)).items.map(it => it.author)
    if replies[0] == 200 {
      expect (changes.find("bo") else never) < (changes.find("ann") else never)
    }
  })
}

test "a market that declines keeps its shipments, and can't answer again" {
  play(() => {
    board = short_season()
    seen = board.propose()
    board.ann.send(board.accepting(board.japan, seen))
    board.bo.send(board.declining(board.spain, seen, reason: "Fixed contract"))
    expect latest_change(board.ann)
      == "bo declined the proposal to cut 80 trays from Spain (“Fixed contract”)."
    for answering in [board.accepting(board.spain, seen), board.declining(board.spain, seen)] {
      expect board.bo.send(answering) fails e and e.message == "That market has already answered."
    }

    board.pat.send(Server.proposals.withdraw(board.season, seen))
    expect board.sizes() == [240, 400, 240, 200]
  })
}

test "after a cut by hand, a market can only accept cuts that are still needed in full" {
  play(() => {
    board = short_season()
    seen = board.propose()
    board.resize(:spain, 250)
    expect board.ann.send(board.accepting(board.japan, seen)) fails e
      and e.message.ends_with("120 trays, and lower the season's worst shortage by 50 trays.")
    expect board.bo.send(board.accepting(board.spain, seen)) fails e
      and e.message.ends_with("The shipment of 400 trays in week 2 (8 Mar) has been changed.")
    expect board.sizes() == [300, 250, 300, 200]
  })
}

test "trays at sea can't be accepted away, and nor can a proposal that has been replaced" {
  play(() => {
    board = short_season()
    first = board.propose()
    wait(24h * 7)
    expect board.ann.send(board.accepting(board.japan, first)) fails e
      and e.message.ends_with("off week 1 (1 Mar), which has ended and is missing no trays.")
    board.bo.send(board.accepting(board.spain, first))

    _ = board.propose([board.spain])
    expect board.asked() == [("Japan", 3, 120)]
    expect board.ann.send(board.accepting(board.japan, first)) fails e
      and e.message == "That proposal has been replaced. Check the new one."
    board.estimate([801, 0, 0, 0, 500, 0])
    expect board.proposal() is none and board.sizes() == [300, 320, 300, 200]
  })
}

test "an early week that's hit hardest gives up more than the later ones" {
  is_spain_first = each(false, true)
  play(() => {
    board = set_up()
    board.estimate([100, 400, 0, 0, 0, 0])
    _ = (board.ship_to_japan(march(17), 100), board.ship_to_japan(march(31), 200))
    _ = board.ship_to_spain(april(10), 200)
    board.estimate([50, 360, 0, 0, 0, 0])
    both_accept(board, board.propose(), is_spain_first)
    expect board.sizes() == [50, 180, 180] and board.plan().supply.stock == [0, 180, 0, 0, 0, 0]
  })
}

test "a week that has ended gives up its missing trays, in either order, and has then sailed" {
  is_spain_first = each(false, true)
  play(() => {
    board = set_up()
    board.estimate([500, 200, 0, 0, 0, 0])
    _ = (board.ship_to_japan(march(17), 400), board.ship_to_japan(march(31), 100))
    _ = (board.ship_to_spain(april(3), 100), board.ship_to_spain(april(10), 100))
    wait(24h * 7)
    board.estimate([450, 150, 0, 0, 0, 0])
    seen = board.propose()
    expect board.asked() == [("Japan", 1, 40), ("Japan", 3, 25), ("Spain", 1, 10), ("Spain", 2, 25)]
    both_accept(board, seen, is_spain_first)
    plan = board.plan()
    expect plan.shipments.map(it => plan.status(it)) == [Status.sailed, :sailed, :loading, :covered]
    expect plan.supply.stock == [0, 75, 0, 0, 0, 0]
  })
}
