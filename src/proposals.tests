// Making, reading and ending a proposal. These call the server directly, as anyone could.
import calls { Edit }
import server/scenarios { kill, start }
import ./helpers/accounts { signed_in }
import ./helpers/board {
  Board, april, cancelling, changing, latest_change, march, previewed, set_up, to_japan, to_spain,
}
import ./helpers/set_ups { short_season }
import ./main { play }
import ./markets
import ./seasons { SeasonDetails }
import ./standings { Standing }

with scenarios

test "a proposal is saved as it was previewed, changes no shipment and frees no trays" {
  play(() => {
    board = short_season()
    before = board.plan()
    expect before.supply.stock == [500, 100, -200, -200, 100, 100] and board.proposal() is none
    _ = board.propose()
    kill()
    start([])
    expect board.asked() == [("Japan", 1, 60), ("Japan", 3, 60), ("Spain", 2, 80)]
    managers = board.bo.send(Server.markets.managers())
    expect board.proposal()?.asks.map(it => (managers.get(it.market_id) else never, it.is_mine))
      == some([("ann", false), ("bo", true)])
    expect board.plan() == before
    expect latest_change(board.ann)
      == "pat proposed cutting 120 trays from Japan and 80 trays from Spain."
  })
}

test "a manager can't propose or withdraw, and an admin can" {
  play(() => {
    (board, admin) = (short_season(), signed_in("admin"))
    proposing = Server.proposals.propose(board.season, [], Seen.of(previewed(board.plan())))
    expect board.ann.send(proposing) fails e and e.kind is :forbidden
    admin.send(proposing)
    withdrawing = Server.proposals.withdraw(board.season, Seen.of(board.proposal()?.id else never))
    expect board.ann.send(withdrawing) fails e and e.kind is :forbidden
    admin.send(withdrawing)
    expect board.proposal() is none
    expect latest_change(board.ann) == "Admin withdrew the proposal to cut 200 trays."
  })
}

test "a preview can't be proposed once its figures have changed" {
  trays = each(390, 250)
  play(() => {
    board = short_season()
    proposing = Server.proposals.propose(board.season, [], Seen.of(previewed(board.plan())))
    board.resize(:spain, trays)
    expect board.pat.send(proposing) fails e
      and e.message == "The cuts have changed. Check them, and propose again."
    expect board.proposal() is none
  })
}

test "nothing is proposed if too little is left to cut, or if no week is short" {
  play(() => {
    (board, no_cuts) = (short_season(), Seen.of(List<Cut>()))
    expect board.pat.send(
      Server.proposals.propose(board.season, [board.japan, board.spain], no_cuts)
    ) fails e and e.message.ends_with("too little left to cut to cover week 3 (15 Mar).")
    board.resize(:spain, 200)
    expect board.pat.send(Server.proposals.propose(board.season, [], no_cuts)) fails e
      and e.message == "No week is short, so there's nothing to share out."
  })
}

test "a new proposal replaces the last, which then can't be withdrawn" {
  play(() => {
    board = short_season()
    first = board.propose()
    _ = board.propose([board.japan])
    expect latest_change(board.ann)
      == "pat proposed cutting 200 trays from Spain, in place of the last proposal."
    expect board.pat.send(Server.proposals.withdraw(board.season, first)) fails e
      and e.message == "That proposal has been replaced. Check the new one."
    expect board.asked() == [("Spain", 2, 200)]
  })
}

type Ending = revised | cut | delayed | cancelled

test "a proposal ends for good when an estimate changes a shortage, or once no week is short" {
  ending = each(Ending.all)
  play(() => {
    board = short_season()
    _ = board.propose()
    spain = copy board.plan().shipments[1]
    match ending {
      :revised => board.estimate([801, 0, 0, 0, 500, 0])
      :cut => board.resize(:spain, 200)
      :delayed => {
        _ = board.bo.send(changing(spain.id, spain.booking, to_spain(april(29), 400)))
      }
      :cancelled => board.bo.send(cancelling(spain.id, spain.booking))
    }

    expect board.proposal() is none
    board.estimate([800, 0, 0, 0, 500, 0])
    expect board.proposal() is none
  })
}

test "a proposal outlasts a longer season, an unchanged estimate and a cut that's too small" {
  play(() => {
    board = short_season()
    seen = board.propose()
    board.estimate([800, 0, 0, 0, 500, 0])
    renaming =
      Edit.of(SeasonDetails { name: "Gold", weeks: 6 }, SeasonDetails { name: "G", weeks: 7 })
    _ = board.pat.send(Server.seasons.update(board.season, renaming))
    board.resize(:spain, 201)
    expect board.proposal()?.id == seen.value
  })
}

// Returns each market's standing, and how short the season would be if those waiting accepted.
fn outlook(board: Board) -> (List<Standing>, Int) {
  shown = board.proposal() else never
  (shown.asks.map(it => it.standing), shown.left_short)
}

test "everyone is told each answer, and how short the season would still be" {
  play(() => {
    board = short_season()
    seen = board.propose()
    expect outlook(board) == ([:waiting, :waiting], 0)
    board.bo.send(board.declining(board.spain, seen, reason: "Fixed contract"))
    expect outlook(board) == ([:waiting, :declined("Fixed contract")], 80)
    board.ann.send(board.accepting(board.japan, seen))
    expect outlook(board) == ([:accepted, :declined("Fixed contract")], 80)
  })
}

test "a market that has cut by hand is out of date, and the other can still accept" {
  play(() => {
    board = short_season()
    seen = board.propose()
    board.resize(:spain, 390)
    why = "The shipment of 400 trays in week 2 (8 Mar) has been changed."
    expect outlook(board) == ([:waiting, :out_of_date(why)], 70)
    board.ann.send(board.accepting(board.japan, seen))
    expect board.plan().shortfall()?.at_worst == 70
    board.bo.send(board.declining(board.spain, seen))
    expect outlook(board) == ([:accepted, :declined("")], 70)
  })
}

test "a market is only out of date while its shipment is in another week" {
  play(() => {
    board = set_up()
    board.estimate([100, 0, 0, 0, 0, 0])
    (id, wednesday) = (board.ship_to_japan(march(17), 60), to_japan(march(17), 60))
    _ = board.ship_to_spain(april(17), 40)
    board.estimate([90, 0, 0, 0, 0, 0])
    seen = board.propose()
    (next_week, friday) = (to_japan(march(24), 60), to_japan(march(19), 60))
    _ = board.ann.send(changing(id, wednesday, next_week))
    expect outlook(board).0[0] is :out_of_date(_)
    _ = board.ann.send(changing(id, next_week, friday))
    expect outlook(board) == ([:waiting, :waiting], 0)
    board.ann.send(board.accepting(board.japan, seen))
    expect board.plan().shipments[0].booking == to_japan(march(19), 54)
  })
}

test "a proposal can still be read once a market that it asks has been deleted" {
  play(() => {
    board = short_season()
    board.estimate([400, 0, 0, 0, 500, 0])
    _ = board.propose()
    for shipment in board.plan().shipments.filter(it => it.market == "Spain") {
      board.bo.send(cancelling(shipment.id, shipment.booking))
    }

    spain = copy board.pat.send(Server.markets.list())[1]
    board.pat.send(Server.markets.delete(spain.id, Seen.of(spain.details)))
    ask = copy (board.proposal() else never).asks[0]
    expect ask.market == "A deleted market"
    expect ask.standing
      == :out_of_date("The shipment of 400 trays in week 2 (8 Mar) has been cancelled.")
  })
}
