// Making, reading and ending a proposal. These call the server directly, as anyone could.
import calls { Edit }
import server/scenarios { kill, start }
import ../share/booking { Booking }
import ../share/calendar { days_after }
import ../share/plan { Plan }
import ./account { signed_in }
import ./answers { accepting, declining }
import ./board { Board, april, march, set_up, to_japan, to_spain }
import ./history { latest_change }
import ./main { play }
import ./markets
import ./seasons { SeasonDetails }
import ./shipments { cancelling, changing }
import ./standings { ShownProposal, Standing }

with scenarios

// Japan loads 300 trays in weeks 1 and 3, and Spain 400 in week 2 and 200 in week 5. The stock is
// [500, 100, -200, -200, 100, 100].
pub fn short_season() -> Board {
  board = set_up()
  board.estimate([1000, 0, 0, 0, 500, 0])
  _ = board.ship_to_japan(march(17), 300)
  _ = board.ship_to_japan(march(31), 300)
  _ = board.ship_to_spain(april(10), 400)
  _ = board.ship_to_spain(days_after(april(10), 21), 200)
  board.estimate([800, 0, 0, 0, 500, 0])
  board
}

pub fn previewed(plan: Plan, spared: [Text] = []) -> List<Cut> {
  :shared(found) = sharing.share_out(plan, spared) else panic("a week can't be covered")
  found
}

// Returns what a screen that shows the new proposal would send.
pub fn put_forward(board: Board, spared: List<Text> = []) -> Seen<Text> {
  found = previewed(board.plan(), spared)
  board.pat.send(Server.proposals.propose(board.gold, spared, Seen.of(found)))
  Seen.of(current(board)?.id else never)
}

pub fn current(board: Board) -> ShownProposal? { board.bo.send(Server.standings.get(board.gold)) }

// Returns each cut's market, its week's number and the trays that come off.
pub fn asked(board: Board) -> List<(Text, Int, Int)> {
  (current(board)?.asks else []).flat_map(ask => {
    ask.cuts.map(it => (ask.market, it.week + 1, Int(it.off)))
  })
}

// Changes Spain's first shipment by hand.
pub fn resize_spain(board: Board, trays: Int) {
  was = board.plan().shipments.first_where(it => it.market == "Spain") else never
  _ = board.bo.send(changing(was.id, was.booking, Booking { ..was.booking, trays }))
}

test "a proposal is saved as it was previewed, changes no shipment and frees no trays" {
  play(() => {
    board = short_season()
    before = board.plan()
    expect before.supply.stock == [500, 100, -200, -200, 100, 100] and current(board) is none
    _ = put_forward(board)
    kill()
    start([])
    expect asked(board) == [("Japan", 1, 60), ("Japan", 3, 60), ("Spain", 2, 80)]
    managers = board.bo.send(Server.markets.managers())
    expect current(board)?.asks.map(it => (managers.get(it.market_id) else never, it.is_mine))
      == some([("ann", false), ("bo", true)])
    expect board.plan() == before
    expect latest_change(board.ann)
      == "pat proposed cutting 120 trays from Japan and 80 trays from Spain."
  })
}

test "a manager can't propose or withdraw, and an admin can" {
  play(() => {
    (board, admin) = (short_season(), signed_in("admin"))
    proposing = Server.proposals.propose(board.gold, [], Seen.of(previewed(board.plan())))
    expect board.ann.send(proposing) fails e and e.kind is :forbidden
    admin.send(proposing)
    withdrawing = Server.proposals.withdraw(board.gold, Seen.of(current(board)?.id else never))
    expect board.ann.send(withdrawing) fails e and e.kind is :forbidden
    admin.send(withdrawing)
    expect current(board) is none
    expect latest_change(board.ann) == "Admin withdrew the proposal to cut 200 trays."
  })
}

test "a preview can't be proposed once its figures have changed" {
  trays = each(390, 250)
  play(() => {
    board = short_season()
    proposing = Server.proposals.propose(board.gold, [], Seen.of(previewed(board.plan())))
    resize_spain(board, trays)
    expect board.pat.send(proposing) fails e
      and e.message == "The cuts have changed. Check them, and propose again."
    expect current(board) is none
  })
}

test "nothing is proposed if too little is left to cut, or if no week is short" {
  play(() => {
    (board, no_cuts) = (short_season(), Seen.of(List<Cut>()))
    expect board.pat.send(
      Server.proposals.propose(board.gold, [board.japan, board.spain], no_cuts)
    ) fails e and e.message.ends_with("too little left to cut to cover week 3 (15 Mar).")
    resize_spain(board, 200)
    expect board.pat.send(Server.proposals.propose(board.gold, [], no_cuts)) fails e
      and e.message == "No week is short, so there's nothing to share out."
  })
}

test "a new proposal replaces the last, which then can't be withdrawn" {
  play(() => {
    board = short_season()
    first = put_forward(board)
    _ = put_forward(board, [board.japan])
    expect latest_change(board.ann)
      == "pat proposed cutting 200 trays from Spain, in place of the last proposal."
    expect board.pat.send(Server.proposals.withdraw(board.gold, first)) fails e
      and e.message == "That proposal has been replaced. Check the new one."
    expect asked(board) == [("Spain", 2, 200)]
  })
}

type Ending = revised | cut | delayed | cancelled

test "a proposal ends for good when an estimate changes a shortage, or once no week is short" {
  ending = each(Ending.all)
  play(() => {
    board = short_season()
    _ = put_forward(board)
    spain = copy board.plan().shipments[1]
    match ending {
      :revised => board.estimate([801, 0, 0, 0, 500, 0])
      :cut => resize_spain(board, 200)
      :delayed => {
        _ = board.bo.send(changing(spain.id, spain.booking, to_spain(april(29), 400)))
      }
      :cancelled => board.bo.send(cancelling(spain.id, spain.booking))
    }

    expect current(board) is none
    board.estimate([800, 0, 0, 0, 500, 0])
    expect current(board) is none
  })
}

test "a proposal outlasts a longer season, an unchanged estimate and a cut that's too small" {
  play(() => {
    board = short_season()
    seen = put_forward(board)
    board.estimate([800, 0, 0, 0, 500, 0])
    renaming =
      Edit.of(SeasonDetails { name: "Gold", weeks: 6 }, SeasonDetails { name: "G", weeks: 7 })
    _ = board.pat.send(Server.seasons.update(board.gold, renaming))
    resize_spain(board, 201)
    expect current(board)?.id == seen.value
  })
}

// Returns each market's standing, and how short the season would be if those waiting accepted.
fn outlook(board: Board) -> (List<Standing>, Int) {
  shown = current(board) else never
  (shown.asks.map(it => it.standing), shown.left_short)
}

test "everyone is told each answer, and how short the season would still be" {
  play(() => {
    board = short_season()
    seen = put_forward(board)
    expect outlook(board) == ([:waiting, :waiting], 0)
    board.bo.send(declining(board, board.spain, seen, reason: "Fixed contract"))
    expect outlook(board) == ([:waiting, :declined("Fixed contract")], 80)
    board.ann.send(accepting(board, board.japan, seen))
    expect outlook(board) == ([:accepted, :declined("Fixed contract")], 80)
  })
}

test "a market that has cut by hand is out of date, and the other can still accept" {
  play(() => {
    board = short_season()
    seen = put_forward(board)
    resize_spain(board, 390)
    why = "The shipment of 400 trays in week 2 (8 Mar) has been changed."
    expect outlook(board) == ([:waiting, :out_of_date(why)], 70)
    board.ann.send(accepting(board, board.japan, seen))
    expect board.plan().shortfall()?.at_worst == 70
    board.bo.send(declining(board, board.spain, seen))
    expect outlook(board) == ([:accepted, :declined("")], 70)
  })
}

test "a market is only out of date while its shipment is in another week" {
  play(() => {
    board = set_up()
    board.estimate([100, 0, 0, 0, 0, 0])
    (id, wednesday) = (board.ship_to_japan(march(17), 60), to_japan(march(17), 60))
    _ = board.ship_to_spain(april(17), 40)
    board.estimate([90, 0, 0, 0, 0, 0])
    seen = put_forward(board)
    (next_week, friday) = (to_japan(march(24), 60), to_japan(march(19), 60))
    _ = board.ann.send(changing(id, wednesday, next_week))
    expect outlook(board).0[0] is :out_of_date(_)
    _ = board.ann.send(changing(id, next_week, friday))
    expect outlook(board) == ([:waiting, :waiting], 0)
    board.ann.send(accepting(board, board.japan, seen))
    expect board.plan().shipments[0].booking == to_japan(march(19), 54)
  })
}

test "a proposal can still be read once a market that it asks has been deleted" {
  play(() => {
    board = short_season()
    board.estimate([400, 0, 0, 0, 500, 0])
    _ = put_forward(board)
    for shipment in board.plan().shipments.filter(it => it.market == "Spain") {
      board.bo.send(cancelling(shipment.id, shipment.booking))
    }

    spain = copy board.pat.send(Server.markets.list())[1]
    board.pat.send(Server.markets.delete(spain.id, Seen.of(spain.details)))
    ask = copy (current(board) else never).asks[0]
    expect ask.market == "A deleted market"
    expect ask.standing
      == :out_of_date("The shipment of 400 trays in week 2 (8 Mar) has been cancelled.")
  })
}
