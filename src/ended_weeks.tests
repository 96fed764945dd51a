// What can come off a week that has ended. These call the server directly, as anyone could.
import sim
import tasks
import server/scenarios { wait }
import ../share/plan { Status }
import ./helpers/board {
  Board, Market, april, cancelling, changing, march, set_up, to_japan, to_spain,
}
import ./helpers/set_ups { one_shared_week, one_tray_short, two_short_weeks }
import ./history
import ./main { play }

with scenarios

// Whether a cut by hand is refused for taking trays that are at sea.
fn is_too_deep(board: Board, market: Market, trays: Int) -> Bool {
  board.resize(market, trays) catch e {
    return e.message.contains("which has ended and is missing")
  }

  false
}

fn statuses(board: Board) -> List<Status> {
  plan = board.plan()
  plan.shipments.map(it => plan.status(it))
}

test "once its week has ended in New Zealand, a shipment is fixed unless that week is short" {
  play(() => {
    (board, booking) = (set_up(), to_japan(march(15), 800))
    wait(145h)  // It's now 11 pm on Sunday there.
    id = board.ship_to_japan(march(15), 800)
    wait(1h)
    expect board.ship_to_japan(march(15), 1) fails e and e.message.contains("a week that has ended")
    expect board.ann.send(cancelling(id, booking)) fails e and e.message.contains("has sailed")
    cutting = changing(id, booking, to_japan(march(15), 700))
    expect board.ann.send(cutting) fails e and e.message.contains("has sailed")
    board.estimate([700, 2000, 500, 0, 1500, 0])
    _ = board.ann.send(cutting)
    expect board.plan().supply.stock[0] == 0
  })
}

test "one missing tray lets one tray come off a shipment, and frees none" {
  play(() => {
    board = one_tray_short(24h * 7)
    (id, booking) = (board.first_shipment(:japan).id, to_japan(march(17), 400))
    changes = board.ann.send(Server.history.list(none))
    reason = "trays off week 1 (1 Mar), which has ended and is missing 1 tray."
    expect board.ann.send(cancelling(id, booking)) fails e
      and e.message == "That wasn't cancelled. It would take 400 {reason}"
    for (day, trays, given_up) in [(17, 398, 2), (31, 400, 400), (31, 399, 400), (31, 1, 400)] {
      expect board.ann.send(changing(id, booking, to_japan(march(day), trays))) fails e
        and e.message == "That wasn't saved. It would take {given_up} {reason}"
    }

    expect board.ann.send(Server.history.list(none)) == changes
    _ = board.ann.send(changing(id, booking, to_japan(march(17), 399)))
    plan = board.plan()
    expect plan.status(plan.shipments[0]) is :sailed and plan.supply.stock == [0, 0, 0, 0, 0, 0]
  })
}

test "a whole shipment can be cancelled until its Sunday is over in New Zealand" {
  play(() => {
    board = one_tray_short(145h)  // It's now 11 pm on Sunday there.
    board.ann.send(cancelling(board.first_shipment(:japan).id, to_japan(march(17), 400)))
    expect board.plan().free(0) == 399
  })
}

test "each of two short weeks gives up its own missing trays, whoever goes first" {
  (first, second) =
    each(((Market.spain, 80), (Market.japan, 90)), ((Market.japan, 90), (Market.spain, 80)))
  play(() => {
    board = two_short_weeks()
    expect board.plan().supply.stock[..2] == [-10, -30]
    expect is_too_deep(board, first.0, first.1 - 1)
    board.resize(first.0, first.1)
    if first.0 is :spain {
      expect statuses(board) == [:short, :short] and is_too_deep(board, :spain, 79)
    }

    expect is_too_deep(board, second.0, second.1 - 1)
    board.resize(second.0, second.1)
    expect statuses(board) == [:sailed, :sailed] and board.plan().supply.stock == [0, 0, 0, 0, 0, 0]
  })
}

test "a shipment can be cancelled or delayed if its week is missing all of it" {
  is_delayed = each(false, true)
  play(() => {
    board = one_shared_week()
    (japan, spain) = (board.first_shipment(:japan), board.first_shipment(:spain))
    expect board.ann.send(cancelling(japan.id, japan.booking)) fails e
      and e.message.ends_with("is missing 100 trays.")
    if is_delayed {
      _ = board.bo.send(changing(spain.id, spain.booking, to_spain(april(17), 100)))
      expect board.plan().supply.stock == [0, 200, 100, 100, 100, 100]
    } else {
      board.bo.send(cancelling(spain.id, spain.booking))
      expect board.plan().supply.stock == [0, 200, 200, 200, 200, 200]
    }
  })
}

// Each seed runs the tasks in other orders.
test "two managers who cut at once can't both give up the same missing trays" (_seed: sim.Seed) {
  set_time_limit(2m)
  play(() => {
    board = one_shared_week()
    (japan, spain) = (board.first_shipment(:japan), board.first_shipment(:spain))
    cuts = [
      (board.ann, changing(japan.id, japan.booking, to_japan(march(17), 340))),
      (board.bo, changing(spain.id, spain.booking, to_spain(april(3), 40))),
    ]

    replies = simulate(only: [], () => tasks.map_index(2, i => cuts[i].0.post_call(cuts[i].1)))
    expect replies.count(reply => reply.status() == 200) == 1
    expect replies.count(reply => reply.contains("is missing 40 trays")) == 1
    other: Market = if replies[0].status() == 200 { :spain } else { :japan }
    trays = board.first_shipment(other).booking.trays
    expect is_too_deep(board, other, trays - 41)
    board.resize(other, trays - 40)
    expect statuses(board) == [:sailed, :sailed]
  })
}
