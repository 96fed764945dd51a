// What can come off a week that has ended. These call the server directly, as anyone could.
import server/scenarios { wait }
import ./board { Board, march, set_up, to_japan }
import ./history
import ./main { play }
import ./shipments { cancelling, changing }

with scenarios

// Japan has all of week 1's 400 trays. After this long, the planner finds that there were 399.
pub fn one_tray_short(after: Duration) -> (Board, Text) {
  board = set_up()
  board.estimate([400, 0, 0, 0, 0, 0])
  id = board.ship_to_japan(march(17), 400)
  wait(after)
  board.estimate([399, 0, 0, 0, 0, 0])
  (board, id)
}

test "one missing tray lets one tray come off a shipment, and frees none" {
  play(() => {
    ((board, id), booking) = (one_tray_short(24h * 7), to_japan(march(17), 400))
    changes = board.ann.send(Server.history.list(none))
    expect board.ann.send(cancelling(id, booking)) fails e and e.kind is :invalid
    for wanted in [to_japan(march(17), 398), to_japan(march(31), 400), to_japan(march(31), 1)] {
      expect board.ann.send(changing(id, booking, wanted)) fails e and e.kind is :invalid
    }

    expect board.ann.send(Server.history.list(none)) == changes
    _ = board.ann.send(changing(id, booking, to_japan(march(17), 399)))
    plan = board.plan()
    expect plan.status(plan.shipments[0]) is :sailed and plan.supply.stock == [0, 0, 0, 0, 0, 0]
  })
}
