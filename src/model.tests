// Plays generated days of work against the server, and against a plain model that hands out each
// tray from a list. The model shares no arithmetic with the app.
import server/scenarios
import ../share/booking { Booking }
import ../share/calendar { days_after }
import ../share/plan { Packed, Plan }
import ./board { Board, march, set_up, to_japan }
import ./main { play }
import ./shipments { cancelling, changing }

type Week = Int where 0 <= it < 6
type Amount = Int where 1 <= it <= 9

data Order { week: Week, trays: Amount }

type Step = book(Order) | rebook(Order) | cancel | estimate(Order)

// A step that changes or cancels an order acts on the oldest.
data Model { packing: List<Packed>, orders: List<(Text, Order)> = [] }

// Returns how many of the trays that are ordered up to this week can't be found.
fn Model.unfilled(self, through: Int) -> Int {
  var coolstore = List<Int>(), missing = 0
  for week in 0..=through { coolstore.grow_by(@packing[week], week) }
  for (_, order) in @orders.filter(it => it.1.week <= through) {
    for _ in 0..order.trays {
      if coolstore.pop() is none { missing += 1 }
    }
  }

  missing
}

fn Model.is_no_worse_than(self, before: Model) -> Bool {
  [0, 1, 2, 3, 4, 5].all(week => @unfilled(week) <= before.unfilled(week))
}

fn Model.free(self, week: Week) -> Int {
  var trial = copy self, taken = 0
  loop {
    trial.orders.push(("", Order { week, trays: 1 }))
    if not trial.is_no_worse_than(self) { return taken }
    taken += 1
  }
}

fn Order.booking(self) -> Booking { to_japan(days_after(march(18), @week * 7), @trays) }

fn take_step(board: Board, edit model: Model, step: Step) {
  var next = copy model
  match step {
    :book(order) => {
      id = board.ann.send(board.adding(board.japan, order.booking())) catch e {
        expect e.message.contains("This shipment can have")
        ""
      }

      next.orders.push((id, order))
      expect id.is_empty() != next.is_no_worse_than(model)
    }
    :rebook(order) => {
      (id, was) = model.orders.first() else return
      next.orders[0].1 = order
      reply = board.ann.post_call(changing(id, was.booking(), order.booking()))
      expect (reply.status() == 200) == next.is_no_worse_than(model)
      expect reply.status() == 200 or reply.contains("This shipment can have")
    }
    :cancel => {
      (id, was) = model.orders.first() else return
      _ = next.orders.remove(0)
      board.ann.send(cancelling(id, was.booking()))
    }
    :estimate(order) => {
      next.packing[order.week] = order.trays - 1
      board.estimate(next.packing)
    }
  }

  if step is :estimate(_) or next.is_no_worse_than(model) { model = next }
}

fn compare(plan: Plan, model: Model) {
  for week in 0..6 { expect plan.free(week) == model.free(week) }
  expect plan.shortfall()?.week == [0, 1, 2, 3, 4, 5].find_where(week => model.unfilled(week) > 0)
  affected = model.orders.filter(it => model.unfilled(it.1.week) > 0).map(it => it.0)
  expect (plan.shortfall()?.affected else []).map(it => it.id).sorted() == affected.sorted()
  expect plan.shipments.map(it => (it.id, Int(it.week), Int(it.booking.trays))).sorted()
    == model.orders.map(((id, order)) => (id, Int(order.week), Int(order.trays))).sorted()
}

test "the server agrees with a plain model" (steps: List<Step>) with scenarios {
  set_time_limit(5m)
  play(() => {
    board = set_up()
    var model = Model { packing: [9, 9, 3, 0, 6, 0] }
    board.estimate(model.packing)

    // Most of the crop goes first, so that a lower estimate often leaves the season short.
    opening: List<Step> = [:book(Order { week: 1, trays: 9 }), :book(Order { week: 3, trays: 9 })]
    for step in opening + steps {
      take_step(board, edit model, step)
      compare(board.plan(), model)
    }
  })
}
