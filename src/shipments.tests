// These call the server directly, as anyone could.
import sim
import tasks
import server/scenarios { anonymous, kill, start }
import ./helpers/board {
  april, cancelling, changing, latest_change, march, set_up, to_japan, to_spain,
}
import ./main { play }
import ./markets
import ./plans

with scenarios

test "an early shipment can take all that a colleague's later sailing leaves, and no more" {
  play(() => {
    board = set_up()
    _ = board.ship_to_spain(april(22), 3200)
    expect latest_change(board.ann)
      == "bo planned Spain's 3,200 trays (loading in week 4, arriving 22 Apr)."
    expect board.ship_to_japan(march(15), 301) fails e
      and e.message == "That wasn't saved. This shipment can have only 300 trays in week 1 (1 Mar)."
    _ = board.ship_to_japan(march(15), 300)
    expect board.plan().supply.stock == [700, 2700, 3200, 0, 1500, 1500]
  })
}

// Each seed runs the tasks in other orders.
test "of two managers who go for the same trays at once, just one gets them" (_seed: sim.Seed) {
  play(() => {
    board = set_up()
    asks = [
      (board.ann, board.adding(board.japan, to_japan(march(22), 2000))),
      (board.bo, board.adding(board.spain, to_spain(april(22), 2000))),
    ]

    replies = simulate(only: [], () => tasks.map_index(2, i => asks[i].0.post_call(asks[i].1)))
    expect replies.count(reply => reply.status() == 200) == 1
    expect replies.count(reply => reply.contains("only 1,500 trays")) == 1
    expect board.plan().loading.sum() == 2000
  })
}

test "a shipment that's changed and cancelled at once gives its trays back once, or keeps them" (
  _seed: sim.Seed,
) {
  play(() => {
    (board, booking) = (set_up(), to_japan(march(22), 400))
    id = board.ship_to_japan(march(22), 400)
    replies = simulate(only: [], () => tasks.map_index(3, i => {
      if i == 0 {
        return board.ann.post_call(changing(id, booking, to_japan(march(29), 900)))
      }

      board.ann.post_call(cancelling(id, booking))
    }))

    (statuses, loading) = (replies.map(it => it.status()), board.plan().loading)
    if statuses[0] == 200 {
      expect statuses == [200, 400, 400] and loading == [0, 0, 900, 0, 0, 0]
      expect replies.count(it => it.contains("changed_elsewhere")) == 2
    } else {
      expect statuses.sorted() == [200, 404, 404] and loading == [0, 0, 0, 0, 0, 0]
    }
  })
}

test "a shipment is saved once, even if the server crashes or its disk fails" {
  play(() => {
    board = set_up()
    (ann, call) = (
      board.ann.with_header("idempotency-key", "k1"),
      board.adding(board.japan, to_japan(march(22), 400)),
    )
    _ = simulate(() => ann.post_call(call))
    _ = ann.send(call)
    kill()
    start([])
    expect board.plan().loading == [0, 400, 0, 0, 0, 0]
  })
}

test "an arrival has to count back into the season" {
  play(() => {
    board = set_up()
    for day in [march(14), april(26)] {
      expect board.ship_to_japan(day, 1) fails e and e.message.contains("outside the season")
    }

    _ = board.ship_to_japan(april(25), 1)
    expect board.plan().loading == [0, 0, 0, 0, 0, 1]
  })
}

test "nobody but Japan's manager can touch its shipments, and she can't once she's taken off it" {
  play(() => {
    (board, booking) = (set_up(), to_japan(march(22), 400))
    id = board.ship_to_japan(march(22), 400)
    expect anonymous().send(Server.plans.get(board.season)) fails e and e.kind is :signed_out
    expect anonymous().send(board.adding(board.japan, booking)) fails e and e.kind is :signed_out
    board.change_japan(japan => japan.manager_ids.clear())
    for other in [board.ann, board.bo, board.pat] {
      expect other.send(board.adding(board.japan, booking)) fails e and e.kind is :forbidden
      expect other.send(changing(id, booking, to_japan(march(22), 1))) fails e
        and e.kind is :forbidden
      expect other.send(cancelling(id, booking)) fails e
        and e.message == "Only Japan's managers can plan or change its shipments."
    }
  })
}

test "a screen that's out of date can't change or cancel a shipment" {
  play(() => {
    (board, first, second) = (set_up(), to_japan(march(22), 400), to_japan(march(29), 3500))
    id = board.ship_to_japan(march(22), 400)
    _ = board.ann.send(changing(id, first, second))
    expect board.ann.send(changing(id, first, to_japan(march(22), 1))) fails e
      and e.code == "changed_elsewhere"
    expect board.ann.send(cancelling(id, first)) fails e and e.code == "changed_elsewhere"
    expect board.plan().loading == [0, 0, 3500, 0, 0, 0]
    board.ann.send(cancelling(id, second))
    expect board.plan().free(2) == 3500
  })
}

test "a lower estimate trims nothing, and its manager can then cut or delay, but not add" {
  play(() => {
    (board, booking, cut) = (set_up(), to_japan(march(22), 3000), to_japan(march(22), 2900))
    id = board.ship_to_japan(march(22), 3000)
    board.estimate([1000, 1000, 500, 0, 1500, 0])
    expect board.plan().shipments[0].booking == booking
    expect board.ship_to_spain(april(1), 1) fails e and e.message.contains("no trays in week 1")
    expect board.ann.send(changing(id, booking, to_japan(march(22), 3001))) fails e
      and e.message.contains("only 3,000 trays")
    _ = board.ann.send(changing(id, booking, cut))
    _ = board.ann.send(changing(id, cut, to_japan(march(29), 2900)))
    expect board.plan().supply.stock == [1000, 2000, -400, -400, 1100, 1100]
  })
}

test "a shipment that's brought ahead of a short week can only take what that week doesn't need" {
  play(() => {
    (board, booking) = (set_up(), to_japan(april(5), 1500))
    _ = board.ship_to_spain(april(22), 2000)
    id = board.ship_to_japan(april(5), 1500)

    // Both load in week 4, by when there are now 2,200 trays. A day sooner is in week 3.
    board.estimate([1000, 700, 500, 0, 1500, 0])
    expect board.ann.send(changing(id, booking, to_japan(april(4), each(1500, 201)))) fails e
      and e.message.contains("only 200 trays in week 3")
    _ = board.ann.send(changing(id, booking, to_japan(april(4), 200)))
    expect board.plan().supply.stock == [1000, 1700, 2000, 0, 1500, 1500]
  })
}

test "a market that has shipments can't be deleted" {
  play(() => {
    board = set_up()
    _ = board.ship_to_japan(march(22), 400)
    seen = Seen.of(board.pat.send(Server.markets.list())[0].details)
    expect board.pat.send(Server.markets.delete(board.japan, seen)) fails e
      and e.message == "Japan has shipments, so it can't be deleted."
  })
}
