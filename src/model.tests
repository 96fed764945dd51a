// Plays generated weeks of work against the server, and against a plain model that hands out each
// tray from a list. The model shares no arithmetic with the app.
import calls { Edit }
import tasks
import server/scenarios { kill, move_clock, start }
import ../share/booking { Booking, ShipmentDetails }
import ../share/calendar { days_after }
import ../share/plan { Packed, Plan, Status, by_week }
import ./board { Board, march, set_up, to_japan }
import ./estimates
import ./main { play }
import ./plans
import ./seasons
import ./shipments { cancelling, changing }

const weeks = [0, 1, 2, 3, 4, 5]

type Week = Int where 0 <= it < 6
type Weekday = Int where 0 <= it < 7
type Amount = Int where 1 <= it <= 9
type Market = japan | spain

data Order { week: Week, weekday: Weekday = 3, trays: Amount }

// The u8 picks one of the market's sailings.
type Work = book(Order) | rebook(u8, Order) | resize(u8, Amount) | cancel(u8)
type Step = japan(Work) | spain(Work) | estimate(Week, Amount) | slow_japan | next_week | restart

data Sailing { id: Text, market: Market, order: Order, days: Int }

type Answer = saved | too_many | week_ended | sailed | at_sea

data Model {
  packing: List<Packed>,
  sailings: List<Sailing> = [],
  this_week: Int = 0,
  days_to_japan: Int = 14,
}

// Returns how many of the trays that are ordered up to this week can't be found.
fn Model.unfilled(self, through: Int) -> Int {
  var coolstore = List<Int>(), missing = 0
  for week in 0..=through { coolstore.grow_by(@packing[week], week) }
  for sailing in @sailings.filter(it => it.order.week <= through) {
    for _ in 0..sailing.order.trays {
      if coolstore.pop() is none { missing += 1 }
    }
  }

  missing
}

// Loads each week in turn with what the coolstore really has, and returns how many trays this
// week's ships went without.
fn Model.left_behind(self, week: Int) -> Int {
  var coolstore = List<Int>(), missing = 0
  for current in 0..=week {
    coolstore.grow_by(@packing[current], current)
    for _ in 0..@ordered_in(current) {
      if coolstore.pop() is none and current == week { missing += 1 }
    }
  }

  missing
}

fn Model.ordered_in(self, week: Int) -> Int {
  @sailings.filter(it => it.order.week == week).sum(it => it.order.trays)
}

fn Model.ordered_ahead_of(self, week: Int) -> Int {
  @sailings.filter(it => it.order.week < week).sum(it => it.order.trays)
}

fn Model.is_no_worse_than(self, before: Model) -> Bool {
  weeks.filter(week => @unfilled(week) > 0).all(week => {
    @unfilled(week) <= before.unfilled(week)
      and @ordered_ahead_of(week) <= before.ordered_ahead_of(week)
  })
}

fn Model.free(self, week: Week) -> Int {
  var trial = copy self, taken = 0
  loop {
    trial.sailings.push(Sailing {
      id: "",
      market: :japan,
      order: Order { week, trays: 1 },
      days: 1,
    })

    if not trial.is_no_worse_than(self) { return taken }
    taken += 1
  }
}

fn Model.status(self, sailing: Sailing) -> Status {
  if @unfilled(sailing.order.week) > 0 { return :short }
  match sailing.order.week - @this_week {
    0 => :loading
    1..=5 => :covered
    else => :sailed
  }
}

// What a manager sends. A new sailing has no `was`, and a cancelled one no `wanted`.
data Request { market: Market, was: Sailing?, wanted: Sailing? }

// Returns none if the market has no sailing to work on.
fn Model.request(self, market: Market, work: Work) -> Request? {
  days = if market is :japan { @days_to_japan } else { 31 }
  match work {
    :book(order) => Request { market, was: none, wanted: Sailing { id: "", market, order, days } }
    :rebook(pick, order) => {
      was = try @pick(market, pick)
      Request { market, was, wanted: Sailing { ..was, order, days } }
    }
    :resize(pick, trays) => {
      was = try @pick(market, pick)
      Request { market, was, wanted: Sailing { ..was, order: Order { ..was.order, trays } } }
    }
    :cancel(pick) => Request { market, was: try @pick(market, pick), wanted: none }
  }
}

fn Model.pick(self, market: Market, pick: Int) -> Sailing? {
  own = @sailings.filter(it => it.market == market)
  if own.is_empty() { none } else { copy own[pick % own.size] }
}

// `id` is the one that the server gave the sailing.
fn Model.answer(edit self, request: Request, id: Str) -> Answer {
  var next = copy self
  if request.was is some(was) {
    if @status(was) is :sailed { return :sailed }
    next.sailings.retain(it => it.id != was.id)
  }

  if request.wanted is some(wanted) {
    is_moved = request.was?.order.week != wanted.order.week
    if is_moved and wanted.order.week < @this_week { return :week_ended }
    next.sailings.push(Sailing { ..wanted, id })
  }

  for week in 0..@this_week {
    if @ordered_in(week) - next.ordered_in(week) > @left_behind(week) { return :at_sea }
  }

  if not next.is_no_worse_than(self) { return :too_many }
  self = next
  :saved
}

fn Sailing.booking(self) -> Booking {
  arrives = days_after(march(1), @order.week * 7 + @order.weekday + @days)
  Booking { arrives, sailing_days: @days, trays: @order.trays }
}

// Returns the server's answer, and the sailing's id.
fn send(board: Board, request: Request) -> (Answer, Text) {
  manager = if request.market is :japan { board.ann } else { board.bo }
  market_id = if request.market is :japan { board.japan } else { board.spain }
  reply = match (request.was, request.wanted) {
    (none, some(wanted)) => manager.post_call(board.adding(market_id, wanted.booking()))
    (some(was), some(wanted)) =>
      manager.post_call(changing(was.id, was.booking(), wanted.booking()))
    (some(was), none) => manager.post_call(cancelling(was.id, was.booking()))
    (none, none) => never
  }

  if reply.status() == 200 { return (:saved, request.was?.id else reply.text_at("")) }
  if reply.contains("has sailed") { return (:sailed, "") }
  if reply.contains("a week that has ended") { return (:week_ended, "") }
  if reply.contains("has ended and is missing") { return (:at_sea, "") }
  expect reply.contains("This shipment can have")
  (:too_many, "")
}

fn work_alone(board: Board, edit model: Model, market: Market, work: Work) {
  request = model.request(market, work) else return
  (answer, id) = send(board, request)
  expected = model.answer(request, id)
  expect answer == expected
}

fn take_step(board: Board, edit model: Model, step: Step) {
  match step {
    :japan(work) => work_alone(board, edit model, :japan, work)
    :spain(work) => work_alone(board, edit model, :spain, work)
    :estimate(week, trays) => {
      model.packing[week] = trays - 1
      preview = board.plan().repacked(model.packing)
      board.estimate(model.packing)
      expect board.plan().supply == preview.supply
    }
    :slow_japan => {
      model.days_to_japan = min(90, model.days_to_japan + 5)
      board.change_japan(japan => { japan.sailing_days = model.days_to_japan })
    }
    // After a fifth week, everyone would have to sign in again.
    :next_week => if model.this_week < 4 {
      model.this_week += 1
      move_clock(24h * 7)
    }
    :restart => {
      kill()
      start([])
    }
  }
}

fn compare(board: Board, model: Model) {
  plan = board.ann.send(Server.plans.get(board.gold))
  for week in 0..6 { expect plan.free(week) == model.free(week) }

  (short, unfilled) = (plan.shortfall(), weeks.map(week => model.unfilled(week)))
  expect short?.week == unfilled.find_where(it => it > 0)
  expect short?.missing == unfilled.first_where(it => it > 0)
  expect (short?.at_worst else 0) == unfilled.max()
  affected = model.sailings.filter(it => unfilled[it.order.week] > 0).map(it => it.id)
  expect (short?.affected else []).map(it => it.id).sorted() == affected.sorted()

  expect plan.shipments.map(it => it.id).sorted() == model.sailings.map(it => it.id).sorted()
  for shown in plan.shipments {
    sailing = model.sailings.first_where(it => it.id == shown.id) else never
    expect shown.week == sailing.order.week and shown.booking == sailing.booking()
    expect plan.status(shown) == model.status(sailing)
    expect shown.is_mine == (sailing.market is :japan)
    is_retimed = sailing.market is :japan and model.status(sailing) is not :sailed
    expect shown.days_now == if is_retimed { model.days_to_japan } else { sailing.days }
  }
}

// Most of the crop goes first, so that a lower estimate often leaves the season short.
const opening: List<Step> = [
  :japan(:book(Order { week: 1, trays: 9 })),
  :spain(:book(Order { week: 0, trays: 4 })),
  :spain(:book(Order { week: 3, trays: 5 })),
]

fn play_steps(board: Board, steps: [Step]) -> Model {
  var model = Model { packing: [9, 9, 3, 0, 6, 0] }
  board.estimate(model.packing)

  // Another season has the same weeks, and neither its fruit nor its shipment may show in this one.
  green = board.pat.send(Server.seasons.add("Green", march(1), 2))
  _ = board.pat.send(Server.estimates.revise(green, Edit.of(by_week([0, 0]), by_week([50, 0])), ""))
  details = ShipmentDetails { booking: to_japan(march(22), 7) }
  _ = board.ann.send(Server.shipments.add(green, board.japan, details))

  for step in opening + steps {
    take_step(board, edit model, step)
    compare(board, model)
  }

  model
}

test "the server agrees with a plain model" (steps: List<Step>) with scenarios {
  set_time_limit(5m)
  play(() => { _ = play_steps(set_up(), steps) })
}

test "the server agrees with the model as a past week falls short and is put right" with scenarios {
  play(() => {
    model = play_steps(set_up(), [
      :next_week,
      :next_week,
      :japan(:cancel(0)),  // It has sailed.
      :estimate(0, 1),     // Now neither of the past weeks had all its fruit.
      :slow_japan,
      :spain(:rebook(0, Order { week: 1, trays: 4 })),  // That week has ended too.
      :japan(:resize(0, 8)),  // Its week is short, but the trays are missing from Spain's.
      :estimate(1, 9),  // Now one is missing from Japan's too.
      :japan(:rebook(0, Order { week: 1, weekday: 6, trays: 8 })),
      :japan(:resize(0, 9)),  // It can't have that tray back.
      :spain(:rebook(0, Order { week: 2, weekday: 0, trays: 4 })),
      :japan(:resize(0, 7)),  // Spain gave way, so this has sailed after all.
    ])

    expect model.sailings.map(it => (it.market, Int(it.order.week), Int(it.order.trays)))
      == [(:spain, 3, 5), (:japan, 1, 8), (:spain, 2, 4)]
  })
}

test "the server agrees with the model wherever one of a short week's two shipments moves"
    with scenarios {
  order = Order { week: each(0..6), trays: each(3, 4, 5) }
  play(() => {
    _ = play_steps(set_up(), [
      :spain(:rebook(1, Order { week: 1, trays: 5 })),
      :estimate(1, 8),
      :spain(:rebook(1, order)),
    ])
  })
}

// The first week loads Spain's 4 trays, and the second Japan's 9.
test "the server agrees with the model however short two past weeks are" (
  packed: (Amount, Amount),
  works: List<(Market, Work)>,
) with scenarios {
  set_time_limit(5m)
  falls: List<Step> = [:next_week, :next_week, :estimate(0, packed.0), :estimate(1, packed.1)]
  steps = works.map(((market, work)) => {
    if market is :japan { Step.japan(work) } else { Step.spain(work) }
  })

  play(() => { _ = play_steps(set_up(), falls + steps) })
}

test "two managers and the planner who act at once get what they would in some order" (
  japan: Work,
  spain: Work,
  week: Week,
  trays: Amount,
) with scenarios {
  set_time_limit(5m)
  play(() => {
    board = set_up()
    before = play_steps(board, [])
    requests = [before.request(:japan, japan) else never, before.request(:spain, spain) else never]
    var packing = copy before.packing
    packing[week] = trays - 1
    revising =
      Server.estimates.revise(board.gold, Edit.of(by_week(before.packing), by_week(packing)), "")
    replies = simulate(only: [], () => tasks.map_index(3, i => {
      if requests.get(i) is some(request) { return send(board, request) }
      _ = board.pat.send(revising)
      (Answer.saved, Text(""))
    }))

    orders = [[0, 1, 2], [0, 2, 1], [1, 0, 2], [1, 2, 0], [2, 0, 1], [2, 1, 0]]
    explanations = orders.filter_map(order => {
      var model = copy before
      for i in order {
        if i == 2 {
          model.packing = packing
        } else if model.answer(requests[i], replies[i].1) != replies[i].0 {
          return none
        }
      }

      some(model)
    })

    expect not explanations.is_empty()
    compare(board, explanations[0])
  })
}
