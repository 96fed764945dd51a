// Plays generated weeks of work against the server, and against a plain model that hands out each
// tray from a list. The model shares no arithmetic with the app.
import calls { Edit, Seen }
import tasks
import time { Date }
import server/scenarios { kill, move_clock, start }
import ../share/booking { Booking, ShipmentDetails }
import ../share/calendar { days_after }
import ../share/plan { Packed, Status, by_week }
import ../share/sharing
import ./estimates
import ./helpers/board { Board, Market, march, set_up }
import ./history
import ./main { play }
import ./plans
import ./proposals
import ./shipments

const weeks = [0, 1, 2, 3, 4, 5]

type Week = Int where 0 <= it < 6
type Weekday = Int where 0 <= it < 7
type Amount = Int where 1 <= it <= 9

data Order { week: Week, weekday: Weekday = 3, trays: Amount }

// The u8 picks one of the market's sailings.
type Work = book(Order) | rebook(u8, Order) | resize(u8, Amount) | cancel(u8) | renote(u8)

type Step =
  | japan(Work)
  | spain(Work)
  | estimate(Week, Amount)
  | slow_japan
  | hasten_japan
  | next_week
  | restart
  | share(Sharing)

// `propose` has the market to spare.
type Sharing = propose(Market?) | accept(Market) | decline(Market) | withdraw

data Sailing { id: Text, market: Market, order: Order, days: Int, note: Text = "" }

type Answer = saved | too_many | week_ended | sailed | at_sea

type Stance = waiting | accepted | declined | out_of_date

// `asked` has each sailing as it was, and what's to come off it. sharing.tests checks those
// amounts.
data Proposed { id: Text, asked: List<(Sailing, Int)>, answers: Map<Market, Stance> = Map() }

data Model {
  packing: List<Packed>,
  sailings: List<Sailing> = [],
  this_week: Int = 0,
  days_to_japan: Int = 14,
  days_as_weeks_ended: List<Int> = [],  // Japan's, for each week that has ended.
  proposed: Proposed? = none,
  lines: List<(Market, Text)> = [],  // The note on each line of the history that has one.
  requests: Int = 0,
}

// Returns how many of the trays that are ordered up to this week can't be found.
fn Model.unfilled(self, through: Int) -> Int {
  var coolstore = List<Int>(), missing = 0
  for week in 0..=through { coolstore.grow_by(@packing[week], week) }
  for sailing in @sailings.filter(it => it.order.week <= through) {
    for _ in 0..sailing.order.trays {
      if coolstore.pop() is none { missing += 1 }
    }
  }

  missing
}

// Loads each week in turn with what the coolstore really has, and returns how many trays this
// week's ships went without.
fn Model.left_behind(self, week: Int) -> Int {
  var coolstore = List<Int>(), missing = 0
  for current in 0..=week {
    coolstore.grow_by(@packing[current], current)
    for _ in 0..@ordered_in(current) {
      if coolstore.pop() is none and current == week { missing += 1 }
    }
  }

  missing
}

fn Model.ordered_in(self, week: Int) -> Int {
  @sailings.filter(it => it.order.week == week).sum(it => it.order.trays)
}

fn Model.ordered_ahead_of(self, week: Int) -> Int {
  @sailings.filter(it => it.order.week < week).sum(it => it.order.trays)
}

fn Model.is_no_worse_than(self, before: Model) -> Bool {
  weeks.filter(week => @unfilled(week) > 0).all(week => {
    @unfilled(week) <= before.unfilled(week)
      and @ordered_ahead_of(week) <= before.ordered_ahead_of(week)
  })
}

fn Model.free(self, week: Week) -> Int {
  var trial = copy self, taken = 0
  loop {
    trial.sailings.push(Sailing {
      id: "",
      market: :japan,
      order: Order { week, trays: 1 },
      days: 1,
    })

    if not trial.is_no_worse_than(self) { return taken }
    taken += 1
  }
}

fn Model.status(self, sailing: Sailing) -> Status {
  if @unfilled(sailing.order.week) > 0 { return :short }
  match sailing.order.week - @this_week {
    0 => :loading
    1..=5 => :covered
    else => :sailed
  }
}

fn Model.days_to(self, market: Market) -> Int {
  if market is :japan { @days_to_japan } else { 31 }
}

fn Model.due(self, sailing: Sailing) -> Date {
  Order { week, weekday, .. } = sailing.order
  as_it_left = if sailing.market is :japan { @days_as_weeks_ended.get(week) } else { none }
  days_after(march(1), week * 7 + weekday + (as_it_left else @days_to(sailing.market)))
}

// What a manager sends. A new sailing has no `was`, and a cancelled one no `wanted`.
data Request { market: Market, was: Sailing?, wanted: Sailing? }

// Returns none if the market has no sailing to work on.
fn Model.request(self, market: Market, work: Work) -> Request? {
  days = @days_to(market)
  note = "Order {@requests}"
  match work {
    :book(order) => Request {
      market,
      was: none,
      wanted: Sailing { id: "", market, order, days, note },
    }
    :rebook(pick, order) => {
      was = try @pick(market, pick)
      Request { market, was, wanted: Sailing { ..was, order, days, note } }
    }
    :resize(pick, trays) => {
      was = try @pick(market, pick)
      Request { market, was, wanted: Sailing { ..was, order: Order { ..was.order, trays } } }
    }
    :cancel(pick) => Request { market, was: try @pick(market, pick), wanted: none }
    :renote(pick) => {
      was = try @pick(market, pick)
      Request { market, was, wanted: Sailing { ..was, note } }
    }
  }
}

fn Model.pick(self, market: Market, pick: Int) -> Sailing? {
  own = @sailings.filter(it => it.market == market)
  if own.is_empty() { none } else { copy own[pick % own.size] }
}

// `id` is the one that the server gave the sailing.
fn Model.answer(edit self, request: Request, id: Str) -> Answer {
  var next = copy self
  if request.was is some(was) {
    if @status(was) is :sailed { return :sailed }
    next.sailings.retain(it => it.id != was.id)
  }

  if request.wanted is some(wanted) {
    is_moved = request.was?.order.week != wanted.order.week
    if is_moved and wanted.order.week < @this_week { return :week_ended }
    next.sailings.push(Sailing { ..wanted, id })
  }

  for week in 0..@this_week {
    if @ordered_in(week) - next.ordered_in(week) > @left_behind(week) { return :at_sea }
  }

  if not next.is_no_worse_than(self) { return :too_many }
  self = next
  if request.wanted?.booking() != request.was?.booking() {
    @lines.push((request.market, request.wanted?.note else request.was?.note else never))
  }

  if @worst() == 0 { @proposed = none }
  :saved
}

fn Model.worst(self) -> Int { weeks.map(week => @unfilled(week)).max() else never }

fn Model.asked_of(self, market: Market) -> List<(Sailing, Int)> {
  (@proposed?.asked else []).filter(it => it.0.market == market)
}

fn Model.after_cuts(self, asked: [(Sailing, Int)]) -> Model {
  var next = copy self
  for (was, off) in asked {
    at = next.sailings.find_where(it => it.id == was.id) else never
    next.lines.push((was.market, next.sailings[at].note))
    if off == was.order.trays {
      _ = next.sailings.remove(at)
    } else {
      next.sailings[at].order.trays -= off
    }
  }

  next
}

// Returns none if the market isn't asked.
fn Model.stance(self, market: Market) -> Stance? {
  asked = @asked_of(market)
  if asked.is_empty() { return none }
  if (try @proposed).answers.get(market) is some(given) { return given }
  for (was, _) in asked {
    order = @sailings.first_where(it => it.id == was.id)?.order else return :out_of_date
    if order.week != was.order.week or order.trays != was.order.trays { return :out_of_date }
  }

  next = @after_cuts(asked)
  for week in 0..@this_week {
    if @ordered_in(week) - next.ordered_in(week) > @left_behind(week) { return :out_of_date }
  }

  if @worst() - next.worst() < asked.sum(it => it.1) { :out_of_date } else { :waiting }
}

fn Sailing.booking(self) -> Booking {
  arrives = days_after(march(1), @order.week * 7 + @order.weekday + @days)
  Booking { arrives, sailing_days: @days, trays: @order.trays }
}

fn Sailing.details(self) -> ShipmentDetails { ShipmentDetails { booking: @booking(), note: @note } }

// Returns the server's answer, and the sailing's id.
fn send(board: Board, request: Request) -> (Answer, Text) {
  (manager, market_id) = (board.manager(request.market), board.market_id(request.market))
  reply = match (request.was, request.wanted) {
    (none, some(wanted)) =>
      manager.post_call(board.adding(market_id, wanted.booking(), note: wanted.note))
    (some(was), some(wanted)) =>
      manager.post_call(Server.shipments.update(was.id, Edit.of(was.details(), wanted.details())))
    (some(was), none) => manager.post_call(Server.shipments.cancel(was.id, Seen.of(was.details())))
    (none, none) => never
  }

  if reply.status() == 200 { return (:saved, request.was?.id else reply.text_at("")) }
  if reply.contains("has sailed") { return (:sailed, "") }
  if reply.contains("a week that has ended") { return (:week_ended, "") }
  if reply.contains("has ended and is missing") { return (:at_sea, "") }
  expect reply.contains("This shipment can have")
  (:too_many, "")
}

fn work_alone(board: Board, edit model: Model, market: Market, work: Work) {
  request = model.request(market, work) else return
  model.requests += 1
  (answer, id) = send(board, request)
  expected = model.answer(request, id)
  expect answer == expected
}

fn share(board: Board, edit model: Model, step: Sharing) {
  seen = Seen.of(Text(model.proposed?.id else ""))
  match step {
    :propose(spare) => {
      spared = Market.all.filter(it => it == spare).map(it => board.market_id(it))
      :shared(found) = sharing.share_out(board.plan(), spared) else return
      if model.worst() == 0 { return }
      asked = found.map(cut => {
        (model.sailings.first_where(it => it.id == cut.shipment_id) else never, Int(cut.off))
      })

      model.proposed = Proposed { id: board.propose(spared).value, asked }
    }
    :accept(market) => {
      (manager, market_id) = (board.manager(market), board.market_id(market))
      is_saved = manager.post_call(board.accepting(market_id, seen)).status() == 200
      expect is_saved == (model.stance(market) is some(:waiting))
      if not is_saved { return }
      model = model.after_cuts(model.asked_of(market))
      if edit model.proposed is some(proposed) { proposed.answers[market] = :accepted }
      if model.worst() == 0 { model.proposed = none }
    }
    :decline(market) => {
      (manager, market_id) = (board.manager(market), board.market_id(market))
      is_saved = manager.post_call(board.declining(market_id, seen)).status() == 200
      expect is_saved == (model.stance(market) is some(:waiting | :out_of_date))
      if is_saved and edit model.proposed is some(proposed) { proposed.answers[market] = :declined }
    }
    :withdraw => {
      reply = board.pat.post_call(Server.proposals.withdraw(board.season, seen))
      expect (reply.status() == 200) == (model.proposed is not none)
      model.proposed = none
    }
  }
}

fn compare_proposals(board: Board, model: Model) {
  shown = board.proposal()
  expect shown?.id == model.proposed?.id
  proposal = shown else return
  stances = proposal.asks.map(it => match it.standing {
    :waiting => Stance.waiting
    :accepted => :accepted
    :declined(_) => :declined
    :out_of_date(_) => :out_of_date
  })

  expect stances == Market.all.filter_map(it => model.stance(it))
  waiting = Market.all.filter(it => model.stance(it) is some(:waiting))
  expect proposal.left_short == model.after_cuts(waiting.flat_map(it => model.asked_of(it))).worst()
}

fn take_step(board: Board, edit model: Model, step: Step) {
  match step {
    :japan(work) => work_alone(board, edit model, :japan, work)
    :spain(work) => work_alone(board, edit model, :spain, work)
    :estimate(week, trays) => {
      before = copy model
      model.packing[week] = trays - 1
      if weeks.any(it => model.unfilled(it) != before.unfilled(it)) { model.proposed = none }
      preview = board.plan().repacked(model.packing)
      board.estimate(model.packing)
      expect board.plan().supply == preview.supply
    }
    :slow_japan | :hasten_japan => {
      change = if step is :slow_japan { 5 } else { -5 }
      model.days_to_japan = (model.days_to_japan + change).clamp(1, 90)
      board.retime(:japan, model.days_to_japan)
    }
    // After a fifth week, everyone would have to sign in again.
    :next_week => if model.this_week < 4 {
      model.this_week += 1
      model.days_as_weeks_ended.push(model.days_to_japan)
      move_clock(24h * 7)
    }
    :restart => {
      kill()
      start([])
    }
    :share(sharing_step) => share(board, edit model, sharing_step)
  }
}

fn compare(board: Board, model: Model) {
  plan = board.ann.send(Server.plans.get(board.season))
  for week in 0..6 { expect plan.free(week) == model.free(week) }

  (short, unfilled) = (plan.shortfall(), weeks.map(week => model.unfilled(week)))
  expect short?.week == unfilled.find_where(it => it > 0)
  expect short?.missing == unfilled.first_where(it => it > 0)
  expect (short?.at_worst else 0) == unfilled.max()
  affected = model.sailings.filter(it => unfilled[it.order.week] > 0).map(it => it.id)
  expect plan.affected().map(it => it.id).sorted() == affected.sorted()

  expect plan.shipments.map(it => it.id).sorted() == model.sailings.map(it => it.id).sorted()
  for shown in plan.shipments {
    sailing = model.sailings.first_where(it => it.id == shown.id) else never
    expect shown.week == sailing.order.week and shown.booking == sailing.booking()
    expect plan.status(shown) == model.status(sailing)
    expect shown.is_mine == (sailing.market is :japan)
    due = model.due(sailing)
    expect shown.due() == due
    expect shown.new_arrival() == if due == shown.booking.arrives { none } else { some(due) }
    expect shown.market_days == model.days_to(sailing.market)
  }

  compare_proposals(board, model)
}

// Each manager is sent the notes of their own market's lines, and no others.
fn compare_notes(board: Board, model: Model) {
  for market in Market.all {
    var sent = List<Text>(), before: Text? = none
    loop {
      page = board.manager(market).send(Server.history.list(before))
      sent.extend(page.items.map(it => Text(it.note)).filter(it => not it.is_empty()))
      before = page.next else break
    }

    expect sent.reversed() == model.lines.filter(it => it.0 == market).map(it => it.1)
  }
}

// Most of the crop goes first, so that a lower estimate often leaves the season short.
const opening: List<Step> = [
  :japan(:book(Order { week: 1, trays: 9 })),
  :spain(:book(Order { week: 0, trays: 4 })),
  :spain(:book(Order { week: 3, trays: 5 })),
]

fn play_steps(board: Board, steps: [Step]) -> Model {
  var model = Model { packing: [9, 9, 3, 0, 6, 0] }
  board.estimate(model.packing)

  // Another season has the same weeks, and neither its fruit nor its shipment may show in this one.
  green = board.in_new_season("Green", 2)
  green.estimate([50, 0])
  _ = green.ship_to_japan(march(22), 7)

  for step in opening + steps {
    take_step(board, edit model, step)
    compare(board, model)
  }

  compare_notes(board, model)
  model
}

test "the server agrees with a plain model" (steps: List<Step>) with scenarios {
  set_time_limit(5m)
  play(() => { _ = play_steps(set_up(), steps) })
}

test "the server agrees with the model as a past week falls short and is put right" with scenarios {
  play(() => {
    model = play_steps(set_up(), [
      :next_week,
      :next_week,
      :japan(:cancel(0)),  // It has sailed.
      :estimate(0, 1),     // Now neither of the past weeks had all its fruit.
      :slow_japan,
      :spain(:rebook(0, Order { week: 1, trays: 4 })),  // That week has ended too.
      :japan(:resize(0, 8)),  // Its week is short, but the trays are missing from Spain's.
      :estimate(1, 9),  // Now one is missing from Japan's too.
      :japan(:rebook(0, Order { week: 1, weekday: 6, trays: 8 })),
      :japan(:resize(0, 9)),  // It can't have that tray back.
      :spain(:rebook(0, Order { week: 2, weekday: 0, trays: 4 })),
      :japan(:resize(0, 7)),  // Spain gave way, so this has sailed after all.
    ])

    expect model.sailings.map(it => (it.market, Int(it.order.week), Int(it.order.trays)))
      == [(:spain, 3, 5), (:japan, 1, 8), (:spain, 2, 4)]
  })
}

test "the server agrees with the model wherever one of a short week's two shipments moves"
    with scenarios {
  order = Order { week: each(0..6), trays: each(3, 4, 5) }
  play(() => {
    _ = play_steps(set_up(), [
      :spain(:rebook(1, Order { week: 1, trays: 5 })),
      :estimate(1, 8),
      :spain(:rebook(1, order)),
    ])
  })
}

// The first week loads Spain's 4 trays, and the second Japan's 9.
test "the server agrees with the model however short two past weeks are" (
  packed: (Amount, Amount),
  works: List<(Market, Work)>,
) with scenarios {
  set_time_limit(5m)
  falls: List<Step> = [:next_week, :next_week, :estimate(0, packed.0), :estimate(1, packed.1)]
  steps = works.map(((market, work)) => {
    if market is :japan { Step.japan(work) } else { Step.spain(work) }
  })

  play(() => { _ = play_steps(set_up(), falls + steps) })
}

type Voyage = slower | faster | next_week | estimate(Amount)

test "the server agrees with the model on arrivals, whenever times and estimates change" (
  events: List<Voyage>,
) with scenarios {
  set_time_limit(5m)
  steps = events.map(event => match event {
    :slower => Step.slow_japan
    :faster => :hasten_japan
    :next_week => :next_week
    :estimate(trays) => :estimate(1, trays)
  })

  play(() => { _ = play_steps(set_up(), [Step.next_week] + steps) })
}

// The first four weeks load 18 trays, and now pack at most 16.
fn falling_short(packed: (Amount, Amount), weeks_ended: Int, spare: Market?) -> List<Step> {
  List.filled(weeks_ended, Step.next_week)
    + [:estimate(0, packed.0), :estimate(1, packed.1), :estimate(2, 1), :share(:propose(spare))]
}

type WeeksEnded = Int where 0 <= it <= 4

test "the server agrees with the model whatever follows a proposal" (
  packed: (Amount, Amount),
  weeks_ended: WeeksEnded,
  steps: List<Step>,
) with scenarios {
  set_time_limit(5m)
  answering: List<Step> = [:share(:accept(:spain)), :share(:accept(:japan))]
  play(() => {
    _ = play_steps(set_up(), falling_short(packed, weeks_ended, none) + steps + answering)
  })
}

// Weeks 2 to 4 are short, and the others aren't.
test "the server agrees with the model on which estimates a half-answered proposal outlives"
    with scenarios {
  set_time_limit(5m)
  (week, trays) = (each(0..6), each(1, 4, 5, 6, 7, 9))
  play(() => {
    _ = play_steps(set_up(), [
      :estimate(0, 6),
      :estimate(1, 5),
      :estimate(4, 9),
      :share(:propose(none)),
      :share(:accept(:japan)),
      :estimate(week, trays),
      :share(:accept(:spain)),
    ])
  })
}

test "if every market accepts, in either order, the season gives up just its worst shortage" (
  packed: (Amount, Amount),
  weeks_ended: WeeksEnded,
  is_spain_first: Bool,
) with scenarios {
  set_time_limit(5m)
  play(() => {
    board = set_up()
    before = play_steps(board, falling_short(packed, weeks_ended, none))
    var model = copy before
    for market in if is_spain_first { [Market.spain, :japan] } else { [Market.japan, :spain] } {
      take_step(board, edit model, :share(:accept(market)))
      compare(board, model)
    }

    expect model.worst() == 0 and board.proposal() is none
    expect before.ordered_ahead_of(6) - model.ordered_ahead_of(6) == before.worst()
  })
}

test "two managers and the planner who act at once get what they would in some order" (
  japan: Work,
  spain: Work,
  week: Week,
  trays: Amount,
) with scenarios {
  set_time_limit(5m)
  play(() => {
    board = set_up()
    before = play_steps(board, [])
    requests = [before.request(:japan, japan) else never, before.request(:spain, spain) else never]
    var packing = copy before.packing
    packing[week] = trays - 1
    revising =
      Server.estimates.revise(board.season, Edit.of(by_week(before.packing), by_week(packing)), "")
    replies = simulate(only: [], () => tasks.map_index(3, i => {
      if requests.get(i) is some(request) { return send(board, request) }
      _ = board.pat.send(revising)
      (Answer.saved, Text(""))
    }))

    orders = [[0, 1, 2], [0, 2, 1], [1, 0, 2], [1, 2, 0], [2, 0, 1], [2, 1, 0]]
    explanations = orders.filter_map(order => {
      var model = copy before
      for i in order {
        if i == 2 {
          model.packing = packing
        } else if model.answer(requests[i], replies[i].1) != replies[i].0 {
          return none
        }
      }

      some(model)
    })

    expect not explanations.is_empty()
    compare(board, explanations[0])
    compare_notes(board, explanations[0])
  })
}
