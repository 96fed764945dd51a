// These tests break each rule in `State.rules` on purpose. The mutations never do, so nothing else
// would notice if a rule were weakened or removed.
import calls { Edit }
import time
import server/backend { fake_user }
import ../share/booking { ShipmentDetails, Trays }
import ../share/calendar { days_after }
import ./helpers/board { march }
import ./history
import ./plans
import ./shipments

// Returns the name of the rule that this edit breaks, if any.
fn broken_rule(user_id: Str, role: Role, make_edit: fn(edit State)) -> Text? {
  broken_from(sample_state(), user_id, role, make_edit)
}

fn broken_from(before: State, user_id: Str, role: Role, make_edit: fn(edit State)) -> Text? {
  var after = copy before, tx = saved_state.fake_tx(user_id, march(10).start_of_day(), role.rank())
  after.history.put("2", entry_by(user_id))
  make_edit(edit after)
  saved_state.run_rules(before, after, edit tx)
  tx.broken_rule.map(rule => "{rule.text()}")
}

// Ann manages Japan and Bo manages Spain. Ann has 30 trays that sailed in the first week, and 150
// to load in the third. So the stock is [70, 170, 20, 70], and it's now the second week.
fn sample_state() -> State {
  var sample = State {}
  sample.seasons.put("gold", gold([100, 100, 0, 50]))
  sample.markets.put("japan", Market { name: "Japan", sailing_days: 14, manager_ids: ["ann"] })
  sample.markets.put("spain", Market { name: "Spain", sailing_days: 14, manager_ids: ["bo"] })
  force(edit sample, "sailed", "japan", week: 0, trays: 30)
  force(edit sample, "later", "japan", week: 2, trays: 150)
  sample.history.put("1", entry_by("pat"))
  sample
}

// Saves a shipment without any of a mutation's checks.
fn force(edit db: State, id: Str, market_id: Str, week: Size, trays: Trays) {
  db.remove_shipment(id)
  booking = Booking { arrives: days_after(march(15), week * 7), sailing_days: 14, trays }
  db.add_shipment(id, Shipment { season_id: "gold", market_id, week, booking })
}

fn recount(edit db: State, id: Str, sailing_days: SailingDays) {
  _ = db.shipments.update(id, it => { it.booking.sailing_days = sailing_days })
}

fn gold(packing: Packing) -> Season { Season { name: "Gold", starts: march(1), packing } }

fn entry_by(author_id: Str) -> Entry {
  Entry { at: Moment.epoch(), author_id, subject: "Gold", text: "did something." }
}

fn noted_by(author_id: Str, note: Note) -> Entry {
  Entry { ..entry_by(author_id), note: Private("japan", note) }
}

test "only a planner can set someone else's name" {
  expect broken_rule("ann", :manager, db => db.names.put("ann", "Ann")) is none
  expect broken_rule("pat", :planner, db => db.names.put("ann", "Ann")) is none
  expect broken_rule("bo", :manager, db => db.names.put("ann", "Ann"))
    == "only a planner can set someone else's name"
}

test "only a planner can change a season" {
  lower = gold([100, 10, 0, 50])
  expect broken_rule("pat", :planner, db => db.seasons.put("gold", lower)) is none
  expect broken_rule("ann", :manager, db => db.seasons.put("gold", lower))
    == "only a planner can change a season"
}

test "only a planner can change a market" {
  taken_over = Market { name: "Japan", sailing_days: 14, manager_ids: ["bo"] }
  expect broken_rule("pat", :planner, db => db.markets.put("japan", taken_over)) is none
  expect broken_rule("bo", :manager, db => db.markets.put("japan", taken_over))
    == "only a planner can change a market"
}

test "every change is in the history, under its author's name" {
  expect broken_rule("pat", :planner, db => db.history.put("2", entry_by("ann")))
    == "nobody signs the history for someone else"
  unrecorded = broken_rule("pat", :planner, db => {
    db.seasons.put("gold", gold([100, 10, 0, 50]))
    db.history.remove("2")
  })

  expect unrecorded == "every change is in the history"
}

test "a change to a market or a shipment has to be in the history too" {
  is_to_market = each(true, false)
  unrecorded = broken_rule("ann", :planner, db => {
    if is_to_market { db.markets.remove("spain") } else { db.remove_shipment("later") }
    db.history.remove("2")
  })

  expect unrecorded == "every change is in the history"
}

test "the history is never changed" {
  expect broken_rule("pat", :admin, db => db.history.remove("1")) == "the history is never changed"
  reworded = Entry { ..entry_by("pat"), text: "did nothing." }
  expect broken_rule("pat", :admin, db => db.history.put("1", reworded))
    == "the history is never changed"
}

test "nor is a line's note" {
  var before = sample_state()
  before.history.put("1", noted_by("ann", "Aeon"))
  later = each(noted_by("ann", "Seiyu"), entry_by("ann"))
  expect broken_from(before, "ann", :manager, db => db.history.put("1", later))
    == "the history is never changed"
}

test "a line from before notes were kept doesn't gain one, though its shipment's next line has it" {
  var db = sample_state(), tx = saved_state.fake_tx("ann", march(10).start_of_day())
  db.notes.put("later", Private("japan", Note("Aeon")))
  db.history.clear()
  db.history.put("0", Entry { ..entry_by("ann"), text: "planned Japan's 150 trays." })
  planned = history.list(fake_user("ann"), db, none).items

  was = ShipmentDetails { booking: db.shipments.get("later")?.booking else never, note: "Aeon" }
  cut = ShipmentDetails { ..was, booking: Booking { ..was.booking, trays: 125 } }
  _ = shipments.update(edit db, edit tx, "later", Edit.of(was, cut))
  lines = history.list(fake_user("ann"), db, none).items
  expect lines.map(it => Text(it.note)) == ["Aeon", ""] and lines[1..] == planned
}

test "a season keeps the weeks that it has" {
  changed = each(gold([100, 100, 0]), Season { ..gold([100, 100, 0, 50]), starts: march(8) })
  expect broken_rule("pat", :planner, db => db.seasons.put("gold", changed))
    == "a season keeps the weeks that it has"
}

test "only a market's managers can change its shipments" {
  (rule, role) =
    ("only a market's managers can change its shipments", each(Role.manager, Role.admin))
  expect broken_rule("ann", role, db => db.remove_shipment("later")) is none
  expect broken_rule("bo", role, db => db.remove_shipment("later")) == rule
  expect broken_rule("bo", role, db => force(edit db, "later", "spain", 2, 150)) == rule
  expect broken_rule("bo", role, db => force(edit db, "new", "japan", 2, 1)) == rule
}

test "only a market's managers can write its notes" {
  note = Private("japan", Note("At $41"))
  expect broken_rule("ann", :manager, db => db.notes.put("later", note)) is none
  expect broken_rule("bo", :admin, db => db.notes.put("later", note))
    == "only a market's managers can write its notes"
  expect broken_rule("ann", :manager, db => db.history.put("2", noted_by("ann", "Aeon"))) is none
  expect broken_rule("bo", :admin, db => db.history.put("2", noted_by("bo", "Aeon")))
    == "only a market's managers can write its notes"
  var before = sample_state()
  before.notes.put("later", note)
  expect broken_from(before, "bo", :admin, db => db.notes.remove("later"))
    == "only a market's managers can write its notes"
}

test "a note belongs to its shipment's market" {
  (rule, note) = ("a note belongs to its shipment's market", Private("spain", Note("At $41")))
  expect broken_rule("bo", :manager, db => db.notes.put("later", note)) == rule
  expect broken_rule("bo", :manager, db => db.notes.put("unplanned", note)) == rule

  var before = sample_state()
  before.notes.put("later", Private("japan", Note("At $41")))
  _ = before.markets.update("spain", it => it.manager_ids.push("ann"))
  expect broken_from(before, "ann", :manager, db => force(edit db, "later", "spain", 2, 150))
    == rule
  expect broken_from(before, "ann", :manager, db => db.remove_shipment("later")) == rule
}

test "nobody takes trays that aren't free" {
  expect broken_rule("bo", :manager, db => force(edit db, "new", "spain", 1, 20)) is none
  expect broken_rule("bo", :manager, db => force(edit db, "new", "spain", 1, 21))
    == "nobody takes trays that aren't free"
}

test "nobody takes a short week's fruit by loading ahead of it" {
  var before = sample_state()
  force(edit before, "rival", "spain", week: 2, trays: 50)
  expect broken_from(before, "bo", :manager, db => force(edit db, "rival", "spain", 1, 20)) is none
  expect broken_from(before, "bo", :manager, db => force(edit db, "rival", "spain", 1, 21))
    == "nobody takes trays that aren't free"
}

test "a new estimate changes no shipment, even the planner's own" {
  trimmed = broken_rule("ann", :planner, db => {
    db.seasons.put("gold", gold([100, 50, 0, 50]))
    force(edit db, "later", "japan", 2, 120)
  })

  expect trimmed == "a new estimate changes no shipment"
}

test "a change to a market changes no shipment, even the planner's own" {
  moved = broken_rule("ann", :planner, db => {
    _ = db.markets.update("japan", it => { it.sailing_days = 13 })
    recount(edit db, "later", 13)
  })

  expect moved == "a change to a market changes no shipment"
}

test "a new date uses its market's sailing time, and a new size needn't" {
  rule = "a new date uses its market's sailing time"
  var before = sample_state()
  _ = before.markets.update("japan", it => { it.sailing_days = 13 })
  expect broken_from(before, "ann", :manager, db => force(edit db, "new", "japan", 2, 1)) == rule
  expect broken_from(before, "ann", :manager, db => force(edit db, "later", "japan", 3, 1)) == rule
  expect broken_from(before, "ann", :manager, db => force(edit db, "later", "japan", 2, 1)) is none
  expect broken_from(before, "ann", :manager, db => recount(edit db, "later", 12)) == rule
  expect broken_from(before, "ann", :manager, db => recount(edit db, "later", 13)) is none
}

test "a market's past sailing times never change" {
  rule = "a market's past sailing times never change"
  var before = sample_state()
  retime(edit before, 16, [(14, 9)])
  expect broken_from(before, "pat", :planner, db => retime(edit db, 20, [(14, 9), (16, 10)]))
    is none
  wrong: List<(SailingDays, time.Day)> =
    each([(14, 9)], [(14, 9), (16, 9)], [(16, 10)], [(14, 8), (16, 10)], [(15, 9), (16, 10)])
  expect broken_from(before, "pat", :planner, db => retime(edit db, 20, wrong)) == rule
}

// `earlier` has each of Japan's earlier times, and the day in March on which it was changed.
fn retime(edit db: State, sailing_days: SailingDays, earlier: [(SailingDays, time.Day)]) {
  earlier_times = earlier.map(((days, day)) => EarlierTime { days, until: march(day) })
  db.markets.put("japan", Market {
    name: "Japan",
    sailing_days,
    manager_ids: ["ann"],
    earlier_times,
  })
}

test "a sailing time from before changes were dated counts as having always applied" {
  var db = sample_state()
  now = march(10).start_of_day()
  retime(edit db, 28, [])
  expect plans.shown_to("ann", db, now, "gold").shipments[0].new_arrival() == march(29)
  retime(edit db, 20, [(28, 10)])
  expect plans.shown_to("ann", db, now, "gold").shipments[0].new_arrival() == march(29)
}

test "a shipment that's moved to another market can't keep the first one's sailing time" {
  var before = sample_state()
  before.markets.put("china", Market { name: "China", sailing_days: 17, manager_ids: ["ann"] })
  expect broken_from(before, "ann", :manager, db => force(edit db, "later", "china", 2, 150))
    == "a new date uses its market's sailing time"
}

test "nobody ships in the past, or changes what has sailed" {
  rule = "nobody ships in the past, or changes what has sailed"
  expect broken_rule("ann", :manager, db => force(edit db, "new", "japan", 0, 1)) == rule
  expect broken_rule("ann", :manager, db => force(edit db, "later", "japan", 0, 1)) == rule
  expect broken_rule("ann", :manager, db => db.remove_shipment("sailed")) == rule
  expect broken_rule("ann", :manager, db => force(edit db, "sailed", "japan", 0, 29)) == rule
}

test "a shipment that took a past week's last tray has sailed" {
  var before = sample_state()
  before.seasons.put("gold", gold([30, 100, 0, 50]))
  expect broken_from(before, "ann", :manager, db => db.remove_shipment("sailed"))
    == "nobody ships in the past, or changes what has sailed"
}

test "in a past week that's short, a shipment can give way, but can't grow or be joined" {
  var before = sample_state()
  before.seasons.put("gold", gold([0, 229, 0, 50]))
  expect broken_from(before, "ann", :manager, db => db.remove_shipment("sailed")) is none
  expect broken_from(before, "ann", :manager, db => force(edit db, "sailed", "japan", 0, 29))
    is none
  expect broken_from(before, "ann", :manager, db => force(edit db, "sailed", "japan", 1, 30))
    is none
  expect broken_from(before, "ann", :manager, db => force(edit db, "sailed", "japan", 0, 31))
    == "nobody takes trays that aren't free"
  swapped = broken_from(before, "ann", :manager, db => {
    db.remove_shipment("sailed")
    force(edit db, "later", "japan", 0, 1)
  })

  expect swapped == "nobody ships in the past, or changes what has sailed"
}

test "a past week gives up no more than it's missing" {
  rule = "a past week gives up no more than it's missing"
  var before = sample_state()
  before.seasons.put("gold", gold([29, 200, 0, 50]))
  expect broken_from(before, "ann", :manager, db => force(edit db, "sailed", "japan", 0, 29))
    is none
  expect broken_from(before, "ann", :manager, db => force(edit db, "sailed", "japan", 0, 28))
    == rule
  expect broken_from(before, "ann", :manager, db => force(edit db, "sailed", "japan", 1, 30))
    == rule
  expect broken_from(before, "ann", :manager, db => db.remove_shipment("sailed")) == rule
}

test "a week loads the sum of its shipments" {
  expect broken_rule("ann", :manager, db => db.loaded.put(("gold", 2), 0))
    == "a week loads the sum of its shipments"
}

test "a shipment loads in the week that it's counted back to" {
  rule = "a shipment loads in the week that it's counted back to"
  expect broken_rule("ann", :manager, db => force(edit db, "later", "japan", 4, 150)) == rule
  var slower = sample_state()
  _ = slower.markets.update("japan", it => { it.sailing_days = 15 })
  expect broken_from(slower, "ann", :manager, db => recount(edit db, "later", 15)) == rule
}

test "a shipment's season and market exist" {
  rule = "a shipment's season and market exist"
  expect broken_rule("pat", :planner, db => db.markets.remove("spain")) is none
  expect broken_rule("pat", :planner, db => db.markets.remove("japan")) == rule
  expect broken_rule("pat", :planner, db => db.seasons.remove("gold")) == rule
}

// Japan is asked for 30 of the 150 trays that it loads in the third week, which is 30 short.
fn with_proposal() -> State {
  var sample = sample_state()
  sample.seasons.put("gold", gold([100, 50, 0, 50]))
  sample.proposals.put("gold", asking("first", 30))
  sample
}

fn asking(id: Str, off: Trays) -> Proposal {
  Proposal {
    id,
    cuts: [Cut { shipment_id: "later", market_id: "japan", week: 2, trays: 150, off }],
  }
}

test "only a planner can make or withdraw a proposal" {
  (rule, before) = ("only a planner can make or withdraw a proposal", with_proposal())
  replacement = asking("second", 20)
  expect broken_from(before, "pat", :planner, db => db.proposals.put("gold", replacement)) is none
  expect broken_from(before, "ann", :manager, db => db.proposals.put("gold", replacement)) == rule
  expect broken_rule("ann", :manager, db => db.proposals.put("gold", replacement)) == rule
  expect broken_from(before, "pat", :planner, db => db.proposals.remove("gold")) is none
  expect broken_from(before, "ann", :manager, db => db.proposals.remove("gold")) == rule
}

test "a proposal's cuts never change" {
  expect broken_from(
    with_proposal(),
    "pat",
    :admin,
    db => db.proposals.put("gold", asking("first", 31)),
  ) == "a proposal's cuts never change"
}

fn answer(edit db: State, market_id: Str, given: Answer) {
  _ = db.proposals.update("gold", it => { it.answers[market_id] = given })
}

test "only a market's managers answer for it, and once" {
  rule = "only a market's managers answer for it, and once"
  var before = with_proposal()
  expect broken_from(before, "ann", :manager, db => answer(edit db, "japan", :declined(""))) is none
  expect broken_from(before, "bo", :admin, db => answer(edit db, "japan", :declined(""))) == rule

  answer(edit before, "japan", :declined(""))
  expect broken_from(before, "ann", :manager, db => answer(edit db, "japan", :accepted)) == rule
  (cleared, answered) =
    (asking("first", 30), Proposal { ..(before.proposals.get("gold") else never), id: "second" })
  expect broken_from(before, "pat", :admin, db => db.proposals.put("gold", cleared)) == rule
  expect broken_from(before, "pat", :admin, db => db.proposals.put("gold", answered)) == rule
  expect broken_rule("pat", :admin, db => db.proposals.put("gold", answered)) == rule
}

test "an estimate ends a proposal just if a shortage changes" {
  (packing, ends): (Packing, Bool) = each(
    ([100, 50, 0, 51], false),
    ([30, 120, 0, 30], false),
    ([100, 50, 0, 50, 0], false),
    ([100, 50, 1, 50], true),
    ([100, 49, 0, 50], true),
    ([100, 50, 0, 29], true),
    ([29, 121, 0, 50], true),
  )
  is_removed = each(false, true)
  broken = broken_from(with_proposal(), "pat", :planner, db => {
    db.seasons.put("gold", gold(packing))
    if is_removed { db.proposals.remove("gold") }
  })

  if is_removed == ends {
    expect broken is none
  } else {
    expect broken == "an estimate ends a proposal just if a shortage changes"
  }
}

test "a proposal ends with its shortfall" {
  (rule, before) = ("a proposal ends with its shortfall", with_proposal())
  expect broken_from(before, "ann", :manager, db => force(edit db, "later", "japan", 2, 120))
    == rule
  expect broken_from(before, "ann", :manager, db => force(edit db, "later", "japan", 2, 121))
    is none
}

test "a change to a proposal has to be in the history" {
  unrecorded = broken_from(with_proposal(), "pat", :planner, db => {
    db.proposals.remove("gold")
    db.history.remove("2")
  })

  expect unrecorded == "every change is in the history"
}
