// These tests break each rule in `State.rules` on purpose. The mutations never do, so nothing else
// would notice if a rule were weakened or removed. The same works for a rule that you add.
import time { Date }

// Returns the name of the rule that this edit breaks, if any.
fn broken_rule(user_id: Str, role: Role, make_edit: fn(edit State)) -> Text? {
  before = sample_state()
  var after = copy before, tx = saved_state.fake_tx(user_id, march(10).start_of_day(), role.rank())
  after.history.put("2", entry_by(user_id))
  make_edit(edit after)
  saved_state.run_rules(before, after, edit tx)
  tx.broken_rule.map(rule => "{rule.text()}")
}

fn sample_state() -> State {
  var sample = State {}
  sample.seasons.put("gold", gold([100, 100, 0, 50]))
  sample.markets.put("japan", Market { name: "Japan", sailing_days: 14, manager_ids: ["ann"] })
  sample.history.put("1", entry_by("pat"))
  sample
}

fn march(day: time.Day) -> Date { Date { year: 2027, month: 3, day } }
fn gold(packing: Packing) -> Season { Season { name: "Gold", starts: march(1), packing } }

fn entry_by(author_id: Str) -> Entry {
  Entry { at: Moment.epoch(), author_id, subject: "Gold", text: "did something." }
}

test "only a planner can set someone else's name" {
  expect broken_rule("ann", :manager, db => db.names.put("ann", "Ann")) is none
  expect broken_rule("pat", :planner, db => db.names.put("ann", "Ann")) is none
  expect broken_rule("bo", :manager, db => db.names.put("ann", "Ann"))
    == "only a planner can set someone else's name"
}

test "only a planner can change a season" {
  lower = gold([100, 10, 0, 50])
  expect broken_rule("pat", :planner, db => db.seasons.put("gold", lower)) is none
  expect broken_rule("ann", :manager, db => db.seasons.put("gold", lower))
    == "only a planner can change a season"
}

test "only a planner can change a market" {
  taken_over = Market { name: "Japan", sailing_days: 14, manager_ids: ["bo"] }
  expect broken_rule("pat", :planner, db => db.markets.put("japan", taken_over)) is none
  expect broken_rule("bo", :manager, db => db.markets.put("japan", taken_over))
    == "only a planner can change a market"
}

test "every change is in the history, under its author's name" {
  rule = "every change is in the history, under its author's name"
  expect broken_rule("pat", :planner, db => db.history.put("2", entry_by("ann"))) == rule
  unrecorded = broken_rule("pat", :planner, db => {
    db.seasons.put("gold", gold([100, 10, 0, 50]))
    db.history.remove("2")
  })

  expect unrecorded == rule
}

test "the history is never changed" {
  expect broken_rule("pat", :admin, db => db.history.remove("1")) == "the history is never changed"
}
