import time { Date }
import ./booking { Booking }
import ./calendar { days_after }
import ./plan { Packing }

// A market's id, the week that it loads in, counted from 1, and its trays.
type Sailing = (Text, Int, Int)

// The sailings are in order, and each one's id is its position.
fn plan_of(packing: Packing, sailings: [Sailing], weeks_ended: Int = 0) -> Plan {
  calendar = Calendar { starts: Date { year: 2027, month: 3, day: 1 }, weeks: packing.size }
  loading =
    List.filled_by(packing.size, at => sailings.filter(it => it.1 == at + 1).sum(it => it.2))
  shipments = List.filled_by(sailings.size, at => {
    (market, week, trays) = sailings[at]
    arrives = days_after(calendar.monday(week - 1), 16)
    PlannedShipment {
      id: "{at}",
      market_id: market,
      market,
      market_days: 14,
      voyage_days: 14,
      week: week - 1,
      booking: Booking { arrives, sailing_days: 14, trays },
      is_mine: false,
      note: "",
    }
  })

  supply = Supply { calendar, this_week: weeks_ended, stock: stock.project(packing, loading) }
  Plan { id: "", name: "Gold", supply, packing, loading, shipments }
}

// Returns what comes off each of the plan's shipments.
fn taken(plan: Plan, spared: [Text] = []) -> List<Int> {
  :shared(found) = share_out(plan, spared) else panic("a week can't be covered")
  plan.shipments.map(shipment => cuts.total(found.filter(it => it.shipment_id == shipment.id)))
}

test "a shortage is shared by size, and not by the shipments that load after it" {
  sailings: List<Sailing> = [("jp", 1, 300), ("es", 2, 400), ("jp", 3, 300), ("es", 5, 200)]
  expect taken(plan_of([800, 0, 0, 0, 500, 0], sailings)) == [60, 80, 60, 0]
}

test "spared markets are neither counted nor cut" {
  sailings: List<Sailing> = [("jp", 1, 240), ("es", 2, 400), ("jp", 3, 240), ("es", 5, 200)]
  plan = plan_of([800, 0, 0, 0, 500, 0], sailings)
  expect taken(plan, ["es"]) == [40, 0, 40, 0]
  expect taken(plan, ["jp"]) == [0, 80, 0, 0]
  expect taken(plan) == [22, 37, 21, 0]
  expect share_out(plan, ["jp", "es"]) == :uncovered(2)
}

test "the week that's hit hardest goes first, and the later ones share what's left" {
  plan = plan_of([50, 360, 0, 0, 0, 0], [("jp", 1, 100), ("es", 2, 200), ("jp", 3, 200)])
  expect taken(plan) == [50, 20, 20]
  expect share_out(plan, ["jp"]) == :uncovered(0)
}

test "of two weeks with the same ratio, the later is taken" {
  // Taking the first would round twice, and give [1, 0, 1, 0].
  plan = plan_of([1, 1], [("jp", 1, 1), ("es", 1, 1), ("jp", 2, 1), ("es", 2, 1)])
  expect taken(plan) == [1, 1, 0, 0]
}

test "the first week that can't be covered is named, and not the worst" {
  plan = plan_of([0, 0], [("jp", 1, 10), ("es", 1, 1), ("es", 2, 500)])
  expect share_out(plan, ["es"]) == :uncovered(0)
}

test "a week that has ended shares just its missing trays, among its own shipments" {
  sailings: List<Sailing> = [("jp", 1, 400), ("es", 1, 100), ("es", 2, 100), ("jp", 3, 100)]
  expect taken(plan_of([450, 150, 0, 0, 0, 0], sailings, weeks_ended: 1)) == [40, 10, 25, 25]

  // Week 1's trays are at sea, so they can't cover week 2.
  expect share_out(plan_of([500, 50, 0], sailings, weeks_ended: 2), ["es"]) == :uncovered(1)
}

test "leftover trays come from the first shipments, even if that's all that one has" {
  expect taken(plan_of([101, 0, 0], [("jp", 1, 1), ("es", 2, 100), ("jp", 3, 100)])) == [1, 50, 49]
}

test "the largest season is shared exactly" {
  sailings = List.filled_by(60, week => (Text("jp"), week + 1, 100_000_000))
  last_week_fails: Packing = List.filled_by(60, week => if week < 59 { 100_000_000 } else { 1 })
  expect taken(plan_of(last_week_fails, sailings))
    == List.filled(39, 1_666_667) + List.filled(21, 1_666_666)
  expect taken(plan_of(List.filled(60, 1), sailings)) == List.filled(60, 99_999_999)
}

type Small = Int where 0 <= it <= 30
type Week = Int where 1 <= it <= 5
type Market = jp | es | cn

// The steps of rule 12 in NOTES.md, one by one. It returns what comes off each sailing, or the week
// that can't be covered.
fn by_hand(packing: Packing, sailings: [Sailing], ended: Int, spared: [Text]) -> (List<Int>, Int?) {
  var left = sailings.map(it => it.2), start = 1
  cuttable = List.filled_by(sailings.size, at => at).filter(at => not spared.has(sailings[at].0))
  while start <= packing.size {
    var last = 0, ratio = 0.0
    for week in start..=(if start <= ended { start } else { packing.size }) {
      short = short_by(packing, sailings, left, week)
      load = cuttable.filter(at => start <= sailings[at].1 <= week).sum(at => left[at])
      if short > load { return ([], week - 1) }
      if short > 0 and F64(short) / F64(load) >= ratio {
        (last, ratio) = (week, F64(short) / F64(load))
      }
    }

    if last > 0 {
      group = cuttable.filter(at => start <= sailings[at].1 <= last)
      (short, load) = (short_by(packing, sailings, left, last), group.sum(at => left[at]))
      for at in group { left[at] -= left[at] * short / load }
      for at in group {
        if short_by(packing, sailings, left, last) > 0 { left[at] -= 1 }
      }
    }

    start = max(start, last) + 1
  }

  (List.filled_by(left.size, at => sailings[at].2 - left[at]), none)
}

fn short_by(packing: Packing, sailings: [Sailing], left: [Int], week: Int) -> Int {
  var short = -packing[..week].sum()
  for at, sailing in sailings {
    if sailing.1 <= week { short += left[at] }
  }

  short
}

test "the cuts are those of rule 12, and end the shortfall with no tray to spare" (
  packed: (Small, Small, Small, Small, Small),
  orders: List<(Market, Week, Small)>,
  weeks_ended: Week?,
  spare: Market?,
) {
  packing: Packing = [packed.0, packed.1, packed.2, packed.3, packed.4]
  sailings = orders.sorted_by(it => it.1).map(it => (Text(it.0.name), Int(it.1), it.2 + 1))
  spared = Market.all.filter(it => it == spare).map(it => Text(it.name))
  plan = plan_of(packing, sailings, weeks_ended: weeks_ended else 0)
  (expected, uncovered) = by_hand(packing, sailings, weeks_ended else 0, spared)
  match share_out(plan, spared) {
    :uncovered(week) => expect week == uncovered and not spared.is_empty()
    :shared(found) => {
      expect uncovered is none and taken(plan, spared) == expected
      expect cuts.applied(plan.supply, found).stock.all(it => it >= 0)
      expect cuts.total(found) == (plan.shortfall()?.at_worst else 0)
    }
  }
}
