// What goes wrong when more is promised than will be packed.
import ./calendar { Calendar }
import ./stock
import ./words

// `missing` is how short the first short week is, and `at_worst` how short the shortest is.
pub data Shortfall { week: Size, missing: Int, at_worst: Int }

pub fn find(projected: [Int]) -> Shortfall? {
  claim (result is none) == (every trays in projected { trays >= 0 })
  claim if result is some(found) {
    found.week == stock.first_short_week(projected) and found.missing == -projected[found.week]
  }

  // `at_worst` more trays from the start would cover every week, and one fewer wouldn't.
  claim if result is some(found) {
    (every trays in projected { trays + found.at_worst >= 0 })
      and (any trays in projected { trays + found.at_worst == 0 })
  }

  week = try stock.first_short_week(projected)
  Shortfall { week, missing: -projected[week], at_worst: stock.worst_shortage(projected) }
}

// Whether the shipments that load in this week are affected. Earlier sailings get their fruit
// first, so that's just those of the short weeks.
pub fn affects(projected: [Int], week: Int) -> Bool { projected[week] < 0 }

pub fn Shortfall.headline(self, calendar: Calendar) -> Text {
  "The fruit first runs short in {words.week(calendar, @week)}, by {words.trays(@missing)}."
}
