// Whether a booking fits in a season. The page asks as a manager types, and the server asks again
// as it saves.
import ./booking { Booking }
import ./calendar { Calendar }
import ./stock { Load }
import ./words

// `this_week` is negative before the season begins.
pub data Supply { calendar: Calendar, this_week: Int, stock: List<Int> }
  where stock.size == calendar.weeks

// Whether a week's Sunday is over in New Zealand. Until then it's open.
pub fn Supply.has_ended(self, week: Int) -> Bool { week < @this_week }

// Returns how many of the season's weeks have ended.
pub fn Supply.weeks_ended(self) -> Int { @this_week.clamp(0, @calendar.weeks) }

// Returns none once the season has ended.
pub fn Supply.first_open_week(self) -> Int? {
  if @weeks_ended() < @calendar.weeks { @weeks_ended() } else { none }
}

// In a short week the fruit wasn't all there, so its shipments stay open to be put right.
pub fn Supply.has_sailed(self, week: Int) -> Bool { @has_ended(week) and @stock[week] >= 0 }

// Returns the most trays that can come off a shipment. Once its week has ended, the others are at
// sea.
pub fn Supply.can_give_up(self, holds: Load) -> Int {
  if not @has_ended(holds.week) { return holds.trays }
  min(holds.trays, stock.missing(@stock, holds.week))
}

// Whether a shipment can be cancelled or moved to another week, either of which gives up all of it.
pub fn Supply.can_leave(self, holds: Load) -> Bool { @can_give_up(holds) == holds.trays }

// Returns how short an open week will still be once the weeks that have ended are put right.
pub fn Supply.left_to_cut(self, week: Int) -> Int {
  require max(0, @this_week) <= week < @stock.size
  spec given_up = range_list(0, max(0, @this_week)).sum(ended => stock.missing(@stock, ended))
  claim result == max(0, -@stock[week] - given_up)

  proof stock.missing_trays_add_up(@stock, @weeks_ended())
  max(0, -@stock[week] - stock.worst_shortage(@stock[..@weeks_ended()]))
}

pub type Misfit = outside_season | week_ended | at_sea | too_many

// `holds` is what the shipment loads now, or `no_load` if it's a new one.
pub fn Supply.misfit(self, wanted: Booking, holds: Load) -> Misfit? {
  // The rules would all hold if every booking were refused, so this says exactly which ones fit.
  spec loads = wanted.loading_week(@calendar)
  claim (result is none)
    == (0 <= loads < @stock.size
      and (loads >= @this_week or (holds.trays > 0 and loads == holds.week))
      and holds.trays - (if loads == holds.week { wanted.trays } else { 0 }) <= @can_give_up(holds)
      and wanted.trays <= stock.room(@stock, loads, holds))

  week = wanted.loading_week(@calendar)
  stays_put = holds.trays > 0 and week == holds.week
  if week < 0 or week >= @calendar.weeks { return :outside_season }
  if @has_ended(week) and not stays_put { return :week_ended }
  if holds.given_up_for(week, wanted.trays) > @can_give_up(holds) { return :at_sea }
  if wanted.trays > stock.room(@stock, week, holds) { return :too_many }
  none
}

// Whether a shipment can be moved to this week with this many trays.
pub fn Supply.can_move(self, week: Int, trays: Int, holds: Load) -> Bool {
  not @has_ended(week) and @can_leave(holds) and trays <= stock.room(@stock, week, holds)
}

// Returns the earliest open week that has room for this many trays, if the shipment can move.
pub fn Supply.first_week_for(self, trays: Int, holds: Load) -> Int? {
  claim if result is some(found) {
    max(0, @this_week) <= found < @stock.size
      and @can_leave(holds)
      and trays <= stock.room(@stock, found, holds)
  }

  claim every earlier in max(0, @this_week)..(result else @stock.size) {
    not @can_leave(holds) or trays > stock.room(@stock, earlier, holds)
  }

  for week in (try @first_open_week())..@stock.size {
    if @can_move(week, trays, holds) { return week }
  }

  none
}

// Returns the supply as it would be with this booking, whether or not it fits.
pub fn Supply.trying(self, wanted: Booking, holds: Load) -> Supply {
  spec loads = wanted.loading_week(@calendar)
  claim result.calendar == @calendar and result.this_week == @this_week
  claim if 0 <= loads < @stock.size {
    every at in 0..@stock.size {
      result.stock[at]
        == @stock[at]
          + (if at >= holds.week { holds.trays } else { 0 })
          - (if at >= loads { wanted.trays } else { 0 })
    }
  } else {
    result.stock == @stock
  }

  week = wanted.loading_week(@calendar)
  if week < 0 or week >= @calendar.weeks { return self }
  load = Load { week, trays: wanted.trays }
  Supply {
    ..self,
    stock: List.filled_by(@stock.size, it => @stock[it] + holds.taken_by(it) - load.taken_by(it)),
  }
}

// Nobody is told that a booking fits while its preview starves a colleague, or that it's too large
// while its preview starves nobody.
pub proof fn the_verdict_matches_the_preview(supply: Supply, wanted: Booking, holds: Load) {
  spec is_harmless = stock.starves_nobody(supply.stock, supply.trying(wanted, holds).stock)
  claim if supply.misfit(wanted, holds) is none { is_harmless }
  claim if supply.misfit(wanted, holds) is some(:too_many) { not is_harmless }
}

pub fn Supply.explain(self, misfit: Misfit, wanted: Booking, holds: Load) -> Text {
  week = wanted.loading_week(@calendar)
  sails = "To arrive then, it would have to sail on {words.day_and_year(wanted.sails())}"
  match misfit {
    :outside_season => "{sails}, which is outside the season."
    :week_ended => "{sails}, in a week that has ended."
    :at_sea => @explain_at_sea(holds.week, holds.given_up_for(week, wanted.trays))
    :too_many => {
      room = stock.room(@stock, week, holds)
      amount: Text = if room == 0 { "no trays" } else { "only {words.trays(room)}" }
      "This shipment can have {amount} in {words.week(@calendar, week)}."
    }
  }
}

pub fn Supply.explain_at_sea(self, week: Int, given_up: Int) -> Text {
  missing = words.trays_or_none(stock.missing(@stock, week))
  "It would take {words.trays(given_up)} off {words.week(@calendar, week)}, which has ended and is missing {missing}."
}
