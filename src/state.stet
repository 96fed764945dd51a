// What the server saves, and the rules that it follows. Rows are held in memory, and each change is
// synced to a log on disk before the reply is sent.
import time { Date }
import unicode
import server/members
import server/private_rows { Private }
import server/saved_state
import server/store
import ../share/booking { Booking, Note }
import ../share/calendar { Calendar, Monday, SailingDays, WeekCount, max_weeks }
import ../share/cuts { Cut }
import ../share/plan { Packing }
import ../share/stock { Load }
import ../share/supply { Supply }
import ./roles { Role }
import ./rules
import ./today

// A form shows the message that follows each `where`.
pub type UserName = Text
  where not it.is_blank() and it.char_count() <= 100, "Enter a name of up to 100 characters."

pub type Name = Text
  where not it.is_blank() and it.char_count() <= 40, "Enter a name of up to 40 characters."

pub type Reason = Text where it.char_count() <= 200, "Keep the reason to 200 characters."

pub data Season { name: Name, starts: Monday, packing: Packing }

pub fn Season.calendar(self) -> Calendar { Calendar { starts: @starts, weeks: @packing.size } }

pub fn Season.week_at(self, now: Moment) -> Int {
  claim @is_past(result - 1, now) and not @is_past(result, now)

  @calendar().week_of(today.in_new_zealand(now))
}

// Whether a week's Sunday is over in New Zealand. This compares days where the code compares weeks,
// so that one slip can't change both.
pub spec fn Season.is_past(self, week: Int, now: Moment) -> Bool {
  @starts.day_number() + 7 * week + 6 < today.in_new_zealand(now).day_number()
}

// The week that holds a booking's arrival day less its sailing time.
pub spec fn Season.week_of(self, booking: Booking) -> Int {
  (booking.arrives.day_number() - booking.sailing_days - @starts.day_number()).floor_div(7)
}

pub data SeasonIndexes { name: store.Index<Text> }

pub SeasonIndexes is store.Indexes<Text, Season> {
  fn add_keys(edit self, _id: Text, season: Season) {
    @name.add_unique(unicode.name_key(season.name))
  }
}

// A sailing time that a market had until it was changed, on this day in New Zealand.
pub data EarlierTime { days: SailingDays, until: Date }

pub data Market {
  name: Name,
  sailing_days: SailingDays,
  manager_ids: List<Text>,
  earlier_times: List<EarlierTime> = [],  // The oldest is first.
}

// Returns the sailing time that it had as this day began.
pub fn Market.days_before(self, day: Date) -> SailingDays {
  @earlier_times.first_where(it => it.until.day_number() >= day.day_number())?.days
    else @sailing_days
}

pub data MarketIndexes { name: store.Index<Text> }

pub MarketIndexes is store.Indexes<Text, Market> {
  fn add_keys(edit self, _id: Text, market: Market) {
    @name.add_unique(unicode.name_key(market.name))
  }
}

pub data Shipment { season_id: Text, market_id: Text, week: Size, booking: Booking }

// Its key in `State.loaded`.
pub fn Shipment.slot(self) -> (Text, Int) { (@season_id, @week) }

pub fn Shipment.load(self) -> Load { Load { week: @week, trays: @booking.trays } }

pub data ShipmentIndexes { season: store.Index<Text>, market: store.Index<Text> }

pub ShipmentIndexes is store.Indexes<Text, Shipment> {
  fn add_keys(edit self, _id: Text, shipment: Shipment) {
    @season.add(shipment.season_id)
    @market.add(shipment.market_id)
  }
}

pub type Answer = accepted | declined(Reason)

// The cuts are in order of sailing, and never change under one id. The answers are by market id.
pub data Proposal { id: Text, cuts: List<Cut>, answers: Map<Text, Answer> = Map() }

// One line of the history. `subject` is a season's or a market's name as it was then, and `text`
// completes a sentence that begins with the author's name. A line about one shipment has a copy of
// its note, which still belongs to its market.
pub data Entry {
  at: Moment,
  author_id: Text,
  subject: Text,
  text: Text,
  note: Private<Note>? = none,
}

pub type State {
  // By user id. Show these to others, and not email addresses.
  pub names: store.Table<Text, UserName> = store.Table(),
  pub seasons: store.Table<Text, Season, store.InMemory, SeasonIndexes> = store.Table(),
  pub markets: store.Table<Text, Market, store.InMemory, MarketIndexes> = store.Table(),
  pub shipments: store.Table<Text, Shipment, store.InMemory, ShipmentIndexes> = store.Table(),
  // The trays that the shipments load, by season id and week.
  pub loaded: store.Table<(Text, Int), Int> = store.Table(),
  // By shipment id. Each one's owner is its market's id.
  pub notes: store.Table<Text, Private<Note>> = store.Table(),
  pub proposals: store.Table<Text, Proposal> = store.Table(),  // by season id
  pub history: store.Table<Text, Entry> = store.Table(),       // by id, so the oldest is first
}

pub State is store.Tables

// What other proofs may assume about the saved rows. `invariants` proves that it always holds.
pub spec fn State.is_valid(self) -> Bool {
  @notes_match_shipments() and every id: Text {
    if @shipments.row(id) is some(it) { @is_in_its_week(it) }
  }
}

pub spec fn State.is_in_its_week(self, shipment: Shipment) -> Bool {
  @seasons.row(shipment.season_id) is some(season)
    and shipment.week == season.week_of(shipment.booking)
    and shipment.week < season.packing.size
}

pub spec fn State.notes_match_shipments(self) -> Bool {
  every id: Text {
    if @notes.row(id) is some(note) { @shipments.row(id)?.market_id == note.owner }
  }
}

pub proof fn new_state_is_valid() { claim State {}.is_valid() }

pub fn State.manages(self, user_id: Str, market_id: Str) -> Bool {
  // The rules and the mutations both call this, so only this claim would notice a mistake in it.
  claim result
    == (@markets.row(market_id) is some(row) and any id in row.manager_ids { id == user_id })

  @markets.get(market_id) is some(market) and market.manager_ids.has(user_id)
}

// The trays that are loaded up to the end of a week.
pub spec fn State.loaded_by(self, season_id: Str, week: Int) -> Int {
  range_list(0, week + 1).sum(earlier => {
    if 0 <= earlier < max_weeks { @loaded.row((season_id, earlier)) else 0 } else { 0 }
  })
}

// Whether more is loaded by the end of a week than is packed by then.
pub spec fn State.is_short(self, season_id: Str, week: Int) -> Bool {
  @seasons.row(season_id) is some(season)
    and 0 <= week < season.packing.size
    and @loaded_by(season_id, week) > season.packing[..week + 1].sum()
}

// How many more trays are loaded by the end of a week than are packed by then, if any.
pub spec fn State.shortage(self, season_id: Str, week: Int) -> Int {
  season = @seasons.row(season_id) else return 0
  if not @is_short(season_id, week) { return 0 }
  @loaded_by(season_id, week) - season.packing[..week + 1].sum()
}

// Returns the trays that are loaded in each of a season's first weeks.
pub fn State.loading(self, season_id: Str, weeks: WeekCount) -> List<Int> {
  claim result.size == weeks
  claim every week in 0..weeks { result[..week + 1].sum() == @loaded_by(season_id, week) }

  List.filled_by(weeks, week => @loaded.get((season_id, week)) else 0)
}

// Returns each week's projected stock. A season that doesn't exist has no weeks.
pub fn State.stock(self, season_id: Str) -> List<Int> {
  claim if @seasons.row(season_id) is some(row) {
    result.size == row.packing.size and every week in 0..result.size {
      result[week] == row.packing[..week + 1].sum() - @loaded_by(season_id, week)
    }
  } else {
    result.is_empty()
  }

  season = @seasons.get(season_id) else return []
  stock.project(season.packing, @loading(season_id, season.packing.size))
}

// Whether a Supply has this season's own calendar, week and stock.
pub spec fn State.is_supply_of(self, supply: Supply, season_id: Str, now: Moment) -> Bool {
  season = @seasons.row(season_id) else return false
  supply.calendar.starts == season.starts
    and season.is_past(supply.this_week - 1, now)
    and not season.is_past(supply.this_week, now)
    and supply.stock.size == season.packing.size
    and every week in 0..supply.stock.size {
      supply.stock[week] == season.packing[..week + 1].sum() - @loaded_by(season_id, week)
    }
}

pub fn State.supply(self, id: Str, season: Season, now: Moment) -> Supply {
  claim if @seasons.row(id) == season { @is_supply_of(result, id, now) }

  Supply { calendar: season.calendar(), this_week: season.week_at(now), stock: @stock(id) }
}

pub fn State.week_has_ended(self, shipment: Shipment, now: Moment) -> Bool {
  claim result
    == (@seasons.row(shipment.season_id) is some(row) and row.is_past(shipment.week, now))

  @seasons.get(shipment.season_id) is some(season) and shipment.week < season.week_at(now)
}

pub fn State.has_sailed(self, shipment: Shipment, now: Moment) -> Bool {
  // The rules and the mutations both call this, so they'd agree on a mistake in it.
  claim result
    == (@seasons.row(shipment.season_id) is some(row)
      and row.is_past(shipment.week, now)
      and not @is_short(shipment.season_id, shipment.week))

  season = @seasons.get(shipment.season_id) else return false
  @supply(shipment.season_id, season, now).has_sailed(shipment.week)
}

// Whether a cut's shipment is still there, with the size and the week that it had.
pub fn State.is_as_asked(self, season_id: Str, cut: Cut) -> Bool {
  @shipments.get(cut.shipment_id) is some(it)
    and it.slot() == (season_id, cut.week)
    and it.market_id == cut.market_id
    and it.booking.trays == cut.trays
}

pub fn State.add_shipment(edit self, id: Str, shipment: Shipment) {
  @shipments.insert(id, shipment)
  @add_to_week(shipment.slot(), shipment.booking.trays)
}

pub fn State.remove_shipment(edit self, id: Str) {
  shipment = @shipments.get(id) else return
  @shipments.remove(id)
  @add_to_week(shipment.slot(), -shipment.booking.trays)
}

pub fn State.has_shortfall(self, season_id: Str) -> Bool {
  stock.first_short_week(@stock(season_id)) is not none
}

// Call this once a change has cut, delayed or cancelled all that it's going to.
pub fn State.end_needless_proposal(edit self, season_id: Str) {
  if @proposals.has(season_id) and not @has_shortfall(season_id) { @proposals.remove(season_id) }
}

// An empty week has no row, so that a deleted season leaves none behind.
fn State.add_to_week(edit self, slot: (Text, Int), trays: Int) {
  claim every week in 0..max_weeks {
    @loaded_by(slot.0, week)
      == (old self).loaded_by(slot.0, week) + (if 0 <= slot.1 <= week { trays } else { 0 })
  }

  total = (@loaded.get(slot) else 0) + trays
  if total == 0 { @loaded.remove(slot) } else { @loaded.put(slot, total) }
}

pub const database = saved_state.Database<State>.new()

// Users sign in with an email address that they've shown is theirs. Their session is in a cookie.
pub const store_options: saved_state.Options = saved_state.Options {
  members: members.Options {
    token_transport: :cookie,
    names: :confirmed_emails,
    // So that an admin who leaves can be removed by another. Any admin can then demote or disable
    // the rest.
    top_role: Role.admin.rank(),
  },
  // Accepting is one change, which copies each cut's note into the history. With the longest notes,
  // the usual limit holds about 50,000 cuts, and this holds the largest proposal's.
  max_change_bytes: 512 << 20,
}

pub State is saved_state.Stored {
  keeps_members = true
  keeps_jobs = true
  staff_role = Role.planner.rank()  // The lowest rank for an export that takes `Staff`.

  // This runs after every change, whichever mutation or job made it. If a rule is broken, nothing
  // is saved. Each `proved require` has `stet prove` show that no change can break its rule.
  // Keep each rule in this function, since `stet review` loses track of one that's in a helper.
  fn rules(before: State, after: State, edit tx: saved_state.Tx) {
    // A new table won't compile until it's listed here. Give it a rule, and test that in
    // state.tests.
    State { names, seasons, markets, shipments, loaded: _, notes: _, proposals, history } = after
    is_planner = tx.role >= Role.planner.rank()
    same_seasons = seasons.all_changes(before.seasons, (_, _, _) => false)
    same_markets = markets.all_changes(before.markets, (_, _, _) => false)
    same_shipments = shipments.all_changes(before.shipments, (_, _, _) => false)
    same_proposals = proposals.all_changes(before.proposals, (_, _, _) => false)

    // Who may change what (rules 9 to 11 in NOTES.md)

    own_name = names.all_changes(before.names, (member_id, _, _) => member_id == tx.user_id)
    kept_own_name =
      tx.keeps_rule("only a planner can set someone else's name", own_name or is_planner)
    proved require kept_own_name

    kept_who_edits_seasons =
      tx.keeps_rule("only a planner can change a season", same_seasons or is_planner)
    proved require kept_who_edits_seasons

    kept_who_edits_markets =
      tx.keeps_rule("only a planner can change a market", same_markets or is_planner)
    proved require kept_who_edits_markets

    own_shipments = rules.only_own_shipments(before, after, tx.user_id)
    kept_own_shipments =
      tx.keeps_rule("only a market's managers can change its shipments", own_shipments)
    proved require kept_own_shipments

    own_notes = rules.only_own_notes(before, after, tx.user_id)
    kept_own_notes = tx.keeps_rule("only a market's managers can write its notes", own_notes)
    proved require kept_own_notes

    // The fruit that's been promised (rules 3 and 5)

    weeks_stay = rules.seasons_keep_their_weeks(before, after)
    kept_weeks_stay = tx.keeps_rule("a season keeps the weeks that it has", weeks_stay)
    proved require kept_weeks_stay

    nobody_starved = rules.nobody_is_starved(before, after)
    kept_nobody_starved = tx.keeps_rule("nobody takes trays that aren't free", nobody_starved)
    proved require kept_nobody_starved

    estimate_trims_nothing = same_seasons or same_shipments
    kept_estimate_trims_nothing =
      tx.keeps_rule("a new estimate changes no shipment", estimate_trims_nothing)
    proved require kept_estimate_trims_nothing

    // Sailing times (rule 6)

    market_moves_nothing = same_markets or same_shipments
    kept_market_moves_nothing =
      tx.keeps_rule("a change to a market changes no shipment", market_moves_nothing)
    proved require kept_market_moves_nothing

    new_dates_use_todays_time = rules.new_dates_use_the_markets_time(before, after)
    kept_new_dates_use_todays_time =
      tx.keeps_rule("a new date uses its market's sailing time", new_dates_use_todays_time)
    proved require kept_new_dates_use_todays_time

    past_times_stay = rules.past_sailing_times_stay(before, after, tx.now)
    kept_past_times_stay =
      tx.keeps_rule("a market's past sailing times never change", past_times_stay)
    proved require kept_past_times_stay

    // Weeks that have ended (rule 7)

    past_is_closed = rules.the_past_is_kept(before, after, tx.now)
    kept_past_is_closed =
      tx.keeps_rule("nobody ships in the past, or changes what has sailed", past_is_closed)
    proved require kept_past_is_closed

    only_missing_trays = rules.only_missing_trays_come_off(before, after, tx.now)
    kept_only_missing_trays =
      tx.keeps_rule("a past week gives up no more than it's missing", only_missing_trays)
    proved require kept_only_missing_trays

    // Proposals (rules 13 to 15)

    may_propose = rules.only_planners_propose(before, after, is_planner)
    kept_may_propose = tx.keeps_rule("only a planner can make or withdraw a proposal", may_propose)
    proved require kept_may_propose

    cuts_stay = rules.proposals_keep_their_cuts(before, after)
    kept_cuts_stay = tx.keeps_rule("a proposal's cuts never change", cuts_stay)
    proved require kept_cuts_stay

    own_answers = rules.markets_answer_once(before, after, tx.user_id)
    kept_own_answers =
      tx.keeps_rule("only a market's managers answer for it, and once", own_answers)
    proved require kept_own_answers

    proposal_follows_estimate = rules.proposals_follow_their_shortages(before, after)
    kept_proposal_follows_estimate = tx.keeps_rule(
      "an estimate ends a proposal just if a shortage changes",
      proposal_follows_estimate,
    )
    proved require kept_proposal_follows_estimate

    no_needless_proposal = rules.needless_proposals_end(before, after)
    kept_no_needless_proposal =
      tx.keeps_rule("a proposal ends with its shortfall", no_needless_proposal)
    proved require kept_no_needless_proposal

    // The history (rule 8)

    is_recorded = (same_seasons and same_markets and same_shipments and same_proposals)
      or history.size() > before.history.size()
    kept_is_recorded = tx.keeps_rule("every change is in the history", is_recorded)
    proved require kept_is_recorded

    is_signed = history.all_new_values(before.history, it => it.author_id, id => id == tx.user_id)
    kept_is_signed = tx.keeps_rule("nobody signs the history for someone else", is_signed)
    proved require kept_is_signed

    history_stays = history.all_old_rows(before.history, _ => false)
    kept_history_stays = tx.keeps_rule("the history is never changed", history_stays)
    proved require kept_history_stays
  }

  // A release also tests these on the rows that it starts with.
  fn invariants(before: State, after: State, edit checks: saved_state.Checks) {
    adds_up = rules.weeks_add_up(before, after)
    kept_adds_up = checks.keeps_rule("a week loads the sum of its shipments", adds_up)
    proved require kept_adds_up

    counted_back = rules.shipments_are_counted_back(before, after)
    kept_counted_back =
      checks.keeps_rule("a shipment loads in the week that it's counted back to", counted_back)
    proved require kept_counted_back

    no_orphans = rules.nothing_is_orphaned(before, after)
    kept_no_orphans = checks.keeps_rule("a shipment's season and market exist", no_orphans)
    proved require kept_no_orphans

    notes_follow = rules.notes_follow_their_shipments(before, after)
    kept_note_owners = checks.keeps_rule("a note belongs to its shipment's market", notes_follow)
    proved require kept_note_owners

    // Every change leaves the State valid, and no release starts on one that isn't.
    prove if checks.have_passed() { counted_back and notes_follow }
    proved require if before.is_valid() and checks.have_passed() { after.is_valid() }
  }
}
