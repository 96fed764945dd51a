// What the server saves, and the rules that it follows. Rows are held in memory, and each change is
// synced to a log on disk before the reply is sent.
import unicode
import server/members
import server/saved_state
import server/store
import ../share/calendar { Calendar, Monday, SailingDays, max_weeks }
import ./roles { Role }

// A form shows the message that follows each `where`.
pub type UserName = Text
  where not it.is_blank() and it.char_count() <= 100, "Enter a name of up to 100 characters."

pub type Name = Text
  where not it.is_blank() and it.char_count() <= 40, "Enter a name of up to 40 characters."

pub type Packed = Int where 0 <= it <= 100_000_000, "Enter a whole number from 0 to 100,000,000."

// The trays that will be packed in each week of a season.
pub type Packing = List<Packed> where 1 <= it.size <= max_weeks

pub data Season { name: Name, starts: Monday, packing: Packing }

pub fn Season.calendar(self) -> Calendar { Calendar { starts: @starts, weeks: @packing.size } }

pub data SeasonIndexes { name: store.Index<Text> }

pub SeasonIndexes is store.Indexes<Text, Season> {
  fn add_keys(edit self, _id: Text, season: Season) {
    @name.add_unique(unicode.name_key(season.name))
  }
}

pub data Market { name: Name, sailing_days: SailingDays, manager_ids: List<Text> }

pub data MarketIndexes { name: store.Index<Text> }

pub MarketIndexes is store.Indexes<Text, Market> {
  fn add_keys(edit self, _id: Text, market: Market) {
    @name.add_unique(unicode.name_key(market.name))
  }
}

// One line of the history. `subject` is a season's or a market's name as it was then, and `text`
// completes a sentence that begins with the author's name.
pub data Entry { at: Moment, author_id: Text, subject: Text, text: Text }

pub type State {
  // By user id. Show these to others, and not email addresses.
  pub names: store.Table<Text, UserName> = store.Table(),
  pub seasons: store.Table<Text, Season, store.InMemory, SeasonIndexes> = store.Table(),
  pub markets: store.Table<Text, Market, store.InMemory, MarketIndexes> = store.Table(),
  pub history: store.Table<Text, Entry> = store.Table(),  // by id, so the oldest is first
}

pub State is store.Tables

pub fn State.manages(self, user_id: Str, market_id: Str) -> Bool {
  // The rules and the mutations both call this, so only this claim would notice a mistake in it.
  claim result
    == (@markets.row(market_id) is some(row) and any id in row.manager_ids { id == user_id })

  @markets.get(market_id) is some(market) and market.manager_ids.has(user_id)
}

pub const database = saved_state.Database<State>.new()

// Users sign in with an email address that they've shown is theirs. Their session is in a cookie.
pub const store_options: saved_state.Options = saved_state.Options {
  members: members.Options {
    token_transport: :cookie,
    names: :confirmed_emails,
    // So that an admin who leaves can be removed by another. Any admin can then demote or disable
    // the rest, so say that in your README.
    top_role: Role.admin.rank(),
  },
}

pub State is saved_state.Stored {
  keeps_members = true
  keeps_jobs = true
  staff_role = Role.planner.rank()  // The lowest rank for an export that takes `Staff`.

  // This runs after every change, whichever mutation, job or sign-up made it. If a rule is broken,
  // nothing is saved. To add a rule, copy one of these, and test it in state.tests.
  fn rules(before: State, after: State, edit tx: saved_state.Tx) {
    // A new table won't compile until it's listed here. Give it a rule, or write `name: _`.
    State { names, seasons, markets, history } = after

    only_own_name = names.all_changes(before.names, (member_id, _, _) => member_id == tx.user_id)
    tx.guard_rule(
      "only a planner can set someone else's name",
      only_own_name or tx.role >= Role.planner.rank(),
    )

    same_seasons = seasons.all_changes(before.seasons, (_, _, _) => false)
    tx.guard_rule(
      "only a planner can change a season",
      same_seasons or tx.role >= Role.planner.rank(),
    )

    same_markets = markets.all_changes(before.markets, (_, _, _) => false)
    tx.guard_rule(
      "only a planner can change a market",
      same_markets or tx.role >= Role.planner.rank(),
    )

    is_recorded = (same_seasons and same_markets) or history.size() > before.history.size()
    is_signed = history.all_new_values(before.history, it => it.author_id, id => id == tx.user_id)
    tx.guard_rule(
      "every change is in the history, under its author's name",
      is_recorded and is_signed,
    )
    tx.guard_rule("the history is never changed", history.all_old_rows(before.history, _ => false))
  }
}
