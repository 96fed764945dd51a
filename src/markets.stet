// The overseas markets, with their sailing times and their managers.
import calls { Edit, Seen }
import fields
import unicode
import server/backend { Staff, Tx, User }
import server/members { Member, Members }
import ../share/calendar { SailingDays }
import ../share/words
import ./access
import ./account
import ./history
import ./manager_mail
import ./proposal_mail
import ./roles { Role }
import ./shortfall_mail
import ./state { EarlierTime, Market, Name, State, database }
import ./today

pub data MarketDetails { name: Name, sailing_days: SailingDays, manager_ids: List<Text> }
pub data ListedMarket { key id: Text, details: MarketDetails, is_mine: Bool }

// The names of each market's managers, by its id. A market that has none is left out.
pub type Managers = Map<Text, Text>

pub ListedMarket is fields.Fields

fn details_of(market: Market) -> MarketDetails {
  Market { name, sailing_days, manager_ids, .. } = market
  MarketDetails { name, sailing_days, manager_ids }
}

export query list(user: User, db: State) -> List<ListedMarket> {
  listed = db.markets.all().to_list().map(((id, market)) => ListedMarket {
    id,
    details: details_of(market),
    is_mine: db.manages(user.id, id),
  })

  listed.sorted_by(market => unicode.lower(market.details.name))
}

// This is a query of its own, since one that takes the State can't read the accounts.
export query managers(user: User) -> Managers {
  managers_shown_to(user, database.state(), database.members())
}

// Only planners and admins are told who can't be mailed.
pub fn managers_shown_to(user: User, db: State, accounts: Members) -> Managers {
  is_planner = user.role >= Role.planner.rank()
  managed = db.markets.all().to_list().filter(it => not it.1.manager_ids.is_empty())
  Map.of(managed, ((market_id, market)) => {
    names = market.manager_ids.map(id => {
      account.name_of(db, id) + if is_planner { mark(accounts.get(id)) } else { "" }
    })

    (market_id, names.join(", "))
  })
}

fn mark(member: Member?) -> Text {
  match manager_mail.obstacle(member else return "") {
    some(:disabled) => " (disabled)"
    some(:invited) => " (invited)"
    none => ""
  }
}

// Returns the new market's id.
export mutation add(_: Staff, edit db: State, edit tx: Tx, details: MarketDetails) -> Text {
  id = tx.new_id()
  check_details(db, tx, id, details)
  MarketDetails { name, sailing_days, manager_ids } = details
  market = Market { name, sailing_days, manager_ids }
  history.record(edit db, edit tx, market.name, "added the market {describe(db, market)}.")
  db.markets.insert(id, market)
  id
}

// The shipments that are already planned keep their loading weeks.
export mutation update(
  _: Staff,
  edit db: State,
  edit tx: Tx,
  id: Text,
  change: Edit<MarketDetails>,
) -> MarketDetails {
  saved = access.market(db, id)
  details = change.over(details_of(saved))
  check_details(db, tx, id, details)
  market = with_details(saved, details, tx.now)
  if market == saved { return details }

  db.markets.put(id, market)
  text = "changed {describe(db, saved)} to {describe(db, market)}."
  history.record(edit db, edit tx, market.name, text)
  mail_new_managers(db, edit tx, id, saved, market)
  details
}

// A sailing time that's replaced is kept with today's date, for the shipments that left under it.
fn with_details(saved: Market, details: MarketDetails, now: Moment) -> Market {
  MarketDetails { name, sailing_days, manager_ids } = details
  var market = Market { ..saved, name, sailing_days, manager_ids }
  if sailing_days != saved.sailing_days {
    until = today.in_new_zealand(now)
    market.earlier_times.push(EarlierTime { days: saved.sailing_days, until })
  }

  market
}

fn mail_new_managers(db: State, edit tx: Tx, id: Str, saved: Market, market: Market) {
  newcomers = market.manager_ids.filter(it => not saved.manager_ids.has(it))
  if newcomers.is_empty() { return }
  shortfall_mail.queue_for_market(db, edit tx, id, newcomers)
  proposal_mail.queue_for_market(db, edit tx, id, newcomers)
}

export mutation delete(_: Staff, edit db: State, edit tx: Tx, id: Text, seen: Seen<MarketDetails>) {
  market = access.market(db, id)
  seen.check_unchanged(details_of(market))
  if db.shipments.count_by(it => it.market, id) > 0 {
    fail calls.invalid("{market.name} has shipments, so it can't be deleted.")
  }

  db.markets.remove(id)
  history.record(edit db, edit tx, market.name, "deleted the market {market.name}.")
}

// For someone whose account is about to be removed.
pub fn drop_manager(edit db: State, edit tx: Tx, user_id: Str) {
  name = account.name_of(db, user_id)
  for id in db.markets.all().keys() {
    invariant every other: Text { db.markets.has(other) == (old db).markets.has(other) }
    invariant every other: Text {
      db.markets.row(other)?.sailing_days == old db.markets.row(other)?.sailing_days
        and db.markets.row(other)?.earlier_times == old db.markets.row(other)?.earlier_times
    }

    invariant db.history.size() > (old db).history.size() or identical(db, old db)

    market = access.market(db, id)
    if not market.manager_ids.has(user_id) { continue }
    db.markets.put(id, Market {
      ..market,
      manager_ids: market.manager_ids.filter(it => it != user_id),
    })

    history.record(edit db, edit tx, market.name, "took {name} off {market.name}.")
  }
}

fn check_details(db: State, tx: Tx, id: Str, details: MarketDetails) {
  MarketDetails { name, manager_ids, .. } = details
  if db.markets.find(it => it.name, unicode.name_key(name)) is some((other_id, _))
      and other_id != id {
    fail calls.invalid("There's already a market with that name.", field: "name")
  }

  if manager_ids.any(it => tx.members.get(it) is none)
      or Set.of(manager_ids).size < manager_ids.size {
    fail calls.invalid("Choose each manager once, from the people who have an account.")
  }
}

fn describe(db: State, market: Market) -> Text {
  names = market.manager_ids.map(id => account.name_of(db, id))
  who: Text = if names.is_empty() { "nobody" } else { names.join(", ") }
  "{market.name} ({words.days(market.sailing_days)}, managed by {who})"
}
