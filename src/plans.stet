// A season's plan, which everyone who is signed in may read.
import time { Date }
import server/backend { Now, User }
import ../share/plan { Plan, PlannedShipment }
import ../share/supply { Supply }
import ./access
import ./state { Shipment, State }

export query get(user: User, db: State, now: Now, id: Text) -> Plan {
  claim if succeeds {
    has_the_seasons_stock(result, db, now, id)
      and lists_the_seasons_shipments(result.shipments, db, id)
  }

  claim if succeeds {
    every it in result.shipments { has_its_markets_times(it, db, now, id) }
  }

  shown_to(user.id, db, now, id)
}

pub fn shown_to(user_id: Str, db: State, now: Moment, id: Str) -> Plan {
  claim succeeds == db.seasons.has(id)
  claim if succeeds { has_the_seasons_stock(result, db, now, id) }
  claim if succeeds { lists_the_seasons_shipments(result.shipments, db, id) }

  claim if succeeds {
    every it in result.shipments { has_its_markets_times(it, db, now, id) }
  }

  // A warning's mail lists the shipments that are marked as its reader's.
  claim if succeeds {
    every it in result.shipments { it.is_mine == db.manages(user_id, it.market_id) }
  }

  season = access.season(db, id)
  supply = db.supply(id, season, now)
  rows = db.shipments.all_with_key(it => it.season, id).to_list()
  shipments = rows.map(((shipment_id, saved)) => planned(user_id, db, supply, shipment_id, saved))

  // This is much quicker to prove before the sort.
  prove lists_the_seasons_shipments(shipments, db, id)
  Plan {
    id,
    name: season.name,
    supply,
    packing: season.packing,
    loading: db.loading(id, season.packing.size),
    shipments: shipments.sorted_by(shipment => shipment.booking.sails()),
  }
}

fn planned(user_id: Str, db: State, supply: Supply, id: Str, saved: Shipment) -> PlannedShipment {
  claim result.id == id and result.market_id == saved.market_id
  claim result.week == saved.week and result.booking == saved.booking

  market = access.shipping_market(db, saved.market_id)
  PlannedShipment {
    id,
    market_id: saved.market_id,
    market: market.name,
    market_days: market.sailing_days,
    voyage_days: if supply.has_ended(saved.week) {
      market.days_before(supply.calendar.monday(saved.week + 1))
    } else {
      market.sailing_days
    },
    week: saved.week,
    booking: saved.booking,
    is_mine: db.manages(user_id, saved.market_id),
    note: access.note(db, user_id, id),
  }
}

spec fn has_the_seasons_stock(plan: Plan, db: State, now: Moment, id: Str) -> Bool {
  season = db.seasons.row(id) else return false
  db.is_supply_of(plan.supply, id, now)
    and plan.packing == season.packing
    and plan.loading.size == season.packing.size
    and every week in 0..plan.loading.size {
      plan.loading[..week + 1].sum() == db.loaded_by(id, week)
    }
}

// New dates go by today's sailing time. So does a shipment's arrival, until its week has ended, and
// from then on that goes by the time as the next Monday began.
spec fn has_its_markets_times(shown: PlannedShipment, db: State, now: Moment, id: Str) -> Bool {
  season = db.seasons.row(id) else return false
  market = db.markets.row(shown.market_id) else return false
  shown.market_days == market.sailing_days
    and if season.is_past(shown.week, now) {
      any monday: Date {
        monday.day_number() == season.starts.day_number() + 7 * (shown.week + 1)
          and shown.voyage_days == market.days_before(monday)
      }
    } else {
      shown.voyage_days == market.sailing_days
    }
}

// Each of the season's shipments is listed once, as it's saved, and no other is.
spec fn lists_the_seasons_shipments(listed: [PlannedShipment], db: State, season_id: Str) -> Bool {
  (every it in listed {
    db.shipments.row(it.id)
      == Shipment { season_id, market_id: it.market_id, week: it.week, booking: it.booking }
  })
    and (every id: Text {
      if db.shipments.row(id)?.season_id == season_id {
        any it in listed { it.id == id }
      }
    })
    and (every i in 0..listed.size {
      every j in 0..i { listed[i].id != listed[j].id }
    })
}
