// A season's plan, which everyone who is signed in may read.
import server/backend { Now, User }
import ../share/plan { Plan, PlannedShipment }
import ../share/supply { Supply }
import ./access
import ./markets
import ./state { Shipment, State }

export query get(user: User, db: State, now: Now, id: Text) -> Plan {
  shown_to(user.id, db, now, id)
}

pub fn shown_to(user_id: Str, db: State, now: Moment, id: Str) -> Plan {
  season = access.season(db, id)
  supply = db.supply(id, season, now)
  rows = db.shipments.all_with_key(it => it.season, id).to_list()
  shipments = rows.map(((shipment_id, saved)) => planned(user_id, db, supply, shipment_id, saved))
  Plan {
    id,
    name: season.name,
    supply,
    packing: season.packing,
    loading: db.loading(id, season.packing.size),
    shipments: shipments.sorted_by(shipment => shipment.booking.sails()),
  }
}

fn planned(user_id: Str, db: State, supply: Supply, id: Str, saved: Shipment) -> PlannedShipment {
  market = db.markets.get(saved.market_id) else panic("a shipment's market exists")
  PlannedShipment {
    id,
    market_id: saved.market_id,
    market: market.name,
    managers: markets.manager_names(db, market),
    days_now: if supply.has_sailed(saved.week) {
      saved.booking.sailing_days
    } else {
      market.sailing_days
    },
    week: saved.week,
    booking: saved.booking,
    is_mine: db.manages(user_id, saved.market_id),
    note: access.note(db, user_id, id),
  }
}
