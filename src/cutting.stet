// Makes the cuts that a manager has accepted. The proofs of the store's rules can't see into the
// loop, so its claims say all that they need to know.
import server/backend { Tx }
import ../share/booking { Booking }
import ../share/calendar { max_weeks }
import ../share/cuts { Cut }
import ../share/settling { off_by, off_in }
import ./access
import ./entitlements { are_made, is_cut, is_unchanged }
import ./history
import ./rules
import ./shipments
import ./state { Shipment, State }

// Each shipment keeps its dates and its note.
pub fn make_cuts(edit db: State, edit tx: Tx, season_id: Str, asked: [Cut]) {
  proved require db.seasons.has(season_id)
    and every cut in asked { is_unchanged(db, season_id, cut) }
  claim succeeds and are_made(old db, db, asked)
  claim every cut in asked { was_sound(old db, cut.shipment_id) }
  claim have_come_off(old db, db, season_id, asked)
  claim history.only_grew(old db, db, old tx.user_id)
  claim are_recorded(old db, db, asked)
  claim rules.weeks_add_up(old db, db)
  claim rules.shipments_are_counted_back(old db, db)
  claim rules.notes_follow_their_shipments(old db, db)

  for done, cut in asked {
    invariant are_made(old db, db, asked[..done])
    invariant every it in asked[..done] { was_sound(old db, it.shipment_id) }
    invariant have_come_off(old db, db, season_id, asked[..done])
    invariant history.only_grew(old db, db, old tx.user_id)
    invariant are_recorded(old db, db, asked[..done])
    invariant db.notes.has_same_origin(old db.notes) and rules.totals_follow(old db, db)

    make_cut(edit db, edit tx, season_id, cut)
  }

  prove every id: Text {
    if db.shipments.row(id) is some(it) { old db.shipments.row(id) == it or db.is_in_its_week(it) }
  }
}

// Whether this season's weeks load less by just these cuts, and no other season's has changed.
pub spec fn have_come_off(before: State, after: State, season_id: Str, asked: [Cut]) -> Bool {
  (every week in 0..max_weeks {
    after.loaded_by(season_id, week) == before.loaded_by(season_id, week) - off_by(asked, week)
  })
    and every slot: (Text, Int) {
      if slot.0 == season_id {
        (after.loaded.row(slot) else 0) == (before.loaded.row(slot) else 0) - off_in(asked, slot.1)
      } else {
        after.loaded.row(slot) == before.loaded.row(slot)
      }
    }
}

// Whether each cut has a new line with the note that its shipment had, and no other new line has a
// note.
pub spec fn are_recorded(before: State, after: State, asked: [Cut]) -> Bool {
  (every cut in asked {
    any id: Text {
      history.is_new_line(before, after, id, before.notes.row(cut.shipment_id))
    }
  })
    and every id: Text {
      identical(after.history.row(id), before.history.row(id))
        or history.is_new_line(before, after, id, none)
        or any cut in asked {
          history.is_new_line(before, after, id, before.notes.row(cut.shipment_id))
        }
    }
}

// Whether a shipment passes `access.sound_shipment`.
spec fn was_sound(db: State, id: Str) -> Bool {
  db.shipments.row(id) is some(it)
    and db.is_in_its_week(it)
    and (db.notes.row(id) is none or db.notes.row(id)?.owner == it.market_id)
}

fn make_cut(edit db: State, edit tx: Tx, season_id: Str, cut: Cut) {
  proved require db.seasons.has(season_id)
  spec slot = (Text(season_id), Int(cut.week))
  claim succeeds and is_unchanged(old db, season_id, cut) and was_sound(old db, cut.shipment_id)
  claim is_cut(old db, db, cut)
    and db.shipments.differs_only_at(old db.shipments, cut.shipment_id)
    and db.notes.differs_only_at(old db.notes, cut.shipment_id)
  claim db.loaded.differs_only_at(old db.loaded, slot)
    and (db.loaded.row(slot) else 0) == (old db.loaded.row(slot) else 0) - cut.off
  claim every week in 0..max_weeks {
    db.loaded_by(season_id, week)
      == (old db).loaded_by(season_id, week) - (if cut.week <= week { Int(cut.off) } else { 0 })
  }

  claim history.only_grew(old db, db, old tx.user_id)
  claim history.gained_a_line(old db, db, old db.notes.row(cut.shipment_id))

  id = cut.shipment_id
  if not db.is_as_asked(season_id, cut) { panic("no shipment is cut twice") }
  saved = access.sound_shipment(db, id)
  market = access.shipping_market(db, saved.market_id)
  if cut.cancels() { return shipments.remove(edit db, edit tx, id, saved, market) }

  booking = Booking { ..saved.booking, trays: cut.left() }
  shipments.replace_with(edit db, edit tx, id, saved, market, Shipment { ..saved, booking })
}
