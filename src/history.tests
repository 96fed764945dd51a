import calls { Edit, Seen }
import test_tabs { css }
import time { Date }
import server/scenarios { move_clock }
import ../share/booking { Booking, ShipmentDetails }
import ./helpers/accounts { invited, signed_in }
import ./helpers/board { changing, latest_change, march, set_up, to_japan }
import ./main { play }
import ./markets
import ./seasons { SeasonDetails }
import ./shipments

test "a manager reads who did what, newest first and a page at a time" with scenarios, test_tabs {
  play(() => {
    (planner, tab) = (signed_in("admin"), invited("ann").0.open_tab("/history"))
    expect tab.is_visible("Nothing has happened yet.")
    for number in 1..=52 {
      _ = planner.send(
        Server.seasons.add("Crop {number}", Date { year: 2027, month: 3, day: 1 }, 1)
      )
    }

    tab.reload()
    expect tab.count(css(".history p")) == 50
    expect tab.texts(css(".history p"))[0] == "Admin started the season Crop 52."
    tab.click("Older changes")
    expect tab.texts(css(".history p"))
      == ["Admin started the season Crop 2.", "Admin started the season Crop 1."]
  })
}

test "each change has one line, and a refusal or a note has none" with scenarios {
  play(() => {
    (board, booking) = (set_up(), to_japan(march(29), 300))
    id = board.ship_to_japan(march(22), 400)
    expect board.ship_to_japan(march(22), 9000) fails e and e.kind is :invalid
    _ = board.ann.send(changing(id, to_japan(march(22), 400), booking))
    noted = ShipmentDetails { booking, note: "At $41" }
    _ = board.ann.send(Server.shipments.update(id, Edit.of(ShipmentDetails { booking }, noted)))
    board.ann.send(Server.shipments.cancel(id, Seen.of(noted)))
    renaming =
      Edit.of(SeasonDetails { name: "Gold", weeks: 6 }, SeasonDetails { name: "Red", weeks: 7 })
    _ = board.pat.send(Server.seasons.update(board.season, renaming))
    spain = Seen.of(board.pat.send(Server.markets.list())[1].details)
    board.pat.send(Server.markets.delete(board.spain, spain))
    move_clock(24h)
    board.pat.send(Server.seasons.delete(board.season, Seen.of(board.plan().packing)))

    changes = board.bo.send(Server.history.list(none)).items.reversed()
    expect changes.map(it => "{time.date(it.at).day} {it.subject}: {it.author} {it.text}") == [
      "1 Gold: pat started the season Gold.",
      "1 Japan: pat added the market Japan (14 days, managed by ann).",
      "1 Spain: pat added the market Spain (31 days, managed by bo).",
      "1 Gold: pat revised 4 weeks of the estimate, taking the crop from 0 to 5,000 trays.",
      "1 Gold: ann planned Japan's 400 trays (loading in week 2, arriving 22 Mar).",
      "1 Gold: ann changed Japan's 400 trays (loading in week 2, arriving 22 Mar) to 300 trays (loading in week 3, arriving 29 Mar).",
      "1 Gold: ann cancelled Japan's 300 trays (loading in week 3, arriving 29 Mar).",
      "1 Red: pat changed Gold (6 weeks) to Red (7 weeks).",
      "1 Spain: pat deleted the market Spain.",
      "2 Red: pat deleted the season Red.",
    ]
  })
}

test "a shipment that's only counted back again has a line that says so" with scenarios {
  play(() => {
    (board, booking) = (set_up(), to_japan(march(29), 300))
    id = board.ship_to_japan(march(29), 300)
    board.retime(:japan, 12)
    _ = board.ann.send(changing(id, booking, Booking { ..booking, sailing_days: 12 }))
    expect latest_change(board.bo).ends_with(" Its sailing now takes 12 days, and not 14.")
  })
}

test "no two different changes to a shipment read alike" with scenarios {
  play(() => {
    (board, booking) = (set_up(), to_japan(march(29), 10))
    var lines = Set<Text>()
    for sailing_days in [14, 13, 12] {
      for (day, trays) in [(29, 10), (29, 11), (30, 10)] {
        board.retime(:japan, 14)
        id = board.ship_to_japan(march(29), 10)
        board.retime(:japan, sailing_days)
        _ = board.ann.send(changing(id, booking, Booking {
          arrives: march(day),
          sailing_days,
          trays,
        }))

        is_new = lines.add(latest_change(board.bo))
        expect is_new
      }
    }
  })
}
