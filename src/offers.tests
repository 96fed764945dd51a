// The cut that the form offers for a short week that hasn't ended.
import test_tabs { BrowserTab, css }
import server/scenarios { move_clock, wait }
import ../share/booking { Booking }
import ../share/plan { PlannedShipment }
import ./helpers/board { Board, april, cancelling, changing, march, set_up }
import ./helpers/screens { open_form, open_shipments, verdict }
import ./helpers/set_ups { one_shared_week }
import ./main { play }

with scenarios

fn offered_cuts(tab: BrowserTab) -> List<Text> { tab.texts(css(".verdict button")) }

test "the cut that's offered leaves out what a week that has ended must give up" with test_tabs {
  play(() => {
    board = set_up()
    _ = (board.ship_to_japan(march(17), 1000), board.ship_to_spain(april(10), 500))
    wait(24h * 7)
    board.estimate([900, 450, 500, 0, 1500, 0])
    tab = open_form(board, :spain, "10 Apr")
    expect offered_cuts(tab) == ["Make it 450"]
    expect verdict(tab)[1..] == [
      "Its week is still 150 trays short.",
      "100 of those 150 must come off weeks that have ended.",
    ]
    tab.click("Make it 450")
    tab.click("Save")

    tab.click("Change Spain's arrival on 10 Apr")
    expect offered_cuts(tab).is_empty()
    expect verdict(tab)[1..]
      == ["Its week is still 100 trays short.", "All of that must come off weeks that have ended."]
    board.resize(:japan, 900)
    expect board.plan().supply.stock[..2] == [0, 0]

    // He may still type a larger cut.
    tab.type("Trays", "350")
    tab.click("Save")
    expect board.plan().loading[1] == 350
  })
}

type Packs = Int where 0 <= it <= 14
type WeeksEnded = Int where 0 <= it <= 2

// Japan loads 10 trays in each of weeks 1 and 2, and Spain 30 in week 3. Japan puts the weeks that
// have ended right after Bo has taken whatever he's offered.
test "an offered cut covers its week, with no tray to spare, once the past weeks are put right" (
  first: Packs,
  second: Packs,
  third: Packs,
  weeks_ended: WeeksEnded,
) with test_tabs {
  set_time_limit(5m)
  play(() => {
    board = set_up()
    _ = (board.ship_to_japan(march(17), 10), board.ship_to_japan(march(24), 10))
    _ = board.ship_to_spain(april(17), 30)
    move_clock(24h * 7 * weeks_ended)
    board.estimate([first, second, 21 + third, 0, 0, 0])
    short_before = max(0, -board.plan().supply.stock[2])

    tab = open_shipments(board, board.bo)
    tab.click("Change Spain's arrival on 17 Apr")
    (said, offer) = (verdict(tab)[2..].join(""), offered_cuts(tab).first().map(it => Text(it)))
    if offer is some(label) { tab.click(label) }
    tab.click("Save")

    given_up = put_right(board, weeks_ended)
    left = board.plan().supply.stock[2]
    expect if offer is none { left >= 0 } else { left == 0 }
    expect said
      == if short_before == 0 or given_up == 0 {
        ""
      } else if given_up < short_before {
        "{given_up} of those {short_before} must come off weeks that have ended."
      } else {
        "All of that must come off weeks that have ended."
      }
  })
}

// Takes a tray at a time off each of Japan's first weeks until it isn't short, and counts them.
fn put_right(board: Board, weeks: Int) -> Int {
  var given_up = 0
  for week in 0..weeks {
    while board.plan().supply.stock[week] < 0 {
      PlannedShipment { id, booking, .. } =
        board.plan().shipments.first_where(it => it.week == week) else never
      if booking.trays == 1 {
        board.ann.send(cancelling(id, booking))
      } else {
        _ = board.ann.send(changing(id, booking, Booking { ..booking, trays: booking.trays - 1 }))
      }

      given_up += 1
    }
  }

  given_up
}

test "a shipment that's delayed out of a past week is offered a cut by what's then missing"
    with test_tabs {
  play(() => {
    board = one_shared_week()
    board.estimate([380, 70, 0, 0, 0, 0])  // Week 1 is missing Spain's 100 trays, and 20 more.
    tab = open_form(board, :spain, "3 Apr")
    tab.type("Arrival", "2027-04-10")
    expect offered_cuts(tab) == ["Make it 70"]
    expect verdict(tab)[2] == "20 of those 50 must come off weeks that have ended."
  })
}
