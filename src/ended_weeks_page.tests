// What the page offers, and warns of, once a week has ended. shortfall_alert.tests has what the
// alert says of such a week, and sailing_times.tests the arrivals that its shipments show.
import test_tabs { BrowserTab, css }
import server/scenarios { becomes_true, move_clock, wait }
import ../share/booking { Booking }
import ../share/plan { PlannedShipment }
import ./helpers/board { Board, april, cancelling, changing, march, set_up }
import ./helpers/screens {
  open_estimate, open_form, open_shipments, open_stock, question, table_column, verdict,
}
import ./helpers/set_ups { one_shared_week, one_tray_short, two_full_weeks, two_short_weeks }
import ./main { play }

with scenarios

// The form of a shipment whose week has ended

fn ended_notice(tab: BrowserTab) -> List<Text> { tab.texts(css(".past-week p")) }

// Every button but those that close the form, save it or pick a week on the chart.
fn form_buttons(tab: BrowserTab) -> List<Text> {
  tab.texts(css("dialog.booking form button:not(.week-bar)"))
    .filter(it => it != "Close" and it != "Save")
}

fn week_bar(week: Int) -> Text { "dialog .week-bar:nth-child({week + 1})" }

fn weeks_offered(tab: BrowserTab) -> List<Int> {
  [0, 1, 2, 3, 4, 5].filter(week => not tab.is_disabled(css(week_bar(week))))
}

test "the form says that one tray can come off, and offers that cut alone" with test_tabs {
  play(() => {
    board = one_tray_short(24h * 7)
    tab = open_form(board, :japan, "17 Mar")
    expect ended_notice(tab)
      == ["Week 1 has ended and is missing 1 tray, so at most 1 tray can come off."]
    expect form_buttons(tab) == ["Make it 399"] and weeks_offered(tab) == [0]
    expect not tab.has_text(css("dialog.booking"), "Pick a week")
    tab.press_in(css(week_bar(0)), "right")
    expect tab.value("Arrival") == "2027-03-17"

    tab.type("Trays", "398")
    expect verdict(tab)[1..]
      == ["It would take 2 trays off week 1 (1 Mar), which has ended and is missing 1 tray."]
    expect tab.name_of(css(week_bar(0))) == "Week 1, 1 Mar: 1 short"
    tab.type("Arrival", "2027-03-31")
    expect verdict(tab)[1].starts_with("It would take 400 trays off week 1")
    tab.type("Trays", "")
    expect verdict(tab).size == 1 and form_buttons(tab) == ["Make it 399"]

    tab.click("Make it 399")
    tab.click("Save")
    expect table_column(tab, 6) == ["0", "0", "0", "0", "0", "0"]
    tab.click("Shipments")
    expect [2, 5, 6].map(it => table_column(tab, it)[0]) == ["399", "17 Mar", "Sailed"]
  })
}

test "a short week that's missing nothing names the week to put right" with test_tabs {
  play(() => {
    board = two_short_weeks()
    tab = open_form(board, :spain, "10 Apr")
    expect form_buttons(tab) == ["Make it 80"]
    tab.click("Make it 80")
    tab.click("Save")
    tab.click("Change Spain's arrival on 10 Apr")
    expect ended_notice(tab) == [
      "Week 2 has ended and is missing no trays, so none can come off. The week to put right is week 1 (1 Mar).",
    ]
    expect form_buttons(tab).is_empty() and weeks_offered(tab) == [1]
  })
}

test "a shipment whose week is missing all of it is offered a cancellation, and weeks with room"
    with test_tabs {
  play(() => {
    board = one_shared_week()
    board.estimate([400, 50, 150, 0, 0, 0])
    tab = open_form(board, :spain, "3 Apr")
    expect ended_notice(tab) == [
      "Week 1 has ended and is missing 100 trays, so this shipment's 100 trays can come off. To give up all of it, cancel it.",
    ]
    expect form_buttons(tab) == ["Cancel shipment"] and weeks_offered(tab) == [0, 1, 2, 3, 4, 5]
    tab.type("Trays", "150")
    expect weeks_offered(tab) == [0, 2, 3, 4, 5]
    tab.click(css(week_bar(2)))
    tab.click("Save")
    expect board.plan().loading == [400, 0, 150, 0, 0, 0]
  })
}

test "an open form follows a colleague's cuts" with test_tabs {
  play(() => {
    board = one_shared_week()
    tab = open_form(board, :spain, "3 Apr")
    board.resize(:japan, 340)
    expect becomes_true(15s, () => form_buttons(tab) == ["Make it 60"])
    board.resize(:japan, 300)
    expect becomes_true(
      15s,
      () => ended_notice(tab) == ["This shipment has sailed, so it can't be changed."],
    )
    tab.type("Trays", "500")
    expect form_buttons(tab).is_empty() and weeks_offered(tab) == [0]
  })
}

// It's week 3. Spain's 100 trays sail on the Wednesday of week 2, which is missing all, some or
// none of them. Counted back again, they'd load in week 3, 2 or 1. That's only offered if the time
// changed before their week ended.
test "whatever the form offers for a past week is saved" with test_tabs {
  set_time_limit(5m)
  (packed, days) = (each(0, 70, 100), each(26, 30, 34))
  (arrival, trays) = each(("04-10", "100"), ("04-10", "1"), ("04-10", "500"), ("04-20", "500"))
  (offer, changes_late) = (each(0, 1, 2), each(false, true))
  play(() => {
    board = two_full_weeks()
    if changes_late { wait(24h * 14) }
    board.retime(:spain, days)
    if not changes_late { wait(24h * 14) }
    board.estimate([90, packed, 200, 400, 0, 0])
    tab = open_form(board, :spain, "10 Apr")
    tab.type("Arrival", "2027-{arrival}")
    tab.type("Trays", trays)
    expect form_buttons(tab).size <= 3
    label = form_buttons(tab).get(offer) else return
    tab.click(label)
    tab.click(if label == "Cancel shipment" { "Give them up" } else { "Save" })
    expect tab.count(css("dialog.booking")) == 0
  })
}

// The cut that's offered for an open week, which leaves out what the ended ones are missing

fn offered_cuts(tab: BrowserTab) -> List<Text> { tab.texts(css(".verdict button")) }

test "the cut that's offered leaves out what a week that has ended must give up" with test_tabs {
  play(() => {
    board = set_up()
    _ = (board.ship_to_japan(march(17), 1000), board.ship_to_spain(april(10), 500))
    wait(24h * 7)
    board.estimate([900, 450, 500, 0, 1500, 0])
    tab = open_form(board, :spain, "10 Apr")
    expect offered_cuts(tab) == ["Make it 450"]
    expect verdict(tab)[1..] == [
      "Its week is still 150 trays short.",
      "100 of those 150 must come off weeks that have ended.",
    ]
    tab.click("Make it 450")
    tab.click("Save")

    tab.click("Change Spain's arrival on 10 Apr")
    expect offered_cuts(tab).is_empty()
    expect verdict(tab)[1..]
      == ["Its week is still 100 trays short.", "All of that must come off weeks that have ended."]
    board.resize(:japan, 900)
    expect board.plan().supply.stock[..2] == [0, 0]

    // He may still type a larger cut.
    tab.type("Trays", "350")
    tab.click("Save")
    expect board.plan().loading[1] == 350
  })
}

type Packs = Int where 0 <= it <= 14
type WeeksEnded = Int where 0 <= it <= 2

// Japan loads 10 trays in each of weeks 1 and 2, and Spain 30 in week 3. Japan puts the weeks that
// have ended right after Bo has taken whatever he's offered.
test "an offered cut covers its week, with no tray to spare, once the past weeks are put right" (
  first: Packs,
  second: Packs,
  third: Packs,
  weeks_ended: WeeksEnded,
) with test_tabs {
  set_time_limit(5m)
  play(() => {
    board = set_up()
    _ = (board.ship_to_japan(march(17), 10), board.ship_to_japan(march(24), 10))
    _ = board.ship_to_spain(april(17), 30)
    move_clock(24h * 7 * weeks_ended)
    board.estimate([first, second, 21 + third, 0, 0, 0])
    short_before = max(0, -board.plan().supply.stock[2])

    tab = open_shipments(board, board.bo)
    tab.click("Change Spain's arrival on 17 Apr")
    (said, offer) = (verdict(tab)[2..].join(""), offered_cuts(tab).first().map(it => Text(it)))
    if offer is some(label) { tab.click(label) }
    tab.click("Save")

    given_up = put_right(board, weeks_ended)
    left = board.plan().supply.stock[2]
    expect if offer is none { left >= 0 } else { left == 0 }
    expect said
      == if short_before == 0 or given_up == 0 {
        ""
      } else if given_up < short_before {
        "{given_up} of those {short_before} must come off weeks that have ended."
      } else {
        "All of that must come off weeks that have ended."
      }
  })
}

// Takes a tray at a time off each of Japan's first weeks until it isn't short, and counts them.
fn put_right(board: Board, weeks: Int) -> Int {
  var given_up = 0
  for week in 0..weeks {
    while board.plan().supply.stock[week] < 0 {
      PlannedShipment { id, booking, .. } =
        board.plan().shipments.first_where(it => it.week == week) else never
      if booking.trays == 1 {
        board.ann.send(cancelling(id, booking))
      } else {
        _ = board.ann.send(changing(id, booking, Booking { ..booking, trays: booking.trays - 1 }))
      }

      given_up += 1
    }
  }

  given_up
}

test "a shipment that's delayed out of a past week is offered a cut by what's then missing"
    with test_tabs {
  play(() => {
    board = one_shared_week()
    board.estimate([380, 70, 0, 0, 0, 0])  // Week 1 is missing Spain's 100 trays, and 20 more.
    tab = open_form(board, :spain, "3 Apr")
    tab.type("Arrival", "2027-04-10")
    expect offered_cuts(tab) == ["Make it 70"]
    expect verdict(tab)[2] == "20 of those 50 must come off weeks that have ended."
  })
}

test "no week has ended in a season that's still to come" with test_tabs {
  play(() => {
    board = set_up().in_new_season("Green", 2, starts: march(15))
    board.estimate([500, 0])
    _ = board.ship_to_japan(march(31), 500)
    board.estimate([380, 0])
    tab = open_form(board, :japan, "31 Mar")
    expect tab.count(css(".week-bar.ended, .week-bar .fill-ended, .missing, .past-week")) == 0
    expect verdict(tab)[1..] == ["Its week is still 120 trays short."]
    expect offered_cuts(tab) == ["Make it 380"]
  })
}

// The warnings that trays can't be put back

const for_good = "can't be put back, and should come off only if they never sailed."
const stay_cut = "stay cut, and may be shown as free even if they sailed."

test "a mistyped past week brings a warning before its cut, and before it's corrected"
    with test_tabs {
  play(() => {
    board = set_up()
    _ = board.ship_to_japan(march(17), 1000)
    wait(24h * 7)
    board.estimate([100, 0, 0, 0, 0, 0])
    _ = board.propose()

    ann = open_stock(board, board.ann)
    ann.click("Change Japan's arrival on 17 Mar")
    expect ann.has_text(css("dialog.booking"), for_good)
    ann.click("Close")
    ann.click("Accept Japan's cuts")
    expect question(ann).contains("It takes 900 trays off weeks that have ended.")
    expect question(ann).contains(for_good)
    ann.click("Make the cuts")
    expect board.plan().loading[0] == 100

    planner = open_estimate(board)
    planner.type("Trays packed in week 2", "50")
    expect not planner.has_text(css("main"), "sailed")
    planner.type("Trays packed in week 1", "1,000")
    expect planner.texts(css(".raised"))
      == ["This raises week 1, which has ended. Any trays cut from its shipments {stay_cut}"]
    planner.click("Save estimate")
    expect board.plan().packing == [1000, 50, 0, 0, 0, 0]
    expect not planner.has_text(css("main"), "sailed")
  })
}

test "an acceptance only warns of the trays that it takes off weeks that have ended"
    with test_tabs {
  play(() => {
    board = set_up()
    _ = (board.ship_to_japan(march(17), 100), board.ship_to_japan(march(24), 400))
    _ = board.ship_to_spain(april(10), 100)
    wait(24h * 7)
    board.estimate([0, 400, 500, 0, 1500, 0])
    _ = board.propose()
    (ann, bo) = (open_stock(board, board.ann), open_stock(board, board.bo))
    ann.click("Accept Japan's cuts")
    expect question(ann)
      == "Cut 180 trays from Japan? This cancels 1 shipment. It takes 100 trays off weeks that have ended. Trays that come off a week that has ended {for_good} Not now Make the cuts"
    bo.click("Accept Spain's cuts")
    expect question(bo)
      == "Cut 20 trays from Spain? Its shipments keep their dates and notes. Not now Make the cuts"
  })
}

type Way = cutting | cancelling | accepting

// Japan's 100 trays load in week 2, which packs none of them. It isn't the only week that's short.
fn nothing_packed() -> Board {
  board = set_up()
  _ = (board.ship_to_spain(april(3), 100), board.ship_to_japan(march(24), 100))
  board.estimate([0, 0, 0, 0, 0, 0])
  _ = board.propose()
  board
}

// Goes as far as the last press, and returns that button's label.
fn begin(tab: BrowserTab, way: Way) -> Text {
  tab.click(
    if way is :accepting { "Accept Japan's cuts" } else { "Change Japan's arrival on 24 Mar" }
  )
  match way {
    :cutting => tab.type("Trays", "40")
    :cancelling => tab.click("Cancel shipment")
    :accepting => {}
  }

  match way {
    :cutting => "Save"
    :cancelling => "Give them up"
    :accepting => "Make the cuts"
  }
}

fn is_warned(tab: BrowserTab, way: Way) -> Bool {
  if way is :cutting { return tab.has_text(css("dialog.booking"), for_good) }
  question(tab).contains(for_good)
}

test "however trays come off, their manager is warned just if their week has ended" with test_tabs {
  (way, weeks_ended) = (each(Way.all), each(0..=3))
  play(() => {
    board = nothing_packed()
    move_clock(24h * 7 * weeks_ended)
    tab = open_stock(board, board.ann)
    last_press = begin(tab, way)
    expect is_warned(tab, way) == (weeks_ended >= 2)
    tab.click(last_press)
    expect board.plan().loading[1] == if way is :cutting { 40 } else { 0 }
  })
}

test "a manager is warned though the week only ends while they're deciding" with test_tabs {
  way = each(Way.all)
  play(() => {
    board = nothing_packed()
    move_clock(24h * 7 + 145h + 55m)  // It's five minutes to midnight on Sunday there.
    tab = open_stock(board, board.ann)
    last_press = begin(tab, way)
    expect not is_warned(tab, way)
    wait(6m)
    if way is not :cutting {
      expect question(tab).is_empty()
      tab.click(if way is :accepting { "Accept Japan's cuts" } else { "Cancel shipment" })
    }

    expect is_warned(tab, way) and board.plan().loading[1] == 100
    tab.click(last_press)
    expect board.plan().loading[1] == if way is :cutting { 40 } else { 0 }
  })
}

type Revision = lower | same | higher

test "the planner is warned just while an estimate raises a week that has ended" with test_tabs {
  set_time_limit(2m)
  weeks_ended = each(0..=3)
  play(() => {
    board = set_up()
    move_clock(24h * 7 * weeks_ended)
    tab = open_estimate(board)
    for first in Revision.all {
      for second in Revision.all {
        tab.type("Trays packed in week 1", "{999 + Int(first)}")
        tab.type("Trays packed in week 2", "{1999 + Int(second)}")
        expect tab.has_text(css("main"), stay_cut)
          == ((first is :higher and weeks_ended >= 1) or (second is :higher and weeks_ended >= 2))
      }
    }
  })
}

test "the planner's warning names each raised week that has ended, and no other" with test_tabs {
  play(() => {
    board = set_up()
    wait(24h * 14)
    tab = open_estimate(board)
    for at, trays in [1001, 2001, 501] { tab.type("Trays packed in week {at + 1}", "{trays}") }
    expect tab.texts(css(".raised")) == [
      "This raises weeks 1 and 2, which have ended. Any trays cut from their shipments {stay_cut}",
    ]
  })
}
