// What a market's new sailing time does to its shipments, and to the arrivals that they show.
import sim
import tasks
import test_tabs { css }
import server/scenarios { becomes_true, kill, start, wait }
import ../share/booking { Booking }
import ./helpers/accounts { id_of }
import ./helpers/board { Board, changing, march, set_up, to_japan }
import ./helpers/screens { fill_in, open_form, open_preview, open_shipments, table_column, verdict }
import ./helpers/set_ups { busy_board }
import ./main { play }

with scenarios

// Japan's 300 trays sail on 3 March, to arrive on the 17th.
fn one_sailing() -> Board {
  board = set_up()
  _ = board.ship_to_japan(march(17), 300)
  board
}

// Before a shipment's week has ended

test "a new sailing time moves no shipment, and is needed for any new date" {
  play(() => {
    (board, booking) = (set_up(), to_japan(march(22), 400))
    id = board.ship_to_japan(march(22), 400)
    board.retime(:japan, 21)
    expect board.ship_to_japan(march(29), 1) fails e and e.message.contains("now takes 21 days")
    expect board.ann.send(changing(id, booking, to_japan(march(29), 400))) fails e
      and e.message.contains("now takes 21 days")
    _ = board.ann.send(changing(id, booking, to_japan(march(22), 300)))
    expect board.plan().loading == [0, 300, 0, 0, 0, 0]
  })
}

test "an open form follows a new sailing time" with test_tabs {
  play(() => {
    board = busy_board()
    tab = fill_in(board, board.ann, "2027-03-22", "100")
    board.retime(:japan, 15)
    expect becomes_true(
      15s,
      () => verdict(tab)[0] == "Loads in week 1, sailing on 7 Mar for 15 days.",
    )
    tab.click("Promise trays")
    expect board.plan().loading[0] == 500
  })
}

test "a new sailing time is pointed out, and used only when the manager asks" with test_tabs {
  play(() => {
    board = busy_board()
    board.retime(:japan, 17)
    tab = open_shipments(board, board.ann)
    tab.click("Change Japan's arrival on 29 Mar")
    tab.type("Trays", "750")
    tab.click("Save")
    expect table_column(tab, 5)[1] == "29 Mar Now 1 Apr" and board.plan().loading[2] == 750
    tab.click("Change Japan's arrival on 29 Mar")
    tab.click("Count back again")
    tab.click("Save")
    expect table_column(tab, 5)[1] == "29 Mar" and board.plan().loading[1] == 750
  })
}

type Touch = nothing | new_date | old_date_again | counted_back | counted_back_and_retyped

test "a form saves the time that it shows, which is today's just if it has new dates"
    with test_tabs {
  (touch, changes_while_open) = (each(Touch.all), each(false, true))
  play(() => {
    board = busy_board()
    board.retime(:japan, 17)
    tab = open_shipments(board, board.ann)
    tab.click("Change Japan's arrival on 29 Mar")
    if touch is :counted_back | :counted_back_and_retyped { tab.click("Count back again") }
    if touch is not :nothing | :counted_back { tab.type("Arrival", "2027-03-30") }
    if touch is :old_date_again | :counted_back_and_retyped { tab.type("Arrival", "2027-03-29") }
    if changes_while_open { board.retime(:japan, 18) }
    wait(15s)

    days_today = if changes_while_open { 18 } else { 17 }
    days = if touch is :nothing | :old_date_again { 14 } else { days_today }
    expect verdict(tab)[0].ends_with("for {days} days.")
    tab.type("Trays", "750")
    tab.click("Save")
    arrives = march(if touch is :new_date { 30 } else { 29 })
    expect board.plan().shipments[1].booking == Booking { arrives, sailing_days: days, trays: 750 }
  })
}

test "a form saves the time that it shows when its manager takes another device's" with test_tabs {
  play(() => {
    board = one_sailing()
    board.retime(:japan, 15)
    tab = open_shipments(board, board.ann)
    tab.click("Change Japan's arrival on 17 Mar")
    tab.type("Trays", "250")
    was = board.first_shipment(:japan)
    _ = board.ann.send(changing(was.id, was.booking, Booking { ..was.booking, sailing_days: 15 }))
    wait(15s)
    board.retime(:japan, 16)
    wait(15s)
    tab.click("Count back again")
    tab.click("Save")
    tab.click("Use theirs")
    shown = copy verdict(tab)[0]
    tab.click("Save")
    expect board.plan().shipments[0].booking
      == Booking { ..was.booking, sailing_days: 15, trays: 250 }
    expect shown == "Loads in week 1, sailing on 2 Mar for 15 days."
  })
}

test "the download has the day on which a slower sailing now arrives" with test_tabs {
  play(() => {
    board = busy_board()
    board.retime(:japan, 17)
    tab = open_shipments(board, board.ann)
    tab.click("Download")
    expect tab.downloads()[0].text().lines()[2..4] == [
      "Japan,800,3,2027-03-15,2027-03-29,Covered,,2027-04-01",
      "Spain,2000,4,2027-03-22,2027-04-22,Covered,,",
    ]
  })
}

test "every screen that gives a shipment's old arrival gives its new one too" with test_tabs {
  (days, due) = each((13, "29 Mar"), (17, "2 Apr"))
  play(() => {
    board = set_up()
    _ = board.ship_to_japan(march(30), 10)
    board.estimate([0, 0, 0, 0, 0, 0])
    board.retime(:japan, days)
    tab = board.pat.open_tab("/seasons/{board.season}{each("", "/shipments", "/packing")}")
    if tab.is_visible(css("input[type=search]")) {
      tab.type(css("input[type=search]"), due)
      wait(5s)
    }

    mentions = tab.texts(css("td, li, p")).filter(it => it.contains("30 Mar"))
    expect not mentions.is_empty() and mentions.all(it => it.contains(due))
  })
}

test "a shipment loads in the week that's offered, though the sailing time has changed"
    with test_tabs {
  play(() => {
    board = busy_board()
    board.retime(:japan, 17)
    tab = open_shipments(board, board.ann)
    tab.click("Change Japan's arrival on 29 Mar")
    tab.type("Trays", "1500")
    tab.click("Load it all in week 5")
    expect verdict(tab)[0] == "Loads in week 5, sailing on 29 Mar for 17 days."
    tab.click("Save")
    expect board.plan().loading == [400, 0, 0, 2000, 1500, 700]
  })
}

// With 7 or 21 days, one of the weeks gives the arrival that the shipment already has.
test "each week that's picked is the one that loads, on the ship's own weekday" with test_tabs {
  (days, first, second) = (each(7, 14, 17, 21), each(1, 2, 3), each(1, 3))
  play(() => {
    board = set_up()
    _ = board.ship_to_japan(march(30), 10)  // It sails on the Tuesday of week 3.
    board.retime(:japan, days)
    tab = open_shipments(board, board.ann)
    tab.click("Change Japan's arrival on 30 Mar")
    for week in [first, second] {
      tab.click(css("dialog .week-bar:nth-child({week + 1})"))
      expect verdict(tab)[0].starts_with("Loads in week {week + 1}, sailing on {2 + 7 * week} Mar")
    }

    tab.click("Save")
    booking = board.plan().shipments[0].booking
    expect booking.sails() == march(2 + 7 * second) and booking.sailing_days == days
  })
}

// Once its week has ended

// Returns the first shipment's arrival and status in the list, and "Now arrives" in the download.
fn listed(board: Board) -> List<Text> {
  tab = open_shipments(board, board.ann)
  tab.click("Download")
  row = copy tab.downloads().last()?.text().lines()[1] else never
  shown = [table_column(tab, 5)[0], table_column(tab, 6)[0], Text(row.cut_last(',').1 else never)]
  tab.close()
  shown
}

test "a shipment at sea keeps the arrival that it had as it sailed" with test_tabs {
  play(() => {
    board = one_sailing()
    board.retime(:japan, 28)
    wait(24h * 7)
    expect listed(board) == ["17 Mar Now 31 Mar", "Sailed", "2027-03-31"]
    wait(24h * 7)
    board.retime(:japan, 20)
    expect listed(board) == ["17 Mar Now 31 Mar", "Sailed", "2027-03-31"]
    kill()
    start([])
    expect listed(board) == ["17 Mar Now 31 Mar", "Sailed", "2027-03-31"]
  })
}

test "no later change to its market makes it forget the time that a shipment sailed with"
    with test_tabs {
  play(() => {
    board = one_sailing()
    board.retime(:japan, 28)
    wait(24h * 7)
    board.retime(:japan, 20)
    board.retime(:japan, 14)
    board.change_japan(japan => { japan.name = "Nippon" })
    board.change_japan(japan => japan.manager_ids.push(id_of(board.pat, "bo")))
    tab = open_shipments(board, board.ann)
    expect [1, 5, 6].map(it => table_column(tab, it)[0])
      == ["Nippon", "17 Mar Now 31 Mar", "Sailed"]
  })
}

test "a ship that has landed gains no other arrival when its week falls short" with test_tabs {
  play(() => {
    board = one_sailing()
    wait(24h * 21)
    board.retime(:japan, 28)
    board.estimate([299, 2000, 500, 0, 1500, 0])
    expect listed(board) == ["17 Mar", "Short", ""]
    tab = open_form(board, :japan, "17 Mar")
    expect tab.texts(css(".shortfall small")) == ["Arrives 17 Mar · ann"]
    expect tab.value("Arrival") == "2027-03-17" and not tab.screen().contains("31 Mar")
    tab.click("Make it 299")
    tab.click("Save")
    expect board.plan().loading[0] == 299 and listed(board) == ["17 Mar", "Sailed", ""]
  })
}

test "a new time reaches a shipment until its Sunday is over in New Zealand" {
  (after, due) = each((145h, 31), (146h, 17))  // It's then 11 pm on Sunday there, or midnight.
  play(() => {
    board = one_sailing()
    wait(after)
    board.retime(:japan, 28)
    wait(2h)
    expect board.plan().shipments[0].due() == march(due)
  })
}

test "the alert, the form and the cuts all give the arrival that a shipment sailed with"
    with test_tabs {
  days_today = each(14, 20, 28)
  play(() => {
    board = one_sailing()
    board.retime(:japan, 28)
    wait(24h * 7)
    board.retime(:japan, days_today)
    board.estimate([299, 2000, 500, 0, 1500, 0])
    expect open_preview(board).texts(css("dialog .cuts td:nth-child(3)")) == ["31 Mar"]
    _ = board.propose()
    tab = open_form(board, :japan, "17 Mar")
    expect tab.texts(css(".ask td:nth-child(2)")) == ["31 Mar"]
    expect tab.texts(css(".shortfall small")) == ["Arrives 17 Mar, now 31 Mar · ann"]
    expect tab.texts(css(".new-arrival"))
      == ["The sailing took 28 days when its week ended, which makes its arrival 31 Mar."]
  })
}

test "new dates use today's time, and only a new week changes how long the sailing takes"
    with test_tabs {
  (arrival, explanation, shown): (Str, List<Text>, List<Text>) = each(
    ("2027-03-30", [], ["30 Mar", "Loading", ""]),
    (
      "2027-03-24",
      ["The sailing took 28 days when its week ended, which makes its arrival 1 Apr."],
      ["24 Mar Now 1 Apr", "Short", "2027-04-01"],
    ),
  )
  play(() => {
    board = one_sailing()
    board.retime(:japan, 28)
    wait(24h * 7)
    board.retime(:japan, 20)
    board.estimate([0, 2000, 500, 0, 1500, 0])
    tab = open_form(board, :japan, "17 Mar")
    tab.type("Arrival", arrival)
    expect tab.texts(css(".new-arrival")) == explanation
    tab.click("Save")
    expect board.plan().shipments[0].booking.sailing_days == 20 and listed(board) == shown
  })
}

test "counting back again clears the mark of a short week that has ended" with test_tabs {
  play(() => {
    board = one_sailing()
    board.retime(:japan, 15)
    wait(24h * 7)
    board.estimate([299, 2000, 500, 0, 1500, 0])
    tab = open_form(board, :japan, "17 Mar")
    tab.click("Count back again")
    tab.click("Save")
    expect listed(board) == ["17 Mar", "Short", ""]
  })
}
