// Managers put right a week that has ended, through the page.
import test_tabs { BrowserTab, css }
import server/scenarios { TestClient, becomes_true, wait }
import ./helpers/screens { open_form, open_stock, table_column, verdict }
import ./helpers/set_ups { one_shared_week, one_tray_short, two_full_weeks, two_short_weeks }
import ./main { play }

with scenarios

fn notice(tab: BrowserTab) -> List<Text> { tab.texts(css(".past-week p")) }

// Every button but those that close the form, save it or pick a week on the chart.
fn form_buttons(tab: BrowserTab) -> List<Text> {
  tab.texts(css("dialog.booking form button:not(.week-bar)"))
    .filter(it => it != "Close" and it != "Save")
}

fn week_bar(week: Int) -> Text { "dialog .week-bar:nth-child({week + 1})" }

fn weeks_offered(tab: BrowserTab) -> List<Int> {
  [0, 1, 2, 3, 4, 5].filter(week => not tab.is_disabled(css(week_bar(week))))
}

test "the form says that one tray can come off, and offers that cut alone" with test_tabs {
  play(() => {
    board = one_tray_short(24h * 7)
    tab = open_form(board, :japan, "17 Mar")
    expect notice(tab)
      == ["Week 1 has ended and is missing 1 tray, so at most 1 tray can come off."]
    expect form_buttons(tab) == ["Make it 399"] and weeks_offered(tab) == [0]
    expect not tab.has_text(css("dialog.booking"), "Pick a week")
    tab.press_in(css(week_bar(0)), "right")
    expect tab.value("Arrival") == "2027-03-17"

    tab.type("Trays", "398")
    expect verdict(tab)[1..]
      == ["It would take 2 trays off week 1 (1 Mar), which has ended and is missing 1 tray."]
    expect tab.name_of(css(week_bar(0))) == "Week 1, 1 Mar: 1 short"
    tab.type("Arrival", "2027-03-31")
    expect verdict(tab)[1].starts_with("It would take 400 trays off week 1")
    tab.type("Trays", "")
    expect verdict(tab).size == 1 and form_buttons(tab) == ["Make it 399"]

    tab.click("Make it 399")
    tab.click("Save")
    expect table_column(tab, 6) == ["0", "0", "0", "0", "0", "0"]
    tab.click("Shipments")
    expect [2, 5, 6].map(it => table_column(tab, it)[0]) == ["399", "17 Mar", "Sailed"]
  })
}

test "a short week that's missing nothing names the week to put right" with test_tabs {
  play(() => {
    board = two_short_weeks()
    tab = open_form(board, :spain, "10 Apr")
    expect form_buttons(tab) == ["Make it 80"]
    tab.click("Make it 80")
    tab.click("Save")
    tab.click("Change Spain's arrival on 10 Apr")
    expect notice(tab) == [
      "Week 2 has ended and is missing no trays, so none can come off. The week to put right is week 1 (1 Mar).",
    ]
    expect form_buttons(tab).is_empty() and weeks_offered(tab) == [1]
  })
}

test "a shipment whose week is missing all of it is offered a cancellation, and weeks with room"
    with test_tabs {
  play(() => {
    board = one_shared_week()
    board.estimate([400, 50, 150, 0, 0, 0])
    tab = open_form(board, :spain, "3 Apr")
    expect notice(tab) == [
      "Week 1 has ended and is missing 100 trays, so this shipment's 100 trays can come off. To give up all of it, cancel it.",
    ]
    expect form_buttons(tab) == ["Cancel shipment"] and weeks_offered(tab) == [0, 1, 2, 3, 4, 5]
    tab.type("Trays", "150")
    expect weeks_offered(tab) == [0, 2, 3, 4, 5]
    tab.click(css(week_bar(2)))
    tab.click("Save")
    expect board.plan().loading == [400, 0, 150, 0, 0, 0]
  })
}

test "an open form follows a colleague's cuts" with test_tabs {
  play(() => {
    board = one_shared_week()
    tab = open_form(board, :spain, "3 Apr")
    board.resize(:japan, 340)
    expect becomes_true(15s, () => form_buttons(tab) == ["Make it 60"])
    board.resize(:japan, 300)
    expect becomes_true(
      15s,
      () => notice(tab) == ["This shipment has sailed, so it can't be changed."],
    )
    tab.type("Trays", "500")
    expect form_buttons(tab).is_empty() and weeks_offered(tab) == [0]
  })
}

// It's week 3. Spain's 100 trays sail on the Wednesday of week 2, which is missing all, some or
// none of them. Counted back again, they'd load in week 3, 2 or 1. That's only offered if the time
// changed before their week ended.
test "whatever the form offers for a past week is saved" with test_tabs {
  set_time_limit(5m)
  (packed, days) = (each(0, 70, 100), each(26, 30, 34))
  (arrival, trays) = each(("04-10", "100"), ("04-10", "1"), ("04-10", "500"), ("04-20", "500"))
  (offer, changes_late) = (each(0, 1, 2), each(false, true))
  play(() => {
    board = two_full_weeks()
    if changes_late { wait(24h * 14) }
    board.retime(:spain, days)
    if not changes_late { wait(24h * 14) }
    board.estimate([90, packed, 200, 400, 0, 0])
    tab = open_form(board, :spain, "10 Apr")
    tab.type("Arrival", "2027-{arrival}")
    tab.type("Trays", trays)
    expect form_buttons(tab).size <= 3
    label = form_buttons(tab).get(offer) else return
    tab.click(label)
    tab.click(if label == "Cancel shipment" { "Give them up" } else { "Save" })
    expect tab.count(css("dialog.booking")) == 0
  })
}

test "the alert shows what each short week that has ended is missing" with test_tabs {
  play(() => {
    board = two_short_weeks()
    tab = open_stock(board, board.pat)
    expect tab.texts(css(".short-week hgroup p"))
      == ["10 short", "Missing 10 trays", "30 short", "Missing 20 trays"]
    expect open_stock(board, board.bo).texts(css(".shortfall button")) == ["Change"]
    board.resize(:spain, 80)
    expect becomes_true(15s, () => {
      tab.texts(css(".short-week .missing")) == ["Missing 10 trays", "Missing no trays"]
    })

    // Week 3 is short too, but has no shipment to list.
    unlisted = "The other short weeks that have ended loaded nothing, so they're missing no trays."
    expect not tab.is_visible(unlisted)
    wait(24h * 7)
    tab.reload()
    expect tab.is_visible(unlisted)
  })
}

test "a short week that hasn't ended isn't said to be missing anything" with test_tabs {
  play(() => {
    board = one_tray_short(145h)
    tab = open_stock(board, board.pat)
    expect tab.texts(css(".short-week hgroup p")) == ["1 short"]
  })
}
