// A manager plans an arrival, through the page.
import calls { Seen }
import test_tabs { BrowserTab, css }
import server/scenarios { TestClient, becomes_true, wait }
import ./helpers/accounts { id_of }
import ./helpers/board { Board, Market, latest_change, set_up }
import ./helpers/screens { open_stock, table_column, verdict }
import ./helpers/set_ups { busy_board }
import ./main { play }
import ./markets { MarketDetails }
import ./plans

with scenarios

fn fill_in(board: Board, manager: TestClient, arrival: Str, trays: Str) -> BrowserTab {
  tab = open_stock(board, manager)
  tab.click("Plan an arrival")
  tab.type("Arrival", arrival)
  tab.type("Trays", trays)
  tab
}

test "an arrival is counted back as it's typed, and then takes its trays" with test_tabs {
  play(() => {
    board = busy_board()
    tab = fill_in(board, board.bo, "2027-04-29", "")
    expect verdict(tab)
      == ["Loads in week 5, sailing on 29 Mar for 31 days.", "It can have up to 1,100 trays."]
    tab.type("Trays", "1,000")
    expect verdict(tab)[1] == "It fits, with 100 trays to spare."
    expect tab.name_of(css("dialog .week-bar[aria-current]"))
      == "Week 5, 29 Mar: 800 in stock, 100 free"
    tab.click("Promise trays")
    expect tab.is_visible("Those trays are now promised to Spain.")
    expect table_column(tab, 4) == ["400", "0", "800", "2,000", "1,000", "700"]
  })
}

test "a manager who asks for too much is offered fewer trays, or a later week" with test_tabs {
  play(() => {
    board = busy_board()
    tab = fill_in(board, board.ann, "2027-03-24", "900")
    expect verdict(tab)[1] == "This shipment can have only 300 trays in week 2 (8 Mar)."
    expect verdict(tab)[2] == "Any more would starve Spain in week 4."
    tab.click("Load it all in week 5")
    expect tab.value("Arrival") == "2027-04-14"
    tab.type("Trays", "1101")
    tab.click("Make it 1,100")
    tab.click("Promise trays")
    expect board.plan().loading[4] == 1100
  })
}

test "a mistake is explained, and nothing is saved" with test_tabs {
  play(() => {
    board = busy_board()
    tab = fill_in(board, board.ann, "2027-03-10", "0")
    tab.click("Promise trays")
    expect tab.is_visible("Enter a whole number from 1 to 100,000,000.")
    tab.type("Trays", "5")
    tab.click("Promise trays")
    expect tab.is_visible(
      "That wasn't saved. To arrive then, it would have to sail on 24 Feb 2027, which is outside the season."
    )
    tab.type("Arrival", "9999-12-31")
    tab.click("Promise trays")
    expect tab.is_visible("Choose a day in a year from 2000 to 2300.")
    expect board.plan().shipments.size == 4
  })
}

test "a manager whose request is overtaken is told what's left" with test_tabs {
  play(() => {
    board = busy_board()
    (ann, bo) = (
      fill_in(board, board.ann, "2027-03-22", "250"),
      fill_in(board, board.bo, "2027-04-22", "200"),
    )
    ann.set_network(:late_request(2s))
    ann.click("Promise trays")
    bo.click("Promise trays")
    refusal = "That wasn't saved. This shipment can have only 100 trays in week 2 (8 Mar)."
    expect becomes_true(10s, () => ann.is_visible(refusal))
    expect ann.value("Trays") == "250" and board.plan().loading == [400, 0, 800, 2200, 0, 700]
  })
}

test "trays are promised once, whatever the network does" with test_tabs {
  play(() => {
    board = busy_board()
    tab = fill_in(board, board.ann, "2027-03-22", "100")
    tab.set_network(each(:lost_request(1), :lost_reply(1), :repeat(5s)))
    tab.click("Promise trays")
    wait(45s)
    expect board.plan().loading[1] == 100 and not tab.is_visible("Promise trays")
  })
}

test "an open form follows a new sailing time" with test_tabs {
  play(() => {
    board = busy_board()
    tab = fill_in(board, board.ann, "2027-03-22", "100")
    board.retime(:japan, 15)
    expect becomes_true(
      15s,
      () => verdict(tab)[0] == "Loads in week 1, sailing on 7 Mar for 15 days.",
    )
    tab.click("Promise trays")
    expect board.plan().loading[0] == 500
  })
}

test "someone with two markets starts from a week on the chart, and chooses one" with test_tabs {
  play(() => {
    board = busy_board()
    bo_id = id_of(board.pat, "bo")
    board.change_japan(japan => japan.manager_ids.push(bo_id))
    expect not open_stock(board, board.pat).is_visible("Plan an arrival")
    tab = board.bo.open_tab("/seasons/{board.season}?week=5")
    tab.click("Load in week 5")
    expect verdict(tab)[0] == "Loads in week 5, sailing on 4 Apr for 14 days."
    tab.type("Market", "Spain")
    expect verdict(tab)[0] == "Loads in week 5, sailing on 4 Apr for 31 days."
    tab.type("Trays", "50")
    tab.click("Promise trays")
    expect latest_change(board.bo)
      == "bo planned Spain's 50 trays (loading in week 5, arriving 5 May)."
  })
}

test "an open form keeps its market when its manager is given another" with test_tabs {
  play(() => {
    board = busy_board()
    (tab, bo_id) = (fill_in(board, board.bo, "2027-04-22", "100"), id_of(board.pat, "bo"))
    tab.type("Private note", "For Mercado Sol")
    board.change_japan(japan => japan.manager_ids.push(bo_id))
    wait(15s)
    tab.click("Promise trays")
    expect board.ann.send(Server.plans.get(board.season)).shipments.all(it => it.note.is_empty())
    expect latest_change(board.bo)
      == "bo planned Spain's 100 trays (loading in week 4, arriving 22 Apr)."
  })
}

type Reshuffle = adds_china | renames_japan | takes_japan_away | deletes_japan

test "whatever the planner does meanwhile, a form for Japan books for Japan or says why it can't"
    with test_tabs {
  (reshuffle, has_spain_too) = (each(Reshuffle.all), each(true, false))
  play(() => {
    board = set_up()
    both = [id_of(board.pat, "ann"), id_of(board.pat, "bo")]
    japan = MarketDetails { name: "Japan", sailing_days: 14, manager_ids: both }
    board.change_japan(it => { it = japan })
    tab = fill_in(board, if has_spain_too { board.bo } else { board.ann }, "2027-04-22", "100")
    match reshuffle {
      :adds_china => {
        _ = board.pat.send(Server.markets.add(MarketDetails { ..japan, name: "China" }))
      }
      :renames_japan => board.change_japan(it => { it.name = "Tokyo" })
      :takes_japan_away => board.change_japan(it => it.manager_ids.clear())
      :deletes_japan => board.pat.send(Server.markets.delete(board.japan, Seen.of(japan)))
    }

    wait(15s)
    tab.click("Promise trays")
    booked = board.plan().shipments.map(it => it.market_id)
    if reshuffle is :adds_china | :renames_japan {
      expect booked == [board.japan]
    } else {
      why = if reshuffle is :deletes_japan { "no such market" } else { "Only Japan's managers" }
      expect booked.is_empty() and tab.has_text(css(".form-error"), why)
      expect tab.value("Trays") == "100"
    }
  })
}

test "an arrival that's too soon is offered the first week that's still open" with test_tabs {
  play(() => {
    board = busy_board()
    wait(24h * 14)
    tab = fill_in(board, board.ann, "2027-03-24", "100")
    expect verdict(tab)[1]
      == "To arrive then, it would have to sail on 10 Mar 2027, in a week that has ended."
    tab.click("Load it all in week 3")
    expect tab.value("Arrival") == "2027-03-31"
  })
}
