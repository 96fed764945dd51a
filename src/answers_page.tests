// Everyone reads a proposal, and managers answer it, through the page.
import test_tabs { BrowserTab, css }
import server/scenarios { becomes_true, wait }
import ../share/booking { Booking }
import ./helpers/accounts { invited }
import ./helpers/board { adding_market, april, cancelling, changing, march, set_up }
import ./helpers/screens { accept, open_stock, standings, unfold_all }
import ./helpers/set_ups { one_tiny_shipment, short_season, two_orders }
import ./history
import ./main { play }

with scenarios

fn outlook(tab: BrowserTab) -> Text { tab.texts(css(".outlook")).join("") }
fn proposal_buttons(tab: BrowserTab) -> List<Text> { tab.texts(css(".proposal button")) }

fn cells(tab: BrowserTab, position: Int) -> List<Text> {
  tab.texts(css(".ask tbody td:nth-child({position})"))
}

// Returns the heading of each table that's unfolded.
fn unfolded(tab: BrowserTab) -> List<Text> { tab.texts(css(".ask details[open] > summary")) }

test "everyone sees each market's cuts, and the proposal goes once both have accepted"
    with test_tabs {
  play(() => {
    board = short_season()
    _ = board.propose()
    (planner, ann, bo) =
      (open_stock(board, board.pat), open_stock(board, board.ann), open_stock(board, board.bo))
    for tab in [planner, ann, bo] {
      expect tab.texts(css(".ask h3")) == ["Japan, 120 trays off", "Spain, 80 trays off"]
      unfold_all(tab)
      expect [1, 2, 3, 4, 5].map(position => cells(tab, position)) == [
        ["1", "3", "2"],
        ["17 Mar", "31 Mar", "10 Apr"],
        ["300", "300", "400"],
        ["60", "60", "80"],
        ["240", "240", "320"],
      ]
      expect standings(tab) == ["Waiting", "Waiting"]
      expect outlook(tab) == "If every waiting market accepted, no week would be short."
    }

    expect proposal_buttons(planner) == ["Withdraw"]
      and proposal_buttons(ann) == ["Accept", "Decline"]
    accept(ann, "Japan")
    expect standings(ann) == ["Accepted", "Waiting"] and proposal_buttons(ann).is_empty()
    expect becomes_true(15s, () => standings(bo) == ["Accepted", "Waiting"])
    accept(bo, "Spain")
    expect bo.is_visible("The cuts have been made.") and board.sizes() == [240, 320, 240, 200]
    expect becomes_true(15s, () => planner.count(css(".proposal, .shortfall")) == 0)
  })
}

test "everyone sees why a market declined, until the planner withdraws the proposal"
    with test_tabs {
  play(() => {
    board = short_season()
    board.ann.send(board.accepting(board.japan, board.propose()))
    bo = open_stock(board, board.bo)
    bo.click("Decline Spain's cuts")
    bo.type("Reason, if you like", "ā".repeat(201))
    bo.click("Decline the cuts")
    expect bo.is_visible("Keep the reason to 200 characters.")
    bo.type("Reason, if you like", "Fixed contract")
    bo.click("Decline the cuts")
    expect proposal_buttons(bo).is_empty()

    planner = open_stock(board, board.pat)
    for tab in [planner, open_stock(board, board.ann), bo] {
      expect standings(tab) == ["Accepted", "Declined"]
      expect tab.texts(css(".why")) == ["“Fixed contract”"]
      expect outlook(tab) == "No market is waiting, so the season would still be 80 trays short."
    }

    planner.click("Withdraw")
    planner.click("Withdraw it")
    expect planner.count(css(".proposal")) == 0 and board.proposal() is none
  })
}

test "a table starts folded unless its reader can answer for it, and stays as they leave it"
    with test_tabs {
  play(() => {
    board = two_orders("", "")
    seen = board.propose()
    (planner, ann) = (open_stock(board, board.pat), open_stock(board, board.ann))
    expect unfolded(ann) == ["Japan's 2 cuts"] and cells(ann, 4) == ["60", "60"]
    expect unfolded(planner).is_empty() and cells(planner, 4).is_empty()
    for tab in [planner, ann] {
      expect tab.texts(css(".ask h3")) == ["Japan, 120 trays off", "Spain, 80 trays off"]
      expect standings(tab) == ["Waiting", "Waiting"]
    }

    planner.click("Japan's 2 cuts")
    ann.click("Japan's 2 cuts")
    board.bo.send(board.declining(board.spain, seen, reason: "Fixed contract"))
    for tab in [planner, ann] {
      expect becomes_true(15s, () => tab.is_visible("“Fixed contract”"))
    }

    expect cells(planner, 4) == ["60", "60"] and unfolded(ann).is_empty()

    // Bo has answered, until a new proposal asks him again.
    bo = open_stock(board, board.bo)
    expect unfolded(bo).is_empty()
    _ = board.propose()
    expect becomes_true(15s, () => unfolded(bo) == ["Spain's 1 cut"])

    // A market that's out of date can still decline.
    board.resize(:spain, 390)
    bo.reload()
    expect standings(bo) == ["Waiting", "Out of date"] and unfolded(bo) == ["Spain's 1 cut"]
  })
}

test "a market that's out of date is told why, and can only decline" with test_tabs {
  play(() => {
    board = short_season()
    _ = board.propose()
    board.resize(:spain, 390)
    tab = open_stock(board, board.ann)
    expect standings(tab) == ["Waiting", "Out of date"]
    expect outlook(tab)
      == "If every waiting market accepted, the season would still be 70 trays short."
    board.resize(:spain, 250)
    expect becomes_true(15s, () => standings(tab) == ["Out of date", "Out of date"])
    expect tab.texts(css(".why")) == [
      "It would take 120 trays, and lower the season's worst shortage by 50 trays.",
      "The shipment of 400 trays in week 2 (8 Mar) has been changed.",
    ]
    expect proposal_buttons(tab) == ["Decline"]
    tab.click("Decline Japan's cuts")
    tab.click("Decline the cuts")
    expect standings(tab) == ["Declined", "Out of date"] and tab.count(css(".why")) == 1
  })
}

const propose_again = "The waiting markets' cuts now add up to too much, so they can't all accept. The planner should propose again."

test "the page says when the waiting markets can't all accept" with test_tabs {
  play(() => {
    board = set_up()
    _ = (board.ship_to_japan(march(17), 900), board.ship_to_spain(april(3), 90))
    _ = board.ship_to_japan(march(18), 2)
    board.estimate([892, 0, 0, 0, 0, 0])
    _ = board.propose()
    unasked = copy board.plan().shipments[2]
    board.ann.send(cancelling(unasked.id, unasked.booking))
    tab = open_stock(board, board.bo)
    expect standings(tab) == ["Waiting", "Waiting"]
    expect outlook(tab) == propose_again
    accept(tab, "Spain")
    expect standings(tab) == ["Out of date", "Accepted"]
  })
}

test "once a spared market cuts by hand, one market can accept and the other only decline"
    with test_tabs {
  play(() => {
    (board, (cy, cy_id)) = (set_up(), invited("cy"))
    korea = board.pat.send(adding_market("Korea", 14, cy_id))

    board.estimate([1100, 0, 0, 0, 0, 0])
    _ = (board.ship_to_japan(march(17), 300), board.ship_to_japan(march(31), 300))
    _ = board.ship_to_spain(april(10), 400)
    booking = Booking { arrives: march(24), sailing_days: 14, trays: 100 }
    id = cy.send(board.adding(korea, booking))
    board.estimate([900, 0, 0, 0, 0, 0])
    _ = board.propose([korea])
    _ = cy.send(changing(id, booking, Booking { ..booking, trays: 50 }))

    ann = open_stock(board, board.ann)
    expect ann.texts(css(".ask h3")) == ["Japan, 120 trays off", "Spain, 80 trays off"]
    expect standings(ann) == ["Waiting", "Waiting"] and outlook(ann) == propose_again
    accept(ann, "Japan")
    expect outlook(ann) == "No market is waiting, so the season would still be 30 trays short."

    bo = open_stock(board, board.bo)
    expect standings(bo) == ["Accepted", "Out of date"]
    bo.click("Decline Spain's cuts")
    bo.click("Decline the cuts")
    expect standings(bo) == ["Accepted", "Declined"]
  })
}

test "a proposal that's replaced while a manager is deciding isn't accepted" with test_tabs {
  has_refreshed = each(false, true)
  play(() => {
    board = short_season()
    _ = board.propose()
    tab = open_stock(board, board.ann)
    tab.click("Accept Japan's cuts")
    if not has_refreshed { tab.set_network(:offline) }
    _ = board.propose([board.spain])
    if has_refreshed {
      expect becomes_true(15s, () => cells(tab, 4) == ["100", "100"])
    }

    tab.set_network(:ok)
    tab.click("Make the cuts")
    wait(15s)
    expect board.sizes() == [300, 400, 300, 200] and cells(tab, 4) == ["100", "100"]
    accept(tab, "Japan")
    expect board.sizes() == [200, 400, 200, 200]
  })
}

test "a manager is shown that a shipment would be cancelled, and a lost reply cuts nothing twice"
    with test_tabs {
  play(() => {
    board = one_tiny_shipment()
    _ = board.propose()
    tab = open_stock(board, board.ann)
    unfold_all(tab)
    expect cells(tab, 5) == ["Cancels it", "51", "50"]
    tab.click("Accept Japan's cuts")
    expect tab.is_visible("This cancels 1 shipment.")
    tab.set_network(:lost_reply(1))
    tab.click("Make the cuts")
    expect becomes_true(30s, () => tab.is_visible("The cuts have been made."))
    expect board.sizes() == [100, 51]
    expect board.bo.send(Server.history.list(none)).items[1].text
      == "cancelled Japan's 1 tray (loading in week 1, arriving 17 Mar)."
  })
}
