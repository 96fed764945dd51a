// What a new estimate does to a proposal, through the page.
import test_tabs { BrowserTab, css }
import server/scenarios { becomes_true, checkpoint, wait }
import ./helpers/accounts { id_of }
import ./helpers/board { Board, adding_market, latest_change, march, to_japan }
import ./helpers/screens { accept, open_estimate, open_stock, standings }
import ./helpers/set_ups { short_season }
import ./main { play }

with scenarios

// Japan has accepted its 120 trays off, and Spain is waiting for 80. All of the mail has gone.
fn half_answered() -> Board {
  board = short_season()
  board.ann.send(board.accepting(board.japan, board.propose()))
  wait(1m)
  board
}

fn notice(tab: BrowserTab) -> List<Text> { tab.texts(css(".ends-proposal")) }

test "one more tray in a week that isn't short keeps the proposal and its answers" with test_tabs {
  play(() => {
    (board, since) = (half_answered(), checkpoint())
    planner = open_estimate(board)
    planner.type("Trays packed in week 6", "1")
    expect notice(planner).is_empty()
    planner.click("Save estimate")
    expect latest_change(board.bo)
      == "pat revised 1 week of the estimate, taking the crop from 1,300 to 1,301 trays. The fruit first runs short in week 3 (15 Mar), by 80 trays."

    bo = open_stock(board, board.bo)
    expect standings(bo) == ["Accepted", "Waiting"] and bo.is_visible("Spain, 80 trays off")
    wait(1h)
    expect since.outgoing_calls("MAIL").is_empty()
    accept(bo, "Spain")
    expect board.plan().supply.stock == [560, 240, 0, 0, 300, 301]
  })
}

test "the planner is told that an estimate ends the proposal, and so is the history"
    with test_tabs {
  play(() => {
    board = half_answered()
    planner = open_estimate(board)
    planner.type("Trays packed in week 1", "790")
    expect notice(planner) == [
      "Saving this ends the proposal, since it changes how short a week is. Japan has accepted 120 trays off. Accepted cuts stay, and a new proposal shares afresh unless you spare a market.",
    ]
    planner.click("Save estimate")
    expect board.proposal() is none and notice(planner).is_empty()
    expect board.sizes() == [240, 400, 240, 200] and board.plan().supply.stock[2] == -90
    expect latest_change(board.bo)
      == "pat revised 1 week of the estimate, taking the crop from 1,300 to 1,290 trays. The fruit first runs short in week 3 (15 Mar), by 90 trays. That ended the proposal."
  })
}

test "the notice names each market that has accepted, and follows the answers" with test_tabs {
  play(() => {
    board = short_season()
    korea = board.pat.send(adding_market("Korea", 14, id_of(board.pat, "bo")))

    board.estimate([1100, 0, 0, 0, 500, 0])
    _ = board.bo.send(board.adding(korea, to_japan(march(24), 100)))
    board.estimate([880, 0, 0, 0, 500, 0])
    planner = open_estimate(board)
    planner.type("Trays packed in week 1", "2000")
    expect notice(planner).is_empty()

    seen = board.propose()
    expect becomes_true(15s, () => notice(planner).size == 1)
    expect not notice(planner)[0].contains("has accepted")
    board.ann.send(board.accepting(board.japan, seen))
    board.bo.send(board.accepting(korea, seen))
    board.bo.send(board.declining(board.spain, seen))
    accepted =
      "week is. Japan has accepted 120 trays off. Korea has accepted 20 trays off. Accepted"
    expect becomes_true(15s, () => notice(planner)[0].contains(accepted))

    // No week is short now, so the line has no shortfall to give.
    planner.click("Save estimate")
    expect latest_change(board.bo).ends_with("to 2,500 trays. That ended the proposal.")
  })
}

test "the screen and the history say that a proposal ends just when it does" with test_tabs {
  set_time_limit(2m)
  (week, trays, ends) = each(
    (1, 801, true),
    (3, 80, true),
    (4, 1, true),  // Week 3 is as short as it was, and is still the worst.
    (5, 280, false),
    (5, 279, true),
    (5, 9000, false),
  )
  play(() => {
    board = half_answered()
    planner = open_estimate(board)
    planner.type("Trays packed in week {week}", "{trays}")
    expect notice(planner).size == if ends { 1 } else { 0 }
    planner.click("Save estimate")
    expect (board.proposal() is none) == ends
    expect latest_change(board.bo).contains("ended the proposal") == ends
  })
}
