// What a new estimate does to a proposal, through the page.
import test_tabs { BrowserTab, css }
import server/scenarios { checkpoint, wait }
import ./answering { accept, open, standings }
import ./answers { accepting, sizes }
import ./board { Board }
import ./history { latest_change }
import ./main { play }
import ./proposals { current, put_forward, short_season }

with scenarios

// Japan has accepted its 120 trays off, and Spain is waiting for 80. All of the mail has gone.
fn half_answered() -> Board {
  board = short_season()
  board.ann.send(accepting(board, board.japan, put_forward(board)))
  wait(1m)
  board
}

fn open_estimate(board: Board) -> BrowserTab { board.pat.open_tab("/seasons/{board.gold}/packing") }
fn notice(tab: BrowserTab) -> List<Text> { tab.texts(css(".ends-proposal")) }

test "one more tray in a week that isn't short keeps the proposal and its answers" with test_tabs {
  play(() => {
    (board, since) = (half_answered(), checkpoint())
    planner = open_estimate(board)
    planner.type("Trays packed in week 6", "1")
    expect notice(planner).is_empty()
    planner.click("Save estimate")
    expect latest_change(board.bo)
      == "pat revised 1 week of the estimate, taking the crop from 1,300 to 1,301 trays. The fruit first runs short in week 3 (15 Mar), by 80 trays."

    bo = open(board, board.bo)
    expect standings(bo) == ["Accepted", "Waiting"] and bo.is_visible("Spain, 80 trays off")
    wait(1h)
    expect since.outgoing_calls("MAIL").is_empty()
    accept(bo, "Spain")
    expect board.plan().supply.stock == [560, 240, 0, 0, 300, 301]
  })
}

test "the planner is told that an estimate ends the proposal, and so is the history"
    with test_tabs {
  play(() => {
    board = half_answered()
    planner = open_estimate(board)
    planner.type("Trays packed in week 1", "790")
    expect notice(planner) == [
      "Saving this ends the proposal, since it changes how short a week is. Japan has accepted 120 trays off. Accepted cuts stay, and a new proposal shares afresh unless you spare a market.",
    ]
    planner.click("Save estimate")
    expect current(board) is none and notice(planner).is_empty()
    expect sizes(board) == [240, 400, 240, 200] and board.plan().supply.stock[2] == -90
    expect latest_change(board.bo)
      == "pat revised 1 week of the estimate, taking the crop from 1,300 to 1,290 trays. The fruit first runs short in week 3 (15 Mar), by 90 trays. That ended the proposal."
  })
}
