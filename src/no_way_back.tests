// Trays that come off a week that has ended can't be put back, so both sides are warned first.
import test_tabs { BrowserTab, css }
import server/scenarios { wait }
import ./answering { open }
import ./board { Board, march, set_up }
import ./main { play }
import ./proposals { put_forward }

with scenarios

const for_good = "can't be put back, and should come off only if they never sailed."
const stay_cut = "stay cut, and may be shown as free even if they sailed."

fn question(tab: BrowserTab) -> Text { tab.texts(css("dialog[open]:not(.booking)")).join(" ") }

test "a mistyped past week brings a warning before its cut, and before it's corrected"
    with test_tabs {
  play(() => {
    board = set_up()
    _ = board.ship_to_japan(march(17), 1000)
    wait(24h * 7)
    board.estimate([100, 0, 0, 0, 0, 0])
    _ = put_forward(board)

    ann = open(board, board.ann)
    ann.click("Change Japan's arrival on 17 Mar")
    expect ann.has_text(css("dialog.booking"), for_good)
    ann.click("Close")
    ann.click("Accept Japan's cuts")
    expect question(ann).contains(for_good)
    ann.click("Make the cuts")
    expect board.plan().loading[0] == 100

    planner = board.pat.open_tab("/seasons/{board.gold}/packing")
    planner.type("Trays packed in week 2", "50")
    expect not planner.has_text(css("main"), "sailed")
    planner.type("Trays packed in week 1", "1,000")
    expect planner.has_text(css("main"), stay_cut)
    planner.click("Save estimate")
    expect board.plan().packing == [1000, 50, 0, 0, 0, 0]
    expect not planner.has_text(css("main"), "sailed")
  })
}
