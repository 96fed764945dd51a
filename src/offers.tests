// The cut that the form offers for a short week that hasn't ended.
import test_tabs { BrowserTab, css }
import server/scenarios { wait }
import ./answering { open }
import ./board { Board, april, march, set_up }
import ./main { play }
import ./past_weeks { cut_to }
import ./planning { verdict }

with scenarios

fn offers(tab: BrowserTab) -> List<Text> { tab.texts(css(".verdict button")) }

test "the cut that's offered leaves out what a week that has ended must give up" with test_tabs {
  play(() => {
    board = set_up()
    _ = (board.ship_to_japan(march(17), 1000), board.ship_to_spain(april(10), 500))
    wait(24h * 7)
    board.estimate([900, 450, 500, 0, 1500, 0])
    tab = open(board, board.bo)
    tab.click("Change Spain's arrival on 10 Apr")
    expect offers(tab) == ["Make it 450"]
    expect verdict(tab)[1..] == [
      "Its week is still 150 trays short.",
      "100 of those 150 must come off weeks that have ended.",
    ]
    tab.click("Make it 450")
    tab.click("Save")

    tab.click("Change Spain's arrival on 10 Apr")
    expect offers(tab).is_empty()
    expect verdict(tab)[1..]
      == ["Its week is still 100 trays short.", "All of that must come off weeks that have ended."]
    expect cut_to(board, "Japan", 900) and board.plan().supply.stock[..2] == [0, 0]

    // He may still type a larger cut.
    tab.type("Trays", "350")
    tab.click("Save")
    expect board.plan().loading[1] == 350
  })
}
