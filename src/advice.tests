// What the shortfall alert tells the managers to do.
import test_tabs { css }
import server/scenarios { wait }
import ./account { signed_in }
import ./board { Board, march, set_up }
import ./main { play }

with scenarios

// A sign-in doesn't last for a whole season, so this begins with a new one.
fn advice(board: Board) -> Text {
  tab = signed_in("ann").open_tab("/seasons/{board.gold}")
  text = copy tab.texts(css(".shortfall > p"))[0]
  tab.close()
  text.cut_text("Managers will need to ").1 else never
}

test "once the short week has ended, the alert only says to cut" with test_tabs {
  play(() => {
    board = set_up()
    board.estimate([400, 100, 0, 0, 0, 0])
    _ = board.ship_to_japan(march(17), 400)
    board.estimate([399, 100, 0, 0, 0, 0])
    expect advice(board) == "cut or delay these shipments, or earlier ones."
    wait(24h * 7)
    expect advice(board) == "cut these shipments by what's missing."
    wait(24h * 34 + 12h)  // It's now 12 April there, and the season is over.
    expect advice(board) == "cut these shipments by what's missing."
  })
}
