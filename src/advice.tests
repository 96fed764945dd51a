// What the shortfall alert tells the managers to do.
import test_tabs { css }
import server/scenarios { move_clock, wait }
import ../share/plan { Packing }
import ./helpers/accounts { signed_in }
import ./helpers/board { Board, march, set_up }
import ./main { play }

with scenarios

// A sign-in doesn't last for a whole season, so this begins with a new one.
fn advice(board: Board) -> Text {
  tab = signed_in("ann").open_tab("/seasons/{board.season}")
  text = copy tab.texts(css(".shortfall > p"))[0]
  tab.close()
  text.cut_text("Managers will need to ").1 else never
}

test "once the short week has ended, the alert only says to cut" with test_tabs {
  play(() => {
    board = set_up()
    board.estimate([400, 100, 0, 0, 0, 0])
    _ = board.ship_to_japan(march(17), 400)
    board.estimate([399, 100, 0, 0, 0, 0])
    expect advice(board) == "cut or delay these shipments, or earlier ones."
    wait(24h * 7)
    expect advice(board) == "cut these shipments by what's missing."
    wait(24h * 34 + 12h)  // It's now 12 April there, and the season is over.
    expect advice(board) == "cut these shipments by what's missing."
  })
}

test "the alert only says to cut a shipment whose week has ended, though later weeks are short"
    with test_tabs {
  play(() => {
    board = set_up()
    board.estimate([400, 0, 0, 0, 0, 0])
    _ = board.ship_to_japan(march(17), 300)
    wait(24h * 7)
    board.estimate([299, 0, 0, 0, 0, 0])
    expect board.plan().supply.stock == [-1, -1, -1, -1, -1, -1]
    expect advice(board) == "cut these shipments by what's missing."
  })
}

// Japan loads 100 trays in each of weeks 1 and 3. The last of those that's short is found by hand.
test "the advice suits the weeks that are short, at every point in a season" with test_tabs {
  set_time_limit(2m)
  (packing, last_affected_week, remedy): (Packing, Int, Str) = each(
    ([90, 110, 0, 0, 0, 0], 1, "cut or delay"),
    ([90, 0, 110, 0, 0, 0], 1, "cut or delay"),
    ([90, 20, 0, 90, 0, 0], 3, "cut or delay"),
    ([100, 0, 90, 0, 0, 10], 3, "cut or delay"),
    ([90, 0, 100, 0, 0, 0], 3, "cut"),
  )
  weeks_ended = each(0..=7)
  play(() => {
    board = set_up()
    _ = board.ship_to_japan(march(17), 100)
    _ = board.ship_to_japan(march(31), 100)
    board.estimate(packing)
    move_clock(24h * 7 * weeks_ended)
    if last_affected_week <= weeks_ended {
      expect advice(board) == "cut these shipments by what's missing."
    } else {
      expect advice(board) == "{remedy} these shipments, or earlier ones."
    }
  })
}
