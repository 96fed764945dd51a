// What the shortfall alert names, and what it tells the managers to do.
import test_tabs { css }
import server/scenarios { becomes_true, move_clock, wait }
import ../share/plan { Packing }
import ./helpers/accounts { signed_in }
import ./helpers/board { Board, march, set_up }
import ./helpers/screens { open_stock, table_column }
import ./helpers/set_ups { busy_board, one_tray_short, two_short_weeks }
import ./main { play }

with scenarios

test "when the estimate falls, an open screen names the first week and the shipments"
    with test_tabs {
  play(() => {
    board = busy_board()
    tab = open_stock(board, board.bo)
    board.estimate([500, 400, 200, 0, 2800, 0])
    expect becomes_true(
      15s,
      () => tab.is_visible("The fruit first runs short in week 3 (15 Mar), by 100 trays."),
    )
    expect tab.has_text(css(".shortfall"), "At its worst the season is 2,100 trays short.")
    expect tab.texts(css(".shortfall strong")) == ["Japan, 800 trays", "Spain, 2,000 trays"]
    expect tab.texts(css(".shortfall small")) == ["Arrives 29 Mar · ann", "Arrives 22 Apr · bo"]
    expect tab.texts(css(".shortfall h3")) == ["Week 3, 15 Mar", "Week 4, 22 Mar"]
    expect tab.texts(css(".shortfall .deficit")) == ["100 short", "2,100 short"]
    expect tab.has_text(css(".shortfall"), "need to cut or delay")
    expect table_column(tab, 5) == ["100", "500", "-100", "-2,100", "700", "0"]
    expect table_column(tab, 6) == ["0", "0", "0", "0", "0", "0"]
    board.estimate([500, 400, 200, 0, 2799, 0])
    expect becomes_true(15s, () => tab.has_text(css(".shortfall"), "need to cut these shipments"))
  })
}

test "the alert shows what each short week that has ended is missing" with test_tabs {
  play(() => {
    board = two_short_weeks()
    tab = open_stock(board, board.pat)
    expect tab.texts(css(".short-week hgroup p"))
      == ["10 short", "Missing 10 trays", "30 short", "Missing 20 trays"]
    expect open_stock(board, board.bo).texts(css(".shortfall button")) == ["Change"]
    board.resize(:spain, 80)
    expect becomes_true(15s, () => {
      tab.texts(css(".short-week .missing")) == ["Missing 10 trays", "Missing no trays"]
    })

    // Week 3 is short too, but has no shipment to list.
    unlisted = "The other short weeks that have ended loaded nothing, so they're missing no trays."
    expect not tab.is_visible(unlisted)
    wait(24h * 7)
    tab.reload()
    expect tab.is_visible(unlisted)
  })
}

test "a short week that hasn't ended isn't said to be missing anything" with test_tabs {
  play(() => {
    board = one_tray_short(145h)
    tab = open_stock(board, board.pat)
    expect tab.texts(css(".short-week hgroup p")) == ["1 short"]
  })
}

// A sign-in doesn't last for a whole season, so this begins with a new one.
fn advice(board: Board) -> Text {
  tab = signed_in("ann").open_tab("/seasons/{board.season}")
  text = copy tab.texts(css(".shortfall > p"))[0]
  tab.close()
  text.cut_text("Managers will need to ").1 else never
}

test "once the short week has ended, the alert only says to cut" with test_tabs {
  play(() => {
    board = set_up()
    board.estimate([400, 100, 0, 0, 0, 0])
    _ = board.ship_to_japan(march(17), 400)
    board.estimate([399, 100, 0, 0, 0, 0])
    expect advice(board) == "cut or delay these shipments, or earlier ones."
    wait(24h * 7)
    expect advice(board) == "cut these shipments by what's missing."
    wait(24h * 34 + 12h)  // It's now 12 April there, and the season is over.
    expect advice(board) == "cut these shipments by what's missing."
  })
}

test "the alert only says to cut a shipment whose week has ended, though later weeks are short"
    with test_tabs {
  play(() => {
    board = set_up()
    board.estimate([400, 0, 0, 0, 0, 0])
    _ = board.ship_to_japan(march(17), 300)
    wait(24h * 7)
    board.estimate([299, 0, 0, 0, 0, 0])
    expect board.plan().supply.stock == [-1, -1, -1, -1, -1, -1]
    expect advice(board) == "cut these shipments by what's missing."
  })
}

// Japan loads 100 trays in each of weeks 1 and 3. The last of those that's short is found by hand.
test "the advice suits the weeks that are short, at every point in a season" with test_tabs {
  set_time_limit(2m)
  (packing, last_affected_week, remedy): (Packing, Int, Str) = each(
    ([90, 110, 0, 0, 0, 0], 1, "cut or delay"),
    ([90, 0, 110, 0, 0, 0], 1, "cut or delay"),
    ([90, 20, 0, 90, 0, 0], 3, "cut or delay"),
    ([100, 0, 90, 0, 0, 10], 3, "cut or delay"),
    ([90, 0, 100, 0, 0, 0], 3, "cut"),
  )
  weeks_ended = each(0..=7)
  play(() => {
    board = set_up()
    _ = board.ship_to_japan(march(17), 100)
    _ = board.ship_to_japan(march(31), 100)
    board.estimate(packing)
    move_clock(24h * 7 * weeks_ended)
    if last_affected_week <= weeks_ended {
      expect advice(board) == "cut these shipments by what's missing."
    } else {
      expect advice(board) == "{remedy} these shipments, or earlier ones."
    }
  })
}
