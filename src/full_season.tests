// A season of a real size fits on small screens.
import test_tabs { css }
import server/scenarios
import ../share/plan { Packed }
import ./helpers/screens { open_estimate, open_stock, unfold_all }
import ./helpers/set_ups { full_season }
import ./main { play }

test "a full season's estimate isn't cut off on a small laptop" with scenarios, test_tabs {
  play(() => {
    board = full_season()
    tab = open_estimate(board)
    tab.resize(1024, 640)
    tab.type("By percent", "-50")
    tab.click("Apply")
    expect not tab.bounding_box(css("table")).overlaps(tab.bounding_box(css(".preview")))
    tab.click("Save estimate")
    expect board.plan().packing.sum() == 4_010_000
  })
}

test "a full season fits on a phone" with scenarios, test_tabs {
  play(() => {
    board = full_season()
    tab = board.pat.open_tab("/")
    tab.resize(360, 740)
    for screen in ["", "/shipments", "/packing"] {
      tab.visit("/seasons/{board.season}{screen}")
      expect tab.is_visible("Gold 2027") and not tab.overflows_horizontally(css("html"))
    }
  })
}

test "no cut is out of sight on a phone, in a preview or a proposal" with scenarios, test_tabs {
  play(() => {
    board = full_season()
    board.estimate(board.plan().packing.map(it => Packed(it * 70 / 100)))
    tab = open_stock(board, board.pat)
    tab.resize(360, 740)
    tab.click("Share out the shortfall")
    expect tab.bounding_box(css(".cuts table")).width <= tab.bounding_box(css("dialog form")).width
    tab.click("Propose these cuts")
    unfold_all(tab)
    (cards, tables) =
      (tab.bounding_boxes(css(".ask > .row")), tab.bounding_boxes(css(".ask table")))
    expect tables.size == 4 and tables.all(it => it.width <= cards[0].width)
    expect not tab.overflows_horizontally(css("html"))
  })
}
