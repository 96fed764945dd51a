// A season of a real size, which is also the one to take screenshots of.
import test_tabs { css }
import time { Date }
import server/scenarios
import ../share/booking { Booking }
import ../share/calendar { days_after }
import ../share/plan { Packed }
import ./answering { unfold_all }
import ./helpers/accounts { invited }
import ./helpers/board { Board, adding_market, march }
import ./main { play }
import ./seasons

const thousands_packed = [
  40, 90, 180, 320, 480, 620, 740, 810, 840, 820, 760, 660, 540, 410, 280, 170, 90, 40,
]

pub fn set_up() -> Board {
  ((pat, _), (ann, ann_id), (bo, bo_id)) =
    (invited("Mere", :planner), invited("Aiko"), invited("Mateo"))
  season = pat.send(Server.seasons.add("Gold 2027", Date { year: 2027, month: 2, day: 15 }, 32))
  routes = [
    ("Japan", 14, ann_id),
    ("Spain", 31, bo_id),
    ("China", 17, ann_id),
    ("North America", 21, bo_id),
  ]
  ids = routes.map(((name, sailing_days, id)) => {
    pat.send(adding_market(name, sailing_days, id))
  })

  board = Board { pat, ann, bo, season, japan: ids[0], spain: ids[1] }
  board.estimate(List.filled_by(32, week => Packed((thousands_packed.get(week) else 0) * 1000)))
  for index, (_, sailing_days, manager_id) in routes {
    manager = if manager_id == ann_id { board.ann } else { board.bo }
    for week in index..28 by 3 + index {
      trays = (if 7 <= week <= 10 { 420_000 } else { 110_000 }) + (week * 37 % 11) * 18_500
      booking = Booking {
        arrives: days_after(march(3), week * 7 + sailing_days),
        sailing_days,
        trays,
      }

      _ = manager.send(board.adding(ids[index], booking, note: "Charter {100 + week}"))
    }
  }

  board
}

test "a full season's estimate isn't cut off on a small laptop" with scenarios, test_tabs {
  play(() => {
    board = set_up()
    tab = board.pat.open_tab("/seasons/{board.season}/packing")
    tab.resize(1024, 640)
    tab.type("By percent", "-50")
    tab.click("Apply")
    expect not tab.bounding_box(css("table")).overlaps(tab.bounding_box(css(".preview")))
    tab.click("Save estimate")
    expect board.plan().packing.sum() == 4_010_000
  })
}

test "a full season fits on a phone" with scenarios, test_tabs {
  play(() => {
    board = set_up()
    tab = board.pat.open_tab("/")
    tab.resize(360, 740)
    for screen in ["", "/shipments", "/packing"] {
      tab.visit("/seasons/{board.season}{screen}")
      expect tab.is_visible("Gold 2027") and not tab.overflows_horizontally(css("html"))
    }
  })
}

test "no cut is out of sight on a phone, in a preview or a proposal" with scenarios, test_tabs {
  play(() => {
    board = set_up()
    board.estimate(board.plan().packing.map(it => Packed(it * 70 / 100)))
    tab = board.pat.open_tab("/seasons/{board.season}")
    tab.resize(360, 740)
    tab.click("Share out the shortfall")
    expect tab.bounding_box(css(".cuts table")).width <= tab.bounding_box(css("dialog form")).width
    tab.click("Propose these cuts")
    unfold_all(tab)
    (cards, tables) =
      (tab.bounding_boxes(css(".ask > .row")), tab.bounding_boxes(css(".ask table")))
    expect tables.size == 4 and tables.all(it => it.width <= cards[0].width)
    expect not tab.overflows_horizontally(css("html"))
  })
}
