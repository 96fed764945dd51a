// The seasons that several test files start from. One that a single file uses stays in that file.
import time { Date }
import server/scenarios { wait }
import ../../share/booking { Booking }
import ../../share/calendar { days_after }
import ../../share/plan { Packed }
import ../seasons
import ./accounts { invited }
import ./board { Board, adding_market, april, march, set_up }

// Its stock is [600, 2600, 2300, 300, 1800, 1100].
pub fn busy_board() -> Board {
  board = set_up()
  _ = board.ship_to_japan(april(19), 700)
  _ = board.ship_to_spain(april(22), 2000)
  _ = board.ship_to_japan(march(29), 800)
  _ = board.ship_to_japan(march(15), 400)
  board
}

// Japan loads 300 trays in weeks 1 and 3, and Spain 400 in week 2 and 200 in week 5. The stock is
// [500, 100, -200, -200, 100, 100].
pub fn short_season() -> Board {
  board = set_up()
  board.estimate([1000, 0, 0, 0, 500, 0])
  _ = board.ship_to_japan(march(17), 300)
  _ = board.ship_to_japan(march(31), 300)
  _ = board.ship_to_spain(april(10), 400)
  _ = board.ship_to_spain(days_after(april(10), 21), 200)
  board.estimate([800, 0, 0, 0, 500, 0])
  board
}

// The same, once the warnings about its lower estimate have gone.
pub fn warned_season() -> Board {
  board = short_season()
  wait(1m)
  board
}

// Japan loads 1 tray in week 1 and 100 in week 3, and Spain 100 in week 2. There are only 101.
pub fn one_tiny_shipment() -> Board {
  board = set_up()
  board.estimate([201, 0, 0, 0, 0, 0])
  _ = (board.ship_to_japan(march(17), 1), board.ship_to_japan(march(31), 100))
  _ = board.ship_to_spain(april(10), 100)
  board.estimate([101, 0, 0, 0, 0, 0])
  board
}

// Week 1 packs 1,000 trays, and the others nothing.
pub fn one_picking() -> Board {
  board = set_up()
  board.estimate([1000, 0, 0, 0, 0, 0])
  board
}

// Japan loads 300 trays in each of weeks 1 and 3, and Spain 400 in week 2. There are only 800.
pub fn two_orders(first: Str, second: Str) -> Board {
  board = one_picking()
  _ = (
    board.ship_to_japan(march(17), 300, note: first),
    board.ship_to_japan(march(31), 300, note: second),
  )
  _ = board.ship_to_spain(april(10), 400)
  board.estimate([800, 0, 0, 0, 0, 0])
  board
}

// Japan has all of week 1's 400 trays.
pub fn fully_promised() -> Board {
  board = set_up()
  board.estimate([400, 0, 0, 0, 0, 0])
  _ = board.ship_to_japan(march(17), 400)
  board
}

// After this long, the planner finds that those 400 trays were 399.
pub fn one_tray_short(after: Duration) -> Board {
  board = fully_promised()
  wait(after)
  board.estimate([399, 0, 0, 0, 0, 0])
  board
}

// Week 1 loads all of its 100 trays for Japan, and week 2 all of its 100 for Spain.
pub fn two_full_weeks() -> Board {
  board = set_up()
  board.estimate([100, 100, 0, 0, 0, 0])
  _ = board.ship_to_japan(march(17), 100)
  _ = board.ship_to_spain(april(10), 100)
  board
}

// Those weeks have ended. Week 1 is missing 10 trays, and week 2 is missing 20.
pub fn two_short_weeks() -> Board {
  board = two_full_weeks()
  wait(24h * 14)
  board.estimate([90, 80, 0, 0, 0, 0])
  board
}

// Week 1 is missing 100 trays, and loads 400 for Japan and 100 for Spain.
pub fn one_shared_week() -> Board {
  board = set_up()
  board.estimate([500, 200, 0, 0, 0, 0])
  _ = board.ship_to_japan(march(17), 400)
  _ = board.ship_to_spain(april(3), 100)
  wait(24h * 7)
  board.estimate([400, 200, 0, 0, 0, 0])
  board
}

const thousands_packed = [
  40, 90, 180, 320, 480, 620, 740, 810, 840, 820, 760, 660, 540, 410, 280, 170, 90, 40,
]

// A season of a real size, which is the one to take screenshots of.
pub fn full_season() -> Board {
  ((pat, _), (ann, ann_id), (bo, bo_id)) =
    (invited("Mere", :planner), invited("Aiko"), invited("Mateo"))
  season = pat.send(Server.seasons.add("Gold 2027", Date { year: 2027, month: 2, day: 15 }, 32))
  routes = [
    ("Japan", 14, ann_id),
    ("Spain", 31, bo_id),
    ("China", 17, ann_id),
    ("North America", 21, bo_id),
  ]
  ids = routes.map(((name, sailing_days, id)) => {
    pat.send(adding_market(name, sailing_days, id))
  })

  board = Board { pat, ann, bo, season, japan: ids[0], spain: ids[1] }
  board.estimate(List.filled_by(32, week => Packed((thousands_packed.get(week) else 0) * 1000)))
  for index, (_, sailing_days, manager_id) in routes {
    manager = if manager_id == ann_id { board.ann } else { board.bo }
    for week in index..28 by 3 + index {
      trays = (if 7 <= week <= 10 { 420_000 } else { 110_000 }) + (week * 37 % 11) * 18_500
      booking = Booking {
        arrives: days_after(march(3), week * 7 + sailing_days),
        sailing_days,
        trays,
      }

      _ = manager.send(board.adding(ids[index], booking, note: "Charter {100 + week}"))
    }
  }

  board
}
