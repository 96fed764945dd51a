// Trays that come off a week that has ended can't be put back, so both sides are warned first.
import test_tabs { BrowserTab, css }
import server/scenarios { move_clock, wait }
import ./helpers/board { Board, april, march, set_up }
import ./helpers/screens { open_estimate, open_stock, question }
import ./main { play }

with scenarios

const for_good = "can't be put back, and should come off only if they never sailed."
const stay_cut = "stay cut, and may be shown as free even if they sailed."

test "a mistyped past week brings a warning before its cut, and before it's corrected"
    with test_tabs {
  play(() => {
    board = set_up()
    _ = board.ship_to_japan(march(17), 1000)
    wait(24h * 7)
    board.estimate([100, 0, 0, 0, 0, 0])
    _ = board.propose()

    ann = open_stock(board, board.ann)
    ann.click("Change Japan's arrival on 17 Mar")
    expect ann.has_text(css("dialog.booking"), for_good)
    ann.click("Close")
    ann.click("Accept Japan's cuts")
    expect question(ann).contains("It takes 900 trays off weeks that have ended.")
    expect question(ann).contains(for_good)
    ann.click("Make the cuts")
    expect board.plan().loading[0] == 100

    planner = open_estimate(board)
    planner.type("Trays packed in week 2", "50")
    expect not planner.has_text(css("main"), "sailed")
    planner.type("Trays packed in week 1", "1,000")
    expect planner.texts(css(".raised"))
      == ["This raises week 1, which has ended. Any trays cut from its shipments {stay_cut}"]
    planner.click("Save estimate")
    expect board.plan().packing == [1000, 50, 0, 0, 0, 0]
    expect not planner.has_text(css("main"), "sailed")
  })
}

type Way = cutting | cancelling | accepting

// Japan's 100 trays load in week 2, which packs none of them. It isn't the only week that's short.
fn nothing_packed() -> Board {
  board = set_up()
  _ = (board.ship_to_spain(april(3), 100), board.ship_to_japan(march(24), 100))
  board.estimate([0, 0, 0, 0, 0, 0])
  _ = board.propose()
  board
}

// Goes as far as the last press, and returns that button's label.
fn begin(tab: BrowserTab, way: Way) -> Text {
  tab.click(
    if way is :accepting { "Accept Japan's cuts" } else { "Change Japan's arrival on 24 Mar" }
  )
  match way {
    :cutting => tab.type("Trays", "40")
    :cancelling => tab.click("Cancel shipment")
    :accepting => {}
  }

  match way {
    :cutting => "Save"
    :cancelling => "Give them up"
    :accepting => "Make the cuts"
  }
}

fn is_warned(tab: BrowserTab, way: Way) -> Bool {
  if way is :cutting { return tab.has_text(css("dialog.booking"), for_good) }
  question(tab).contains(for_good)
}

test "however trays come off, their manager is warned just if their week has ended" with test_tabs {
  (way, weeks_ended) = (each(Way.all), each(0..=3))
  play(() => {
    board = nothing_packed()
    move_clock(24h * 7 * weeks_ended)
    tab = open_stock(board, board.ann)
    last_press = begin(tab, way)
    expect is_warned(tab, way) == (weeks_ended >= 2)
    tab.click(last_press)
    expect board.plan().loading[1] == if way is :cutting { 40 } else { 0 }
  })
}

test "a manager is warned though the week only ends while they're deciding" with test_tabs {
  way = each(Way.all)
  play(() => {
    board = nothing_packed()
    move_clock(24h * 7 + 145h + 55m)  // It's five minutes to midnight on Sunday there.
    tab = open_stock(board, board.ann)
    last_press = begin(tab, way)
    expect not is_warned(tab, way)
    wait(6m)
    if way is not :cutting {
      expect question(tab).is_empty()
      tab.click(if way is :accepting { "Accept Japan's cuts" } else { "Cancel shipment" })
    }

    expect is_warned(tab, way) and board.plan().loading[1] == 100
    tab.click(last_press)
    expect board.plan().loading[1] == if way is :cutting { 40 } else { 0 }
  })
}

type Revision = lower | same | higher

test "the planner is warned just while an estimate raises a week that has ended" with test_tabs {
  set_time_limit(2m)
  weeks_ended = each(0..=3)
  play(() => {
    board = set_up()
    move_clock(24h * 7 * weeks_ended)
    tab = open_estimate(board)
    for first in Revision.all {
      for second in Revision.all {
        tab.type("Trays packed in week 1", "{999 + Int(first)}")
        tab.type("Trays packed in week 2", "{1999 + Int(second)}")
        expect tab.has_text(css("main"), stay_cut)
          == ((first is :higher and weeks_ended >= 1) or (second is :higher and weeks_ended >= 2))
      }
    }
  })
}
