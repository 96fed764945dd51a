import test_tabs { css }
import server/scenarios
import ./helpers/board { latest_change, set_up }
import ./helpers/screens { open_estimate, open_stock, table_column }
import ./helpers/set_ups { busy_board }
import ./main { play }

with scenarios

test "the planner sees whom a lower estimate affects before saving, and nobody is trimmed"
    with test_tabs {
  play(() => {
    board = busy_board()
    before = board.plan()
    tab = open_stock(board, board.pat)
    tab.click("Packing estimate")
    tab.type("Trays packed in week 2", "1,500")
    tab.press_in("Trays packed in week 2", "enter")
    expect tab.is_focused("Trays packed in week 3") and board.plan() == before
    expect tab.is_visible("A crop of 4,500 trays") and tab.is_visible("Not saved. It was 5,000.")
    expect table_column(tab, 4) == ["600", "2,100", "1,800", "-200", "1,300", "600"]
    expect tab.is_visible("The fruit first runs short in week 4 (22 Mar), by 200 trays.")
    expect tab.texts(css(".shortfall strong")) == ["Spain, 2,000 trays"]

    tab.type("Reason, for the history", "Hail")
    tab.click("Save estimate")
    expect board.plan().packing[1] == 1500 and board.plan().shipments == before.shipments
    expect tab.value("Trays packed in week 2") == "1500"
    expect latest_change(board.bo)
      == "pat revised 1 week of the estimate, taking the crop from 5,000 to 4,500 trays (“Hail”). The fruit first runs short in week 4 (22 Mar), by 200 trays."
  })
}

test "an estimate can be pasted, changed by a percentage, and undone" with test_tabs {
  play(() => {
    board = set_up()
    tab = open_estimate(board)
    tab.type("Trays packed in week 1", "7")
    tab.click("Undo changes")
    tab.paste("Trays packed in week 6", "1\n2\n")
    tab.paste("Trays packed in week 1", "1\t2\n3\t4\n")
    expect tab.has_text(css("body"), "Paste one row or column")
    tab.paste("Trays packed in week 2", "3,000\r\n2,000\r\n999\r\n")
    tab.type("Change every week from", "week 3 (15 Mar)")
    tab.type("By percent", "-10")
    tab.click("Apply")
    tab.click("Save estimate")
    expect board.plan().packing == [1000, 3000, 1800, 899, 1350, 0]
  })
}

test "a week that isn't a whole number of trays stops the save" with test_tabs {
  play(() => {
    board = set_up()
    tab = open_estimate(board)
    tab.paste("Trays packed in week 1", "5\n{each("-1", "lots", "1,5", "1234,567")}")
    tab.click("Save estimate")
    expect tab.count(css(".field-error")) == 1 and board.plan().packing[0] == 1000
  })
}

test "a pasted number is read just as it would be if it were typed" with test_tabs {
  text: Text = "{each("", "0", "12", "1234")}{each(",5", ",500", ",500,000", ".500")}"
  play(() => {
    board = set_up()
    tab = open_estimate(board)
    tab.type("Trays packed in week 1", text)
    as_typed = table_column(tab, 4)
    tab.paste("Trays packed in week 1", "{text}\n2000")
    expect table_column(tab, 4) == as_typed
  })
}

test "a pasted estimate is still there after a look at the shipments" with test_tabs {
  play(() => {
    board = set_up()
    tab = open_estimate(board)
    tab.paste("Trays packed in week 1", "11\n22\n33\n")
    tab.click("Shipments")
    tab.click("Packing estimate")
    tab.click("Save estimate")
    expect board.plan().packing == [11, 22, 33, 0, 1500, 0]
  })
}

type Entry = typed | pasted | by_percent
type Detour = link | back | reload | another_planner

test "an estimate is kept until it's saved, however it's entered and wherever the planner goes"
    with test_tabs {
  (entry, detour) = (each(Entry.all), each(Detour.all))
  play(() => {
    board = set_up()
    tab = open_estimate(board)
    match entry {
      :typed => tab.type("Trays packed in week 5", "750")
      :pasted => tab.paste("Trays packed in week 4", "0\n750")
      :by_percent => {
        tab.type("Change every week from", "week 5 (29 Mar)")
        tab.type("By percent", "-50")
        tab.click("Apply")
      }
    }

    if detour is :reload { tab.reload() } else { tab.click("Shipments") }
    if detour is :another_planner { board.estimate([900, 2000, 500, 0, 1500, 0]) }
    if detour is :back { tab.back() } else { tab.click("Packing estimate") }
    expect tab.value("Trays packed in week 5") == "750" and board.plan().packing[4] == 1500
    tab.click("Save estimate")
    first_week = if detour is :another_planner { 900 } else { 1000 }
    expect board.plan().packing == [first_week, 2000, 500, 0, 750, 0]
  })
}

test "an estimate that's been saved or undone doesn't come back" with test_tabs {
  play(() => {
    board = set_up()
    tab = open_estimate(board)
    tab.type("Trays packed in week 1", "7")
    tab.click(each("Save estimate", "Undo changes"))
    board.estimate([900, 2000, 500, 0, 1500, 0])
    tab.reload()
    expect tab.value("Trays packed in week 1") == "900"
  })
}

test "two planners who revise different weeks both keep their changes" with test_tabs {
  play(() => {
    board = set_up()
    tab = open_estimate(board)
    tab.type("Trays packed in week 1", "900")
    board.estimate([1000, 2000, 500, 0, 1500, 77])
    tab.click("Save estimate")
    expect board.plan().packing[0] == 1000
    tab.click("Save estimate")
    expect board.plan().packing == [900, 2000, 500, 0, 1500, 77]
  })
}

test "the server takes an estimate only from a planner, and only for the season's weeks" {
  play(() => {
    board = set_up()
    saved = by_week(board.plan().packing)
    expect board.ann.send(Server.estimates.revise(board.season, Edit.of(saved, saved), "")) fails e
      and e.kind is :forbidden
    for wrong in [by_week([1, 2]), saved.reversed()] {
      expect board.pat.send(
        Server.estimates.revise(board.season, Edit.of(saved, wrong), "")
      ) fails e and e.message == "Give a number for each week of the season, in order."
    }
  })
}
