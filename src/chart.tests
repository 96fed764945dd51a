// These read the chart back from the page.
import test_tabs { BrowserTab, css }
import server/scenarios { wait }
import ./helpers/board { march, set_up }
import ./helpers/screens { open_stock, table_column }
import ./helpers/set_ups { busy_board }
import ./main { play }

with scenarios

// Returns where each bar of one color begins and how tall it is, in percent of the chart's height.
fn bars(tab: BrowserTab, color: Str) -> List<(Int, Int)> {
  plot = tab.bounding_box(css(".plot"))
  tab.bounding_boxes(css(".plot .fill-{color}")).map(bar => {
    bottom = plot.y + plot.height - bar.y - bar.height
    (percent(bottom / plot.height), percent(bar.height / plot.height))
  })
}

fn percent(fraction: F64) -> Int { (fraction * 100.0).round().to_int_clamped(-999, 999) }

test "each bar is split into free and held trays, and a short week's hangs below zero"
    with test_tabs {
  play(() => {
    board = busy_board()
    board.estimate([1000, 1400, 300, 0, 1500, 0])

    // The stock is [600, 2000, 1500, -500, 1000, 300], so 1% is 25 trays, and zero is at 20%.
    tab = open_stock(board, board.bo)
    expect tab.texts(css(".tick span")) == ["2k", "1.5k", "1k", "500", "0", "-500"]
    expect bars(tab, "free") == [(20, 12), (20, 12)]
    expect bars(tab, "held") == [(20, 24), (20, 80), (20, 60), (32, 28)]
    expect bars(tab, "short") == [(0, 20)]
    expect tab.name_of(css(".week-bar.is-short")) == "Week 4, 22 Mar: 500 short"
    expect tab.count(css(".sailings button")) == 4
    expect tab.name_of(css(".sailings .is-short")) == "Spain loads 2,000 trays in week 4"
    expect tab.texts(css(".week-axis b")) == ["Mar", "Apr"]
    tab.click("Week 4, 22 Mar: 500 short")
    expect tab.is_visible("The stock is 500 trays short of what's been promised.")
    tab.visit("/")
    expect ["free", "held", "short"].map(color => tab.count(css(".sketch .fill-{color}")))
      == [2, 4, 1]
  })
}

test "picking a week says whose later sailing needs its stock" with test_tabs {
  play(() => {
    board = busy_board()
    tab = board.ann.open_tab("/seasons/{board.season}?week=99")
    tab.click("Week 2, 8 Mar: 2,600 in stock, 300 free")
    expect tab.is_visible("Week 2, 8 Mar to 14 Mar") and tab.is_visible("300 trays free")
    expect tab.texts(css(".reason"))
      == ["The stock is 2,600 trays. It falls to 300 in week 4 (22 Mar), after loading for Spain."]
    tab.press("right")
    expect tab.is_visible("Week 3, 15 Mar to 21 Mar")
    tab.click("Japan loads 700 trays in week 6")
    expect tab.is_visible("1,100 trays free")
    expect tab.texts(css(".reason")) == ["No later sailing depends on this week's stock."]
  })
}

test "a market's dot adds up its week's shipments, and half the width is a quarter of the trays"
    with test_tabs {
  play(() => {
    board = busy_board()
    _ = board.ship_to_japan(march(17), 100)
    tab = open_stock(board, board.ann)
    expect tab.is_visible("Japan loads 500 trays in week 1")
    dots = tab.bounding_boxes(css(".sailings i"))
    expect percent(dots[0].width / dots[3].width) == 50
  })
}

test "the free trays of a week that has ended are grey, and keep their figures" with test_tabs {
  play(() => {
    board = set_up()
    board.estimate([400, 0, 0, 0, 0, 0])
    _ = board.ship_to_japan(march(17), 300)
    wait(24h * 7)
    tab = open_stock(board, board.ann)
    expect bars(tab, "ended") == [(0, 100)] and bars(tab, "free") == List.filled(5, (0, 100))
    expect tab.name_of(css(".week-bar:has(.fill-ended)"))
      == "Week 1, 1 Mar: 100 in stock, 100 free, ended"
    expect tab.is_visible("Week 2, 8 Mar: 100 in stock, 100 free")

    expect table_column(tab, 2)[..3] == ["1 Mar Ended", "8 Mar Now", "15 Mar"]
    expect table_column(tab, 6) == ["100", "100", "100", "100", "100", "100"]
    expect tab.texts(css("tbody tr:first-child strong.muted")) == ["100"]
    expect tab.count(css("tbody tr:first-child .free-trays")) == 0
    expect tab.count(css("tbody .free-trays")) == 5
    tab.visit("/")
    expect ["ended", "free"].map(color => tab.count(css(".sketch .fill-{color}"))) == [1, 5]
  })
}
