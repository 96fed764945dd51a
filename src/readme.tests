// The example in README.md, step by step. Change the two together.
import test_tabs { BrowserTab, css, open_tab, role }
import server/scenarios { checkpoint, wait }
import ./helpers/accounts { sign_in_by_form }
import ./helpers/mailbox { mailed }
import ./helpers/screens { accept, table_column, verdict }
import ./main { play }

fn add_market(tab: BrowserTab, name: Str, days: Str) {
  tab.click("New market")
  tab.type("Name", name)
  tab.type("Sailing time in days", days)
  tab.type("Managers", "Admin")
  tab.click(role(:option, "Admin (admin@example.com)"))
  tab.click("Add market")
}

// Returns what the form said of its loading.
fn plan_arrival(tab: BrowserTab, market: Str, arrival: Str, trays: Str) -> Text {
  tab.click("Plan an arrival")
  tab.type("Market", market)
  tab.type("Arrival", arrival)
  tab.type("Trays", trays)
  loading = copy verdict(tab)[0]
  tab.click("Promise trays")
  loading
}

test "the README's example gives the figures that it shows" with scenarios, test_tabs {
  play(() => {
    (tab, since) = (open_tab("/"), checkpoint())
    sign_in_by_form(tab, "admin", "a-password")
    tab.click("Markets")
    add_market(tab, "Japan", "14")
    add_market(tab, "Spain", "31")

    tab.click("Seasons")
    tab.click("New season")
    tab.type("Name", "Gold")
    tab.type("First Monday", "2100-03-01")
    tab.type("Weeks", "5")
    tab.click("Add season")
    for at, trays in [1000, 2000, 500, 0, 1500] {
      tab.type("Trays packed in week {at + 1}", "{trays}")
    }

    tab.click("Save estimate")

    tab.click("Stock")
    expect plan_arrival(tab, "Japan", "2100-03-17", "400")
      == "Loads in week 1, sailing on 3 Mar for 14 days."
    expect plan_arrival(tab, "Spain", "2100-04-22", "2800")
      == "Loads in week 4, sailing on 22 Mar for 31 days."
    expect [3, 4, 5, 6].map(position => table_column(tab, position)) == [
      ["1,000", "2,000", "500", "0", "1,500"],
      ["400", "0", "0", "2,800", "0"],
      ["600", "2,600", "3,100", "300", "1,800"],
      ["300", "300", "300", "300", "1,800"],
    ]

    tab.click("Packing estimate")
    tab.type("Trays packed in week 2", "1500")
    tab.click("Save estimate")
    tab.click("Stock")
    expect tab.is_visible("The fruit first runs short in week 4 (22 Mar), by 200 trays.")
    expect tab.texts(css(".shortfall strong")) == ["Spain, 2,800 trays"]
    expect table_column(tab, 6) == ["0", "0", "0", "0", "1,300"]
    wait(1m)
    expect mailed(since, "admin") == [["- Spain, 2,800 trays, loading in week 4 (22 Mar)"]]

    tab.click("Share out the shortfall")
    tab.click("Propose these cuts")
    expect tab.texts(css(".ask h3")) == ["Japan, 25 trays off", "Spain, 175 trays off"]
    accept(tab, "Japan")
    accept(tab, "Spain")
    expect tab.count(css(".shortfall")) == 0
    expect table_column(tab, 6) == ["0", "0", "0", "0", "1,500"]
  })
}
