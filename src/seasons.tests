import test_tabs { css }
import time { Date }
import server/scenarios
import ./account { signed_in }
import ./main { play }
import ./people { invited }

const first_of_march = Date { year: 2027, month: 3, day: 1 }

test "a season starts on a Monday, and is listed with its dates" with scenarios, test_tabs {
  play(() => {
    tab = signed_in("admin").open_tab("/")
    tab.click("New season")
    tab.type("Name", "Gold 2027")
    tab.type("First Monday", "2027-03-02")
    tab.type("Weeks", "6")
    tab.click("Add season")
    expect tab.has_text(css("form"), "Choose a Monday")
    tab.type("First Monday", "2027-03-01")
    tab.click("Add season")
    expect tab.is_visible("1 Mar 2027 to 11 Apr 2027, 6 weeks")
  })
}

test "a season needs a planner, and a name of its own" with scenarios {
  play(() => {
    planner = signed_in("admin")
    _ = planner.send(Server.seasons.add("Gold", first_of_march, 6))
    expect planner.send(Server.seasons.add(" GOLD ", first_of_march, 6)) fails e
      and e.message == "There's already a season with that name."
    expect invited("ann").0.send(Server.seasons.add("Green", first_of_march, 6)) fails e
      and e.kind is :forbidden
  })
}
