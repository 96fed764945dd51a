import test_tabs { css }
import time { Date }
import server/scenarios { TestClient }
import ./account { signed_in }
import ./main { play }
import ./people { invited }
import ./seasons

pub fn latest_change(reader: TestClient) -> Text {
  changes = reader.send(Server.history.list(none))
  "{changes.items[0].author} {changes.items[0].text}"
}

test "a manager reads who did what, newest first and a page at a time" with scenarios, test_tabs {
  play(() => {
    (planner, tab) = (signed_in("admin"), invited("ann").0.open_tab("/history"))
    expect tab.is_visible("Nothing has happened yet.")
    for number in 1..=52 {
      _ = planner.send(
        Server.seasons.add("Crop {number}", Date { year: 2027, month: 3, day: 1 }, 1)
      )
    }

    tab.reload()
    expect tab.count(css(".history p")) == 50
    expect tab.texts(css(".history p"))[0] == "Admin started the season Crop 52."
    tab.click("Older changes")
    expect tab.texts(css(".history p"))
      == ["Admin started the season Crop 2.", "Admin started the season Crop 1."]
  })
}
