import test_tabs { css }
import server/scenarios
import ../share/calendar { days_after }
import ./helpers/accounts { invited, signed_in }
import ./helpers/board { march, set_up }
import ./helpers/screens { open_estimate }
import ./main { play }

test "a season starts on a Monday, and is listed with its dates" with scenarios, test_tabs {
  play(() => {
    tab = signed_in("admin").open_tab("/")
    tab.click("New season")
    tab.type("Name", "Gold 2027")
    tab.type("First Monday", "2027-03-02")
    tab.type("Weeks", "6")
    tab.click("Add season")
    expect tab.has_text(css("form"), "Choose a Monday")
    tab.type("First Monday", "2027-03-01")
    tab.click("Add season")
    expect tab.is_visible("1 Mar 2027 to 11 Apr 2027, 6 weeks")
  })
}

test "a season needs a planner, and a name of its own" with scenarios {
  play(() => {
    planner = signed_in("admin")
    _ = planner.send(Server.seasons.add("Gold", march(1), 6))
    expect planner.send(Server.seasons.add(" GOLD ", march(1), 6)) fails e
      and e.message == "There's already a season with that name."
    expect invited("ann").0.send(Server.seasons.add("Green", march(1), 6)) fails e
      and e.kind is :forbidden
  })
}

test "a planner lengthens a season, can't shorten it, and deletes it" with scenarios, test_tabs {
  play(() => {
    board = set_up()
    tab = open_estimate(board)
    tab.click("Edit season")
    tab.type("Length in weeks", "5")
    tab.click("Save")
    expect tab.is_visible("A season can be made longer, but not shorter.")
    tab.type("Length in weeks", "7")
    tab.click("Save")
    expect board.plan().packing == [1000, 2000, 500, 0, 1500, 0, 0]
    expect tab.value("Trays packed in week 7") == "0"
    tab.click("Edit season")
    tab.click("Delete season")
    tab.click("Delete")
    expect tab.address() == "/" and tab.has_text(css(".empty"), "Start a season")
    expect board.ship_to_japan(march(22), 1) fails e and e.message.contains("no such season")
  })
}

test "a manager can't change a season, and nobody can delete one that has shipments"
    with scenarios {
  play(() => {
    board = set_up()
    deleting = Server.seasons.delete(board.season, Seen.of(board.plan().packing))
    change =
      Edit.of(SeasonDetails { name: "Gold", weeks: 6 }, SeasonDetails { name: "Red", weeks: 6 })
    expect board.ann.send(Server.seasons.update(board.season, change)) fails e
      and e.kind is :forbidden
    expect board.ann.send(deleting) fails e and e.kind is :forbidden
    _ = board.ship_to_japan(march(22), 1)
    expect board.pat.send(deleting) fails e
      and e.message == "Gold has shipments, so it can't be deleted."
  })
}

test "the first screen sums up each season, with the one under way first"
    with scenarios, test_tabs {
  play(() => {
    board = set_up()
    _ = board.ship_to_japan(march(22), 2400)
    _ = board.pat.send(Server.seasons.add("Old", days_after(march(1), -7), 1))
    _ = board.pat.send(Server.seasons.add("Green", march(15), 4))
    tab = board.bo.open_tab("/")
    expect tab.texts(css(".season h2")) == ["Gold", "Green", "Old"]
    expect tab.texts(css(".season .badge")) == ["Week 1", "To come", "Ended"]
    expect tab.texts(css(".season:first-child dd")) == ["600", "2,400", "5,000"]
    board.estimate([1000, 1000, 500, 0, 1500, 0])
    tab.reload()
    expect tab.texts(css(".season .danger"))
      == ["The fruit first runs short in week 2 (8 Mar), by 400 trays."]
  })
}
