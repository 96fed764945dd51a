import test_tabs { css, role }
import server/scenarios
import ./helpers/accounts { id_of, invited, signed_in }
import ./helpers/board { latest_change }
import ./main { play }
import ./people

with scenarios

fn japan(manager_ids: List<Text>) -> MarketDetails {
  MarketDetails { name: "Japan", sailing_days: 14, manager_ids }
}

test "a planner adds a market, gives it a manager, edits it and deletes it" with test_tabs {
  play(() => {
    (ann, _) = invited("ann")
    tab = signed_in("admin").open_tab("/markets")
    tab.click("New market")
    tab.type("Name", "Japan")
    tab.type("Sailing time in days", "0")
    tab.type("Managers", "an")
    tab.click(role(:option, "ann (ann@example.com)"))
    tab.click("Add market")
    expect tab.is_visible("A sailing takes from 1 to 90 days.")
    tab.type("Sailing time in days", "14")
    tab.click("Add market")
    expect ann.open_tab("/markets").texts(css("tbody td")) == ["Japan Yours", "ann", "14", ""]

    tab.click("Edit Japan")
    tab.type("Sailing time in days", "16")
    tab.click("Save")
    expect latest_change(ann)
      == "Admin changed Japan (14 days, managed by ann) to Japan (16 days, managed by ann)."
    tab.click("Edit Japan")
    tab.click("Delete market")
    tab.click("Delete")
    expect ann.send(Server.markets.list()).is_empty()
  })
}

test "two people with one name can be told apart when choosing a manager" with test_tabs {
  play(() => {
    (planner, _) = (signed_in("admin"), invited("ann"))
    planner.send(Server.people.invite("ann", "other@example.com", :manager))
    tab = planner.open_tab("/markets")
    tab.click("New market")
    tab.type("Managers", "ann")
    expect Set.of(tab.texts(css("[role=option]"))).size == 2
  })
}

test "a market goes to the person whose address is picked, however alike the names look"
    with test_tabs {
  set_time_limit(2m)
  (lookalike, wanted) = (each("ann", "\u{430}nn"), each("ann", "other"))
  play(() => {
    (planner, _) = (signed_in("admin"), invited("ann"))
    planner.send(Server.people.invite(lookalike, "other@example.com", :manager))
    _ = planner.send(Server.markets.add(japan([])))
    tab = planner.open_tab("/markets")
    tab.click("Edit Japan")
    tab.type("Managers", "{wanted}@example.com")
    expect tab.has_text(css("[role=option]"), "{wanted}@example.com")
    tab.click(css("[role=option]"))
    tab.click("Save")
    expect planner.send(Server.markets.list())[0].details == japan([id_of(planner, wanted)])
  })
}

test "a manager can't add, change or delete a market, even their own" {
  play(() => {
    (ann, ann_id) = invited("ann")
    details = japan([ann_id])
    id = signed_in("admin").send(Server.markets.add(details))
    expect ann.send(Server.markets.add(details)) fails e and e.kind is :forbidden
    expect ann.send(Server.markets.update(id, Edit.of(details, japan([])))) fails e
      and e.kind is :forbidden
    expect ann.send(Server.markets.delete(id, Seen.of(details))) fails e and e.kind is :forbidden
  })
}

test "a market needs a name of its own, and managers who exist" {
  play(() => {
    planner = signed_in("admin")
    expect planner.send(Server.markets.add(japan(["ghost"]))) fails e
      and e.message.contains("who have an account")
    _ = planner.send(Server.markets.add(japan([])))
    expect planner.send(Server.markets.add(MarketDetails { ..japan([]), name: "japan" })) fails e
      and e.message == "There's already a market with that name."
  })
}

test "withdrawing an invitation takes that person off their markets" {
  play(() => {
    planner = signed_in("admin")
    planner.send(Server.people.invite("cy", "cy@example.com", :manager))
    cy_id = id_of(planner, "cy")
    _ = planner.send(Server.markets.add(japan([cy_id])))
    planner.send(Server.people.withdraw(cy_id))
    expect planner.send(Server.markets.list())[0].details == japan([])
    expect latest_change(planner) == "Admin took cy off Japan."
  })
}
