import calls { Edit, Seen }
import server/access_test { Customer }
import server/request_search
import server/scenarios { TestClient, anonymous, checkpoint, wait }
import server/two_worlds
import ../share/booking { ShipmentDetails }
import ../share/cuts { Cut }
import ../share/plan { Packing, by_week }
import ./answers
import ./estimates
import ./helpers/accounts { id_of, invited, signed_in }
import ./helpers/board { cancelling, changing, march, proposed, set_up, to_japan }
import ./history
import ./main { play }
import ./markets { MarketDetails }
import ./people
import ./plans
import ./proposals
import ./seasons { SeasonDetails }
import ./shipments
import ./standings

// Everyone who is signed in reads one plan, so only the routes that act for a market aren't
// `:shared`. This fails if a visitor or a leaver can use a route, or a manager can use another's
// shipments or what's only for planners. It finds each export by itself.
test "each route refuses those who may not use it" with scenarios {
  set_time_limit(5m)
  access_test.run(play, set_up_users, [
    :shared("/* except /_calls/shipments/* /_calls/answers/*"),
    :shared_input("POST /_calls/shipments/add", "season_id"),  // Every market ships from a season.
    :shared_reply("/_calls/shipments/*"),  // A refusal names the market, which everyone may see.
    :shared_reply("/_calls/answers/*"),
  ])
}

// The proofs say nothing of a call that panics, so this looks for one. Each seed spends ten seconds
// finding the routes, so there are a few long searches, and not 128 short ones.
test "no request makes the server panic" with scenarios {
  set_time_limit(5m)

  // The search can't follow an invitation. reset.tests and markets.tests have these two.
  except: [Str] = ["POST /_calls/reset/set_password", "POST /_calls/people/withdraw"]
  request_search.run(play, each(0, 1, 2, 3), set_up_and_delete, except: except, requests: 2000)
}

// The first test lets a `:shared` route send anything. This one plays a scene twice, changing only
// a secret, and fails if any route then sends an outsider something different. So do the next two.
test "only a planner can tell what someone's email address is" with scenarios {
  set_time_limit(5m)
  two_worlds.run(play, worlds => {
    (admin, (bo, _)) = (signed_in("admin"), invited("bo"))
    _ = worlds.secretly_either(
      owner: admin,
      outsiders: [bo, anonymous()],
      () => admin.post_call(Server.people.invite("Ann", "ann@example.com", :manager)),
      () => admin.post_call(Server.people.invite("Ann", "amy@example.com", :manager)),
    )

    // Ann is given a market, so that the markets and the history have to say who she is.
    ann_id = admin.send(Server.people.list()).filter(it => it.name == "Ann")[0].id
    (gold, japan) = (
      SeasonDetails { name: "Gold", weeks: 6 },
      MarketDetails { name: "Japan", sailing_days: 14, manager_ids: [ann_id] },
    )
    gold_id = admin.send(Server.seasons.add(gold.name, march(1), gold.weeks))
    japan_id = admin.send(Server.markets.add(japan))
    for outsider in [bo, anonymous()] {
      _ = outsider.post_call(Server.seasons.update(gold_id, Edit.of(gold, gold)))
      _ = outsider.post_call(Server.markets.update(japan_id, Edit.of(japan, japan)))
    }
  })
}

test "only a planner can tell that a market's manager has been disabled" with scenarios {
  set_time_limit(5m)

  // Whoever has her password can tell, by trying to sign in as her.
  two_worlds.run(play, except: ["POST /_calls/account/sign_in"], worlds => {
    board = set_up()
    (ann_id, id) = (id_of(board.pat, "ann"), board.ship_to_japan(march(22), 10))
    _ = worlds.secretly_either(
      owner: board.pat,
      outsiders: [board.bo, anonymous()],
      () => board.pat.post_call(Server.people.set_disabled(ann_id, true)),
      () => board.pat.post_call(Server.people.set_disabled(ann_id, false)),
    )

    booking = to_japan(march(22), 10)
    for outsider in [board.bo, anonymous()] {
      _ = outsider.post_call(board.adding(board.japan, booking))
      _ = outsider.post_call(changing(id, booking, booking))
      _ = outsider.post_call(cancelling(id, booking))
      _ = outsider.post_call(Server.proposals.propose(board.season, [], Seen.of(List<Cut>())))
    }
  })
}

test "only a market's managers can tell what its notes say" with scenarios {
  set_time_limit(5m)
  two_worlds.run(play, worlds => {
    (board, booking) = (set_up(), to_japan(march(22), 10))
    _ = worlds.secretly_either(
      owner: board.ann,
      outsiders: [board.bo, board.pat, anonymous()],
      () => board.ann.post_call(board.adding(board.japan, booking, note: "At $41")),
      () => board.ann.post_call(board.adding(board.japan, booking, note: "At $38")),
    )

    // A right guess has to be refused just as a wrong one is.
    (id, guess) = (board.plan().shipments[0].id, ShipmentDetails { booking, note: "At $41" })
    for outsider in [board.bo, board.pat] {
      _ = outsider.post_call(Server.shipments.update(id, Edit.of(guess, guess)))
      _ = outsider.post_call(Server.shipments.cancel(id, Seen.of(guess)))
    }

    // A proposal is worked out from the plan, which has the note.
    board.estimate([5, 0, 0, 0, 0, 0])
    seen = proposed(board.pat, board.season)
    for outsider in [board.bo, board.pat] {
      _ = outsider.post_call(Server.standings.get(board.season))
      _ = outsider.post_call(Server.answers.accept(board.season, board.japan, seen))
    }

    // The cut's line in the history has the note too.
    board.ann.send(Server.answers.accept(board.season, board.japan, seen))
    for outsider in [board.bo, board.pat] { _ = outsider.post_call(Server.history.list(none)) }
  })
}

// Neither the test above nor privacy.stet looks at the log or the mail.
test "a note isn't logged or mailed, and is hidden from its writer once she leaves its market"
    with scenarios {
  play(() => {
    (board, since, note) = (set_up(), checkpoint(), "For Mercado Sol")
    _ = board.ann.send(board.adding(board.japan, to_japan(march(22), 777), note: note))
    expect board.ann.send(board.adding(board.japan, to_japan(march(22), 9000), note: note)) fails e
      and e.kind is :invalid
    board.estimate([0, 0, 0, 0, 0, 0])
    wait(1m)
    expect since.places_reached("Japan, 777 trays") == [:mail("ann@example.com")]
    expect since.places_reached(note).is_empty()

    expect board.ann.send(Server.plans.get(board.season)).shipments[0].note == note
    board.change_japan(japan => japan.manager_ids.clear())
    expect board.ann.send(Server.plans.get(board.season)).shipments[0].note == ""
  })
}

// What a planner may use comes after `except`, so that a route that's added later is refused too.
const only_for_admins = """
  /_calls/people/* except /_calls/people/list /_calls/people/invite /_calls/people/withdraw
  /_calls/people/set_disabled
  """

const only_once_signed_in =
  "/_calls/* except /_calls/account/sign_in /_calls/reset/* /_calls/session /_calls/sign_out"

// This is called for each of two users, on one server. If the test can't make an export work, it
// prints a line to add here, and a release waits for that.
fn set_up_users(name: Str) -> Customer {
  ((user, user_id), signed_out, admin) =
    (invited(name), invited("old-{name}").0, signed_in("admin"))
  expect signed_out.post("/_calls/sign_out", "").status() == 204
  ((clerk, _), (leaver, leaver_id)) =
    (invited("clerk-{name}", :planner), invited("left-{name}", :planner))
  season = clerk.send(Server.seasons.add("{name} crop", march(1), 2))
  estimate = Edit.of(by_week([0, 0]), by_week([5000, 5000]))
  _ = clerk.send(Server.estimates.revise(season, estimate, ""))
  details = MarketDetails {
    name: "{name} market",
    sailing_days: 14,
    manager_ids: [user_id, leaver_id],
  }

  market = clerk.send(Server.markets.add(details))
  (small, large) = (to_japan(march(22), 10), to_japan(march(22), 20))
  adding = Server.shipments.add(season, market, ShipmentDetails { booking: small })
  _ = user.send(changing(user.send(adding), small, large))
  user.send(cancelling(user.send(adding), small))
  _ = leaver.send(changing(leaver.send(adding), small, large))

  // `leavers` aren't tried on a `:shared` route, so this one is `refused` all of them.
  (disabled, disabled_id) = invited("gone-{name}", :planner)
  admin.send(Server.people.set_disabled(disabled_id, true))
  share_out_a_shortfall(name, admin, user, market)
  Customer {
    people: [user],
    staff: [copy admin, copy clerk],  // They may see every user's data.
    staff_only: [
      "/_calls/people/*",
      "/_calls/estimates/*",
      "/_calls/proposals/*",
      "/_calls/seasons/* except /_calls/seasons/list",
      "/_calls/markets/* except /_calls/markets/list /_calls/markets/managers",
    ],
    refused: [
      (signed_out, only_once_signed_in),
      (disabled, only_once_signed_in),
      (clerk, only_for_admins),
      (clerk, "/_calls/shipments/*"),
      (clerk, "/_calls/answers/*"),
    ],
    leavers: [(leaver, admin.new_call(Server.people.set_disabled(leaver_id, true)))],
  }
}

// This has a season of its own, so that the other keeps trays to be booked.
fn share_out_a_shortfall(name: Str, staff: TestClient, user: TestClient, market: Str) {
  season = staff.send(Server.seasons.add("{name} hail", march(1), 1))
  _ = staff.send(Server.estimates.revise(season, Edit.of(by_week([0]), by_week([50])), ""))
  details = ShipmentDetails { booking: to_japan(march(17), 50) }
  _ = user.send(Server.shipments.add(season, market, details))
  _ = staff.send(Server.estimates.revise(season, Edit.of(by_week([50]), by_week([40])), ""))
  user.send(Server.answers.accept(season, market, proposed(staff, season)))
  _ = staff.send(Server.estimates.revise(season, Edit.of(by_week([40]), by_week([30])), ""))
  user.send(Server.answers.decline(season, market, proposed(staff, season), "Fixed contract"))
  staff.send(Server.proposals.withdraw(season, proposed(staff, season)))
  _ = proposed(staff, season)
}

// The search starts from the requests that it has seen succeed.
fn set_up_and_delete(name: Str) -> Customer {
  (customer, admin) = (set_up_users(name), signed_in("admin"))
  spare = MarketDetails { name: "spare {name}", sailing_days: 1, manager_ids: [] }
  (market, slower) =
    (admin.send(Server.markets.add(spare)), MarketDetails { ..spare, sailing_days: 2 })
  _ = admin.send(Server.markets.update(market, Edit.of(spare, slower)))
  admin.send(Server.markets.delete(market, Seen.of(slower)))
  season = admin.send(Server.seasons.add(spare.name, march(1), 1))
  admin.send(Server.seasons.delete(season, Seen.of(Packing([0]))))
  customer
}
