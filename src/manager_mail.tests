// What goes for both mails: who can't be mailed, and what someone hears when they're given a
// market.
import calls { Seen }
import test_tabs { BrowserTab, css }
import server/scenarios {
  Checkpoint, TestClient, anonymous, becomes_true, checkpoint, kill, set_peer, start, wait,
}
import ./helpers/accounts { id_of, invited, mailed_code, signed_in }
import ./helpers/board { Board, Market, april, latest_change, march }
import ./helpers/mailbox { is_warning, japans_request, japans_warning, mailed, mails_to }
import ./helpers/screens { open_stock, standings, table_column }
import ./helpers/set_ups { short_season, warned_season }
import ./main { play }
import ./people
import ./reset

with scenarios

// Returns who manages Japan, as the alert, the proposal, the list of markets and, for someone who
// can open them, the previews of the cuts and of an estimate give it.
fn japans_managers(board: Board, reader: TestClient) -> List<Text> {
  tab = open_stock(board, reader)
  var shown: List<Text> = [in_alert(tab), tab.texts(css(".ask hgroup p"))[0]]
  if tab.is_visible("Share out the shortfall") {
    tab.click("Share out the shortfall")
    shown.push(tab.texts(css(".market-totals small"))[0])
    tab.visit("/seasons/{board.season}/packing")
    shown.push(in_alert(tab))
  }

  tab.visit("/markets")
  shown.push(table_column(tab, 2)[0])
  tab.close()
  shown
}

fn in_alert(tab: BrowserTab) -> Text {
  tab.texts(css(".shortfall small"))[0].cut_text(" · ").1 else never
}

fn everywhere(names: Str) -> List<Text> { List.filled(5, Text(names)) }

// Ann was disabled before the estimate fell and the cuts were proposed. Bo has had his mail.
fn without_ann() -> Board {
  board = short_season()
  board.estimate([1000, 0, 0, 0, 500, 0])
  board.pat.send(Server.people.set_disabled(id_of(board.pat, "ann"), true))
  board.estimate([800, 0, 0, 0, 500, 0])
  _ = board.propose()
  wait(1m)
  board
}

test "the planner sees that a manager is disabled, or hasn't accepted" with test_tabs {
  play(() => {
    board = without_ann()
    expect japans_managers(board, board.pat) == everywhere("ann (disabled)")
    (_, cy_id) = invited("cy")
    board.pat.send(Server.people.invite("di", "di@example.com", :manager))
    board.change_japan(japan => { japan.manager_ids = [cy_id, id_of(board.pat, "di")] })
    expect japans_managers(board, board.pat) == everywhere("cy, di (invited)")
  })
}

test "each screen says when a market has no manager, and it's still asked" with test_tabs {
  play(() => {
    board = warned_season()
    board.change_japan(japan => japan.manager_ids.clear())
    _ = board.propose()
    expect japans_managers(board, board.pat)
      == ["no manager", "No manager", "No manager", "no manager", "Nobody yet"]
    tab = open_stock(board, board.pat)
    expect tab.texts(css(".shortfall small")) == ["Arrives 31 Mar · no manager"]
    expect standings(tab) == ["Waiting", "Waiting"]
  })
}

test "a manager's replacement gets the warning and the request, and nobody else gets more" {
  play(() => {
    (board, (_, cy_id)) = (without_ann(), invited("cy"))
    board.pat.send(Server.people.invite("di", "di@example.com", :manager))
    wait(1m)
    since = checkpoint()
    board.change_japan(japan => { japan.manager_ids = [cy_id] })
    wait(1h)
    expect mailed(since, "cy") == [japans_warning, japans_request]
    expect since.outgoing_calls("MAIL").size == 2

    board.change_japan(japan => { japan.name = "Nippon" })
    board.change_japan(japan => japan.manager_ids.push(id_of(board.pat, "di")))
    wait(1h)
    expect since.outgoing_calls("MAIL").size == 2
  })
}

test "accepting an invitation brings none of the mail that was missed, and the next fall does" {
  play(() => {
    (board, invitation) = (warned_season(), checkpoint())
    board.pat.send(Server.people.invite("di", "di@example.com", :manager))
    board.change_japan(japan => japan.manager_ids.push(id_of(board.pat, "di")))
    _ = board.propose()
    wait(1h)
    expect mails_to(invitation, "di").size == 1

    since = checkpoint()
    anonymous().send(Server.reset.set_password(mailed_code("di", invitation), "a-password"))
    wait(1h)
    expect mails_to(since, "di").is_empty()
    board.estimate([790, 0, 0, 0, 500, 0])
    wait(1h)
    expect mailed(since, "di") == [japans_warning] and mails_to(since, "bo").is_empty()
    expect mails_to(since, "di")[0].contains("short in week 3 (15 Mar), by 210 trays.")
  })
}

test "being enabled again brings none of the mail that was missed" {
  play(() => {
    (board, since) = (without_ann(), checkpoint())
    board.pat.send(Server.people.set_disabled(id_of(board.pat, "ann"), false))
    wait(1h)
    expect mails_to(since, "ann").is_empty()
  })
}

test "mail that's held up through a restart goes to whoever has the market by then" {
  play(() => {
    (board, (_, cy_id)) = (warned_season(), invited("cy"))
    set_peer("smtp", :down)
    board.estimate([790, 0, 0, 0, 500, 0])
    _ = board.propose()
    board.change_japan(japan => { japan.manager_ids = [cy_id] })
    kill()
    start([])
    wait(1m)
    since = checkpoint()
    set_peer("smtp", :ok)
    wait(1h)
    expect mails_to(since, "ann").is_empty()
    expect mailed(since, "cy") == [
      japans_warning,
      [
        "- Japan, 300 trays, loading in week 1 (1 Mar): 63 off, leaving 237",
        "- Japan, 300 trays, loading in week 3 (15 Mar): 63 off, leaving 237",
      ],
    ]
    expect mailed(since, "bo")
      == [["- Spain, 400 trays, loading in week 2 (8 Mar): 84 off, leaving 316"]]
  })
}

test "only planners and admins are told who is disabled or invited, and never by the history"
    with test_tabs {
  set_time_limit(2m)
  play(() => {
    board = without_ann()
    for name in ["di", "ed"] {
      board.pat.send(Server.people.invite(name, "{name}@example.com", :manager))
    }

    board.change_japan(
      japan => japan.manager_ids.extend(["di", "ed"].map(it => id_of(board.pat, it)))
    )
    expect latest_change(board.pat).ends_with("(14 days, managed by ann, di, ed).")
    board.pat.send(Server.people.set_disabled(id_of(board.pat, "ed"), true))
    expect japans_managers(board, signed_in("admin"))
      == everywhere("ann (disabled), di (invited), ed (disabled)")
    expect japans_managers(board, board.bo) == everywhere("ann, di, ed")[..3]
  })
}

test "an open screen drops a mark once that manager can be mailed" with test_tabs {
  play(() => {
    (board, since) = (without_ann(), checkpoint())
    board.pat.send(Server.people.invite("di", "di@example.com", :manager))
    tab = open_stock(board, board.pat)
    board.change_japan(japan => japan.manager_ids.push(id_of(board.pat, "di")))
    expect becomes_true(15s, () => in_alert(tab) == "ann (disabled), di (invited)")
    anonymous().send(Server.reset.set_password(mailed_code("di", since), "a-password"))
    expect becomes_true(15s, () => in_alert(tab) == "ann (disabled), di")
    board.pat.send(Server.people.set_disabled(id_of(board.pat, "ann"), false))
    expect becomes_true(15s, () => in_alert(tab) == "ann, di")
  })
}

type Person = cy | di | ed

// `staff` gives someone a market, or takes it from them if they have it.
type Event = staff(Person, Market) | retime(Market) | decline(Market) | outdate_spain | disable_cy

// Gold is short for Japan alone, and asks both markets. Green is short for both, and asks Spain.
// Cy and Ed have accepted their invitations, and Di hasn't.
fn two_short_seasons() -> (Board, Text) {
  board = short_season()
  green = board.in_new_season("Green", 1)
  green.estimate([20])
  _ = (green.ship_to_japan(march(17), 10), green.ship_to_spain(april(3), 10))
  green.estimate([15])
  _ = (board.propose(), green.propose([board.japan]), invited("cy"), invited("ed"))
  board.pat.send(Server.people.invite("di", "di@example.com", :manager))
  wait(1m)
  (board, green.season)
}

// Returns whom each mail is to, which season it links to, and whether it's a warning or a request.
fn all_mail(since: Checkpoint, green: Str) -> List<Text> {
  ["ann", "bo", "pat", "cy", "di", "ed"].flat_map(name => {
    mails_to(since, name).map(mail => {
      season = if mail.contains("/seasons/{green}") { "Green" } else { "Gold" }
      "{name}: {season} {if is_warning(mail) { "warning" } else { "request" }}"
    })
  })
}

test "whoever is given a market hears all that's asked of it, and no other change mails anyone" (
  events: List<Event>,
) {
  set_time_limit(5m)
  play(() => {
    (board, green) = two_short_seasons()
    var given = Set<(Person, Market)>(), is_waiting = [true, true], is_cy_disabled = false
    for event in events {
      since = checkpoint()
      var expected = List<Text>()
      match event {
        :staff(person, market) => {
          (id, is_new) = (id_of(board.pat, person.name), not given.has((person, market)))
          if is_new { given.add((person, market)) } else { given.swap_remove((person, market)) }
          board.change_market(market, details => {
            if is_new {
              details.manager_ids.push(id)
            } else {
              details.manager_ids.retain(it => it != id)
            }
          })

          if is_new and (person is :ed or (person is :cy and not is_cy_disabled)) {
            own = if market is :japan { "Gold warning" } else { "Green request" }
            expected = ["{person.name}: Green warning", "{person.name}: {own}"]
            if is_waiting[Int(market)] { expected.push("{person.name}: Gold request") }
          }
        }
        :retime(market) => board.change_market(market, details => {
          details.sailing_days = details.sailing_days % 90 + 1
          details.manager_ids.reverse()
        })
        :decline(market) => {
          seen = Seen.of(Text(board.proposal()?.id else never))
          _ = board.manager(market).post_call(board.declining(board.market_id(market), seen))
          is_waiting[Int(market)] = false
        }
        :outdate_spain => {
          board.resize(:spain, 399)
          is_waiting[Int(Market.spain)] = false
        }
        :disable_cy => {
          is_cy_disabled = not is_cy_disabled
          board.pat.send(Server.people.set_disabled(id_of(board.pat, "cy"), is_cy_disabled))
        }
      }

      wait(10s)
      expect all_mail(since, green).sorted() == expected.sorted()
    }
  })
}

// Weeks 2 and 3 are short, so each market has a shipment to be warned of.
test "a manager who gains a market while their mail is held up, or on its way, hears of it once" {
  set_time_limit(2m)
  is_on_its_way = each(false, true)
  play(() => {
    board = warned_season()
    set_peer("smtp", if is_on_its_way { :slow(20s) } else { :down })
    var since = checkpoint()
    board.estimate([600, 0, 0, 0, 900, 0])
    _ = board.propose()
    wait(5s)
    board.change_japan(japan => japan.manager_ids.push(id_of(board.pat, "bo")))
    if not is_on_its_way {
      kill()
      start([])
      wait(1m)
      since = checkpoint()
      set_peer("smtp", :ok)
    }

    wait(1h)
    markets = mailed(since, "bo").map(lines => lines.map(it => Text(it[2..7])).join(" "))
    (warning, request) = ("Spain Japan", "Japan Japan Spain")
    expect markets.filter(it => it != "Spain") == [warning, request]
    expect markets.count(it => it == "Spain") == if is_on_its_way { 2 } else { 0 }
  })
}
