// Managers who can't be reached, and what someone hears when they're given a market.
import test_tabs { BrowserTab, css }
import server/scenarios { Checkpoint, TestClient, checkpoint, last_as_reply, wait }
import ./answering { open }
import ./board { Board }
import ./main { play }
import ./people { id_of, invited }
import ./plans { table_column }
import ./proposals { put_forward, short_season }

with scenarios

// Returns who manages Japan, as the alert, the proposal, the list of markets and, for someone who
// can open them, the previews of the cuts and of an estimate give it.
fn japans_managers(board: Board, reader: TestClient) -> List<Text> {
  tab = open(board, reader)
  var shown: List<Text> = [in_alert(tab), tab.texts(css(".ask hgroup p"))[0]]
  if tab.is_visible("Share out the shortfall") {
    tab.click("Share out the shortfall")
    shown.push(tab.texts(css(".market-totals small"))[0])
    tab.visit("/seasons/{board.gold}/packing")
    shown.push(in_alert(tab))
  }

  tab.visit("/markets")
  shown.push(table_column(tab, 2)[0])
  tab.close()
  shown
}

fn in_alert(tab: BrowserTab) -> Text {
  tab.texts(css(".shortfall small"))[0].cut_text(" · ").1 else never
}

fn everywhere(names: Str) -> List<Text> { List.filled(5, Text(names)) }

// Returns the lines that each mail to them lists, with warnings before requests.
fn mailed(since: Checkpoint, name: Str) -> List<List<Text>> {
  mails = since.outgoing_calls("MAIL {name}@example.com").map(it => Text(last_as_reply([it]).body))
  mails
    .sorted_by(it => (not it.starts_with("The estimate"), Text(it)))
    .map(body => body.lines().filter(it => it.starts_with("- ")).map(it => Text(it)))
}

const japans_warning: List<Text> = ["- Japan, 300 trays, loading in week 3 (15 Mar)"]

const japans_request: List<Text> = [
  "- Japan, 300 trays, loading in week 1 (1 Mar): 60 off, leaving 240",
  "- Japan, 300 trays, loading in week 3 (15 Mar): 60 off, leaving 240",
]

// Ann was disabled before the estimate fell and the cuts were proposed. Bo has had his mail.
fn without_ann() -> Board {
  board = short_season()
  board.estimate([1000, 0, 0, 0, 500, 0])
  board.pat.send(Server.people.set_disabled(id_of(board.pat, "ann"), true))
  board.estimate([800, 0, 0, 0, 500, 0])
  _ = put_forward(board)
  wait(1m)
  board
}

test "the planner sees that a manager is disabled, or hasn't accepted" with test_tabs {
  play(() => {
    board = without_ann()
    expect japans_managers(board, board.pat) == everywhere("ann (disabled)")
    (_, cy_id) = invited("cy")
    board.pat.send(Server.people.invite("di", "di@example.com", :manager))
    board.change_japan(japan => { japan.manager_ids = [cy_id, id_of(board.pat, "di")] })
    expect japans_managers(board, board.pat) == everywhere("cy, di (invited)")
  })
}

test "a manager's replacement gets the warning and the request, and nobody else gets more" {
  play(() => {
    (board, (_, cy_id)) = (without_ann(), invited("cy"))
    board.pat.send(Server.people.invite("di", "di@example.com", :manager))
    wait(1m)
    since = checkpoint()
    board.change_japan(japan => { japan.manager_ids = [cy_id] })
    wait(1h)
    expect mailed(since, "cy") == [japans_warning, japans_request]
    expect since.outgoing_calls("MAIL").size == 2

    board.change_japan(japan => { japan.name = "Nippon" })
    board.change_japan(japan => japan.manager_ids.push(id_of(board.pat, "di")))
    wait(1h)
    expect since.outgoing_calls("MAIL").size == 2
  })
}
