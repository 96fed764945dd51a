// The notes that say which order a line of the history, or a proposed cut, is about.
import calls { Edit, Seen }
import test_tabs { BrowserTab, css }
import server/scenarios { TestClient, becomes_true, checkpoint, kill, start, wait }
import ../share/booking { Booking, ShipmentDetails }
import ./helpers/accounts { id_of, signed_in }
import ./helpers/board { Board, april, march }
import ./helpers/screens { accept, open_stock, standings }
import ./helpers/set_ups { one_picking, two_orders }
import ./history
import ./main { play }
import ./markets
import ./plans
import ./shipments

with scenarios

fn details(board: Board, id: Str) -> ShipmentDetails {
  plan = board.ann.send(Server.plans.get(board.season))
  (plan.shipments.first_where(it => it.id == id) else never).details()
}

fn amend(board: Board, id: Str, trays: Int, note: Str) {
  was = details(board, id)
  wanted = ShipmentDetails { booking: Booking { ..was.booking, trays }, note }
  _ = board.ann.send(Server.shipments.update(id, Edit.of(was, wanted)))
}

fn cancel(board: Board, id: Str) {
  board.ann.send(Server.shipments.cancel(id, Seen.of(details(board, id))))
}

// Returns what Ann did in each of her lines, and its note as the reader is sent it, oldest first.
fn anns_lines(reader: TestClient) -> List<(Text, Text)> {
  lines = reader.send(Server.history.list(none)).items.reversed().filter(it => it.author == "ann")
  lines.map(it => (Text(it.text.cut(' ').0), Text(it.note)))
}

test "each line keeps the note that its change left, even through a restart" {
  play(() => {
    board = one_picking()
    id = board.ship_to_japan(march(17), 300, note: "Aeon, order 17")
    amend(board, id, 300, "Aeon, order 18")
    amend(board, id, 250, "Aeon, order 18")
    amend(board, id, 200, "Seiyu")
    cancel(board, id)
    expected: List<(Text, Text)> = [
      ("planned", "Aeon, order 17"),
      ("changed", "Aeon, order 18"),
      ("changed", "Seiyu"),
      ("cancelled", "Seiyu"),
    ]
    expect anns_lines(board.ann) == expected
    kill()
    start([])
    expect anns_lines(board.ann) == expected
  })
}

test "a change that's refused leaves its note nowhere" {
  play(() => {
    board = one_picking()
    id = board.ship_to_japan(march(17), 300, note: "Aeon")
    expect amend(board, id, 1001, "Seiyu") fails e and e.kind is :invalid
    cancel(board, id)
    expect anns_lines(board.ann) == [("planned", "Aeon"), ("cancelled", "Aeon")]
  })
}

test "each accepted cut has its shipment's note of that moment, and the acceptance has none" {
  play(() => {
    board = two_orders("Aeon", "Seiyu")
    seen = board.propose()
    amend(board, board.plan().shipments[2].id, 300, "Life")
    board.ann.send(board.accepting(board.japan, seen))
    expect anns_lines(board.ann)[2..]
      == [("accepted", ""), ("changed", "Aeon"), ("changed", "Life")]
  })
}

test "a line's note is only sent to whoever manages its market now" {
  play(() => {
    board = one_picking()
    cancel(board, board.ship_to_japan(march(17), 300, note: "Aeon"))
    hidden: List<(Text, Text)> = [("planned", ""), ("cancelled", "")]
    for outsider in [board.bo, board.pat, signed_in("admin")] {
      expect anns_lines(outsider) == hidden
    }

    bo_id = id_of(board.pat, "bo")
    board.change_japan(japan => { japan.manager_ids = [bo_id] })
    expect anns_lines(board.ann) == hidden
    expect anns_lines(board.bo) == [("planned", "Aeon"), ("cancelled", "Aeon")]

    // Another market of the same name doesn't inherit them.
    japan = copy board.pat.send(Server.markets.list())[0].details
    board.pat.send(Server.markets.delete(board.japan, Seen.of(japan)))
    _ = board.pat.send(Server.markets.add(japan))
    expect anns_lines(board.bo) == hidden
  })
}

fn shown_notes(tab: BrowserTab) -> List<Text> { tab.texts(css(".order-note")) }

test "the history shows a note in full as plain text, and leaves no place for a blank one"
    with test_tabs {
  play(() => {
    (board, markup, long) = (one_picking(), `<b>Ōsaka</b> & "Kōbe"`, "W".repeat(200))
    for note in ["", "   ", "\u{3000}", markup, long] {
      _ = board.ship_to_japan(march(17), 10, note: note)
    }

    tab = board.ann.open_tab("/history")
    expect shown_notes(tab) == [long, markup] and tab.count(css(".history b")) == 0
    expect tab.texts(css(".history li:nth-child(2) p + .order-note")) == [markup]

    tab.resize(360, 740)
    box = tab.bounding_boxes(css(".order-note"))[0]
    expect box.x + box.width <= 360.0 and not tab.overflows_horizontally(css("html"))
    expect not tab.overflows_horizontally(css(".order-note", text: long))
    expect shown_notes(board.pat.open_tab("/history")).is_empty()
  })
}

// Returns each row of the reader's own market's table, where a note follows its cut.
fn own_rows(tab: BrowserTab) -> List<Text> { tab.texts(css(".ask.mine tbody tr")) }

test "a proposal shows its manager each shipment's present note, and mails none" with test_tabs {
  play(() => {
    (board, since) = (two_orders("Aeon", "Seiyu"), checkpoint())
    _ = board.propose()
    tab = open_stock(board, board.ann)
    (first, second) = ("1 17 Mar 300 60 240", "3 31 Mar 300 60 240")
    expect own_rows(tab) == [first, "Aeon", second, "Seiyu"]
    for outsider in [board.bo, board.pat] {
      expect not open_stock(board, outsider).received_text().contains("Aeon")
    }

    wait(1m)
    expect since.places_reached("60 off, leaving 240") == [:mail("ann@example.com")]
    expect since.places_reached("Aeon").is_empty()

    amend(board, board.plan().shipments[2].id, 300, "Life")
    expect becomes_true(15s, () => own_rows(tab) == [first, "Aeon", second, "Life"])
    expect standings(tab) == ["Waiting", "Waiting"]
    accept(tab, "Japan")
    tab.visit("/history")
    expect shown_notes(tab) == ["Life", "Aeon", "Seiyu", "Aeon"]
  })
}

test "a shipment that a cut cancels has its note in the history, and no longer in the proposal"
    with test_tabs {
  play(() => {
    board = one_picking()
    _ = (
      board.ship_to_japan(march(17), 1, note: "Sample"),
      board.ship_to_japan(march(31), 100, note: "   "),
    )
    _ = board.ship_to_spain(april(10), 100)
    board.estimate([101, 0, 0, 0, 0, 0])
    _ = board.propose()
    tab = open_stock(board, board.ann)
    expect own_rows(tab) == ["1 17 Mar 1 1 Cancels it", "Sample", "3 31 Mar 100 49 51"]
    accept(tab, "Japan")
    expect own_rows(tab) == ["1 1 1 Cancels it", "3 31 Mar 100 49 51"]
    expect anns_lines(board.ann)[3] == ("cancelled", "Sample")
  })
}

test "the longest note pushes no cut out of sight on a phone" with test_tabs {
  play(() => {
    long = "W".repeat(200)
    board = two_orders(long, "Seiyu")
    _ = board.propose()
    tab = open_stock(board, board.ann)
    tab.resize(360, 740)
    expect shown_notes(tab) == [long, "Seiyu"]
    expect tab.bounding_box(css(".mine table")).width
      <= tab.bounding_box(css(".mine > .row:first-child")).width
    expect not tab.overflows_horizontally(css("html"))
  })
}
