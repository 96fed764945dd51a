import server/scenarios { checkpoint, last_as_reply, wait }
import ./main { play }
import ./people { id_of }
import ./plans { busy_board }

with scenarios

test "a manager is mailed once about their own affected shipments, and only as things get worse" {
  play(() => {
    (board, since) = (busy_board(), checkpoint())
    board.estimate([1000, 1500, 500, 0, 1500, 0])
    wait(1m)
    board.estimate([1000, 1600, 500, 0, 1500, 0])
    wait(1m)
    expect since.outgoing_calls("MAIL bo@example.com").size == 1
    expect since.outgoing_calls("MAIL ann@example.com").is_empty()

    board.estimate([1000, 0, 0, 0, 0, 0])
    wait(1m)
    expect since.outgoing_calls("MAIL ann@example.com").size == 1
    body = last_as_reply(since.outgoing_calls("MAIL ann@example.com")).body
    expect body.contains("The fruit first runs short in week 3 (15 Mar), by 200 trays.")
    expect body.lines().filter(line => line.starts_with("- ")) == [
      "- Japan, 800 trays, loading in week 3 (15 Mar)",
      "- Japan, 700 trays, loading in week 6 (5 Apr)",
    ]
  })
}

test "someone who has left isn't mailed" {
  play(() => {
    (board, since) = (busy_board(), checkpoint())
    board.pat.send(Server.people.set_disabled(id_of(board.pat, "bo"), true))
    board.estimate([1000, 0, 0, 0, 0, 0])
    wait(1m)
    expect since.outgoing_calls("MAIL bo@example.com").is_empty()
  })
}
