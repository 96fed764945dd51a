import server/scenarios { PeerResponse, checkpoint, kill, set_peer, start, wait }
import ./helpers/accounts { id_of }
import ./helpers/board { april, march, set_up }
import ./helpers/mailbox { japans_request, mailed, mails_to, spains_request }
import ./helpers/set_ups { warned_season }
import ./main { play }
import ./people
import ./proposals

with scenarios

test "each manager who's asked gets one mail of their own cuts" {
  play(() => {
    (board, since) = (warned_season(), checkpoint())
    _ = board.propose()
    wait(1h)
    expect mailed(since, "ann") == [japans_request] and mailed(since, "bo") == [spains_request]
    expect mailed(since, "pat").is_empty()
    body = mails_to(since, "bo").last() else never
    expect body.contains("https://app.example/seasons/{board.season}")
  })
}

test "a manager of two markets gets one mail, and one who has left gets none" {
  play(() => {
    board = warned_season()
    board.change_japan(japan => japan.manager_ids.push(id_of(board.pat, "bo")))
    wait(1m)  // That brings him Japan's warning.
    since = checkpoint()
    board.pat.send(Server.people.set_disabled(id_of(board.pat, "ann"), true))
    _ = board.propose()
    wait(1h)
    expect mailed(since, "bo") == [japans_request + spains_request]
      and mailed(since, "ann").is_empty()
  })
}

test "the mail says when a cut would cancel a shipment" {
  play(() => {
    board = set_up()
    _ = (board.ship_to_japan(march(17), 1), board.ship_to_spain(april(10), 100))
    board.estimate([51, 0, 0, 0, 0, 0])
    wait(1m)
    since = checkpoint()
    _ = board.propose()
    wait(1m)
    expect mailed(since, "ann")
      == [["- Japan, 1 tray, loading in week 1 (1 Mar): 1 off, which cancels it"]]
  })
}

test "the mail outlasts a crash, and a long weekend of any trouble with the relay" {
  set_time_limit(2m)
  trouble: PeerResponse = each(:down, :drop, :status(452), :status(550))
  play(() => {
    board = warned_season()
    set_peer("smtp", trouble)
    _ = board.propose()
    kill()
    start([])
    wait(24h * 4)
    since = checkpoint()
    set_peer("smtp", :ok)
    wait(1h)
    expect mailed(since, "ann") == [japans_request] and mailed(since, "bo") == [spains_request]
  })
}

type Meanwhile = accepted | declined | out_of_date | withdrawn | replaced

test "a mail that has been held up is only sent to a manager whose market is still waiting" {
  meanwhile = each(Meanwhile.all)
  play(() => {
    board = warned_season()
    set_peer("smtp", :down)
    seen = board.propose()
    wait(1m)
    match meanwhile {
      :accepted => board.bo.send(board.accepting(board.spain, seen))
      :declined => board.bo.send(board.declining(board.spain, seen))
      :out_of_date => board.resize(:spain, 390)
      :withdrawn => board.pat.send(Server.proposals.withdraw(board.season, seen))
      :replaced => _ = board.propose()
    }

    wait(1s)
    since = checkpoint()
    set_peer("smtp", :ok)
    wait(1h)
    expect mailed(since, "ann") == if meanwhile is :withdrawn { [] } else { [japans_request] }
    expect mailed(since, "bo") == if meanwhile is :replaced { [spains_request] } else { [] }
  })
}
