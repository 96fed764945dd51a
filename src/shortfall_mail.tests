import calls { Edit }
import server/scenarios {
  Behavior, Checkpoint, PeerResponse, checkpoint, kill, set_peer, set_peer_behavior, start, wait,
}
import ./helpers/accounts { id_of }
import ./helpers/board { march }
import ./helpers/mailbox { mails_to }
import ./helpers/set_ups { busy_board, fully_promised }
import ./main { play }
import ./people
import ./seasons { SeasonDetails }

with scenarios

test "a manager is mailed once about their own affected shipments, and only as things get worse" {
  play(() => {
    (board, since) = (busy_board(), checkpoint())
    board.estimate([1000, 1500, 500, 0, 1500, 0])
    wait(1m)
    board.estimate([1000, 1600, 500, 0, 1500, 0])
    wait(1m)
    expect mails_to(since, "bo").size == 1
    expect mails_to(since, "ann").is_empty()

    board.estimate([1000, 0, 0, 0, 0, 0])
    wait(1m)
    expect mails_to(since, "ann").size == 1
    body = mails_to(since, "ann").last() else never
    expect body.contains("The fruit first runs short in week 3 (15 Mar), by 200 trays.")
    expect body.lines().filter(line => line.starts_with("- ")) == [
      "- Japan, 800 trays, loading in week 3 (15 Mar)",
      "- Japan, 700 trays, loading in week 6 (5 Apr)",
    ]
  })
}

test "someone who has left isn't mailed" {
  play(() => {
    (board, since) = (busy_board(), checkpoint())
    board.pat.send(Server.people.set_disabled(id_of(board.pat, "bo"), true))
    board.estimate([1000, 0, 0, 0, 0, 0])
    wait(1m)
    expect mails_to(since, "bo").is_empty()
  })
}

test "each of a market's managers gets one mail, unless they haven't accepted their invitation" {
  play(() => {
    board = busy_board()
    board.pat.send(Server.people.invite("cy", "cy@example.com", :manager))
    others = [id_of(board.pat, "cy"), id_of(board.pat, "pat"), id_of(board.pat, "bo")]
    board.change_japan(japan => japan.manager_ids.extend(others))
    wait(1m)

    since = checkpoint()
    board.estimate([1000, 0, 0, 0, 0, 0])
    wait(1m)
    expect ["ann", "pat", "bo", "cy"].map(it => mails_to(since, it).size) == [1, 1, 1, 0]
    body = mails_to(since, "bo").last() else never
    expect body.contains("- Japan, 800 trays") and body.contains("- Spain, 2,000 trays")
    expect body.contains("https://app.example/seasons/{board.season}")
  })
}

test "a warning outlasts an outage and a crash, unless the crop has recovered by then" {
  has_recovered = each(false, true)
  play(() => {
    board = busy_board()
    set_peer("smtp", :down)
    board.estimate([1000, 1500, 500, 0, 1500, 0])
    wait(10s)
    kill()
    start([])
    if has_recovered { board.estimate([1000, 1700, 500, 0, 1500, 0]) }

    since = checkpoint()
    set_peer("smtp", :ok)
    wait(1h)
    expect mails_to(since, "bo").size == if has_recovered { 0 } else { 1 }
  })
}

test "a manager whose mailbox was full is warned once it has room" {
  play(() => {
    board = busy_board()
    set_peer("smtp", :status(552))
    board.estimate([1000, 1500, 500, 0, 1500, 0])
    wait(1m)
    since = checkpoint()
    set_peer("smtp", :ok)
    wait(1h)
    expect mails_to(since, "bo").size == 1
  })
}

test "a warning outlasts a long weekend of any trouble with the relay" {
  set_time_limit(2m)
  trouble: PeerResponse = each(:down, :drop, :status(452), :status(550))
  play(() => {
    board = busy_board()
    set_peer("smtp", trouble)
    board.estimate([1000, 1500, 500, 0, 1500, 0])
    wait(24h * 4)
    since = checkpoint()
    set_peer("smtp", :ok)
    wait(1h)
    expect mails_to(since, "bo").size == 1
  })
}

test "an address that keeps being refused doesn't hold up a colleague's warning" {
  play(() => {
    board = busy_board()
    set_peer_behavior("smtp", Behavior { response: :status(550), path: "bo@example.com" })
    for cut in 0..20 { board.estimate([1000, 1500 - cut, 500, 0, 1500, 0]) }
    wait(1h)
    since = checkpoint()
    board.estimate([1000, 0, 0, 0, 0, 0])
    wait(1m)
    expect mails_to(since, "ann").size == 1
  })
}

// The first line of each mail to Japan's manager.
fn openings(since: Checkpoint) -> List<Text> { mails_to(since, "ann").map(it => it.lines()[0]) }

fn opening(season: Str, short: Int) -> Text {
  "The estimate for {season} has fallen. The fruit first runs short in week 1 (1 Mar), by {words.trays(short)}."
}

test "two falls while the mail is down bring one warning, and a later fall brings another" {
  play(() => {
    board = fully_promised()
    set_peer("smtp", :down)
    board.estimate([390, 0, 0, 0, 0, 0])
    wait(1m)
    board.estimate([380, 0, 0, 0, 0, 0])
    wait(1m)
    since = checkpoint()
    set_peer("smtp", :ok)
    wait(1h)
    expect openings(since) == [opening("Gold", 20)]
    board.estimate([370, 0, 0, 0, 0, 0])
    wait(1m)
    expect openings(since) == [opening("Gold", 20), opening("Gold", 30)]
  })
}

type Fruit = gold | green
type Lost = Int where 0 <= it <= 3
type Event = revise(Fruit, Lost) | pause | restart

// Each season has promised Japan all of its 400 trays, and each revision says how many are lost.
fn play_outage(trouble: PeerResponse, events: [Event]) {
  board = fully_promised()
  green = board.in_new_season("Green", 1)
  green.estimate([400])
  _ = green.ship_to_japan(march(17), 400)

  set_peer("smtp", trouble, optional: true)
  var lost = [0, 0]
  for event in events {
    match event {
      :revise(fruit, trays) => {
        lost[Int(fruit)] = trays
        match fruit {
          :gold => board.estimate([400 - trays, 0, 0, 0, 0, 0])
          :green => green.estimate([400 - trays])
        }
      }
      :pause => wait(3m)
      :restart => {
        kill()
        start([])
      }
    }
  }

  wait(1s)
  since = checkpoint()
  set_peer("smtp", :ok, optional: true)
  wait(1h)
  short = [("Gold", lost[0]), ("Green", lost[1])].filter(it => it.1 > 0)
  expect openings(since).sorted() == short.map(it => opening(it.0, it.1))
}

test "each season that falls short during an outage brings its own warning" {
  play(() => {
    play_outage(:down, [
      :revise(:gold, 1), :revise(:green, 1), :revise(:gold, 2), :revise(:green, 3),
    ])
  })
}

test "whatever happens during an outage, each short season brings one warning, with today's figures" (
  events: List<Event>,
  is_refusing: Bool,
) {
  set_time_limit(5m)
  play(() => play_outage(if is_refusing { :status(452) } else { :down }, events))
}

type Meanwhile = two_falls | cut_and_fall | rise | longer_season

test "while a warning is on its way, falls bring just one more, and other changes bring none" {
  meanwhile = each(Meanwhile.all)
  play(() => {
    (board, since) = (fully_promised(), checkpoint())
    set_peer("smtp", :slow(20s))
    board.estimate([390, 0, 0, 0, 0, 0])
    wait(5s)
    match meanwhile {
      :two_falls => for trays in [380, 370] { board.estimate([trays, 0, 0, 0, 0, 0]) }
      :cut_and_fall => {
        board.resize(:japan, 390)
        board.estimate([385, 0, 0, 0, 0, 0])
      }
      :rise => board.estimate([395, 0, 0, 0, 0, 0])
      :longer_season => {
        was = SeasonDetails { name: "Gold", weeks: 6 }
        _ = board.pat.send(Server.seasons.update(board.season, Edit.of(was, SeasonDetails {
          ..was,
          weeks: 7,
        })))
      }
    }

    wait(1h)
    figures: List<Int> = match meanwhile {
      :two_falls => [10, 30]
      :cut_and_fall => [10, 5]
      :rise | :longer_season => [10]
    }

    expect openings(since) == figures.map(it => opening("Gold", it))
  })
}
