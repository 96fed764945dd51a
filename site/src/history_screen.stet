// Every change to the plan, newest first.
import avatar { Avatar }
import widgets/relative_time { RelativeTime }
import ../../src/history
import ./layout { Shell }

view HistoryScreen(before: Text? = none) at "/history" in Shell {
  live changes = await Server.history.list(before)

  <title>"History"</title>
  <header>
    <hgroup><h1>"History"</h1><p>"Every change to the plan, and who made it."</p></hgroup>
  </header>
  if @changes.items.is_empty() { <p class="empty">"Nothing has happened yet."</p> }
  <ul class="list history">
    for change in @changes.items {
      <li>
        <Avatar name={change.author}/>
        <div>
          <p><strong>{change.author}</strong>" {change.text}"</p>
          if not change.note.is_blank() { <div class="order-note">{change.note}</div> }
          <small>"{change.subject} · "<RelativeTime at={change.at} is_past={true}/></small>
        </div>
      </li>
    }
  </ul>
  <nav class="row" aria-label="Pages">
    if before is not none { <a href="/history">"Newest changes"</a> }
    if @changes.next is some(next) {
      <a href="/history?before={next}" class="end">"Older changes"</a>
    }
  </nav>
}
