// How dates and amounts are written, on the page and in the server's messages alike.
import time { Date }
import zone
import ./calendar { Calendar }

pub fn trays(count: Int) -> Text {
  if count == 1 { "1 tray" } else { "{count.with_commas()} trays" }
}

pub fn trays_or_none(count: Int) -> Text {
  if count == 0 { "no trays" } else { trays(count) }
}

pub fn days(count: Int) -> Text { count.with_noun("day", "days") }
pub fn week(dates: Calendar, index: Int) -> Text { "week {index + 1} ({day(dates.monday(index))})" }
pub fn day(date: Date) -> Text { zone.format("%-d %b", date.start_of_day()) }
pub fn day_and_year(date: Date) -> Text { zone.format("%-d %b %Y", date.start_of_day()) }

pub fn span(dates: Calendar) -> Text {
  length = dates.weeks.with_noun("week", "weeks")
  "{day_and_year(dates.starts)} to {day_and_year(dates.ends())}, {length}"
}

pub fn listed(items: [Text]) -> Text {
  if items.size <= 2 { return items.join(" and ") }
  "{items[..items.size - 1].join(", ")} and {items[items.size - 1]}"
}

expect listed(["Japan", "China", "Spain"]) == "Japan, China and Spain"
