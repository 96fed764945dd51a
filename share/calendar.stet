// A season's weeks. In code they count from 0, and people see them numbered from 1.
import time { Date }

pub const max_weeks = 60

pub type WeekCount = Int where 1 <= it <= max_weeks, "A season has from 1 to 60 weeks."
pub type SailingDays = Int where 1 <= it <= 90, "A sailing takes from 1 to 90 days."

pub type Day = Date where 2000 <= it.year <= 2300, "Choose a day in a year from 2000 to 2300."

pub type Monday = Date
  where 2000 <= it.year <= 2200 and it.monday() == it,
    "Choose a Monday, in a year from 2000 to 2200."

pub data Calendar { starts: Monday, weeks: WeekCount }

pub fn days_after(day: Date, days: Int) -> Date {
  day.plus_days(days) else panic("a season is centuries from the calendar's ends")
}

pub fn Calendar.monday(self, week: Int) -> Date { days_after(@starts, week * 7) }
pub fn Calendar.sunday(self, week: Int) -> Date { days_after(@starts, week * 7 + 6) }
pub fn Calendar.ends(self) -> Date { @sunday(@weeks - 1) }

// A day before the season is in a negative week, and one after it is in `weeks` or later.
pub fn Calendar.week_of(self, day: Date) -> Int { @count_back(day, 0) }

// Returns 0 for a Monday, and 6 for a Sunday.
pub fn Calendar.day_in_week(self, day: Date) -> Int { time.days_between(@starts, day).floor_mod(7) }

// Returns the week in which a ship has to load, to arrive on this day.
pub fn Calendar.count_back(self, arrives: Date, sailing_days: Int) -> Int {
  spec monday = @starts.day_number() + 7 * result
  claim monday + sailing_days <= arrives.day_number() <= monday + 6 + sailing_days

  (arrives.day_number() - sailing_days - @starts.day_number()).floor_div(7)
}
