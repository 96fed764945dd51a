// A season's weeks. In code they count from 0, and people see them numbered from 1.
import time { Date }

pub const max_weeks = 60

pub type WeekCount = Int where 1 <= it <= max_weeks, "A season has from 1 to 60 weeks."
pub type SailingDays = Int where 1 <= it <= 90, "A sailing takes from 1 to 90 days."

pub type Monday = Date
  where 2000 <= it.year <= 2200 and it.monday() == it,
    "Choose a Monday, in a year from 2000 to 2200."

pub data Calendar { starts: Monday, weeks: WeekCount }

pub fn days_after(day: Date, days: Int) -> Date {
  day.plus_days(days) else panic("a season is centuries from the calendar's ends")
}

pub fn Calendar.monday(self, week: Int) -> Date { days_after(@starts, week * 7) }
pub fn Calendar.sunday(self, week: Int) -> Date { days_after(@starts, week * 7 + 6) }
pub fn Calendar.ends(self) -> Date { @sunday(@weeks - 1) }
