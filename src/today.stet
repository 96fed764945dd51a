// The fruit is loaded in New Zealand, so its date says when a week has ended, wherever a manager
// is.
import time { Date }
import tzdata

pub fn in_new_zealand(now: Moment) -> Date {
  zone = tzdata.load("Pacific/Auckland") else panic("the time zones are built in")
  zone.to_local(now).date
}

test "the day turns at New Zealand's midnight, in summer and in winter" {
  (moment, day) = each(
    ("2027-03-07T10:59:59Z", 7),
    ("2027-03-07T11:00:00Z", 8),
    ("2027-06-06T11:59:59Z", 6),
    ("2027-06-06T12:00:00Z", 7),
  )
  expect in_new_zealand(time.parse(moment) else never).day == day
}
