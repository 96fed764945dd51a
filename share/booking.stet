// What a manager asks for.
import time { Date }
import ./calendar { Calendar, Day, SailingDays, days_after }

pub type Trays = Int where 1 <= it <= 100_000_000, "Enter a whole number from 1 to 100,000,000."

// This keeps the sailing time that it was counted back with, since the market's may change.
pub data Booking { arrives: Day, sailing_days: SailingDays, trays: Trays }

pub type Note = Text where it.char_count() <= 200, "Keep the note to 200 characters."

// Everyone sees the booking. The note is for buyers and prices, so it stays within its market.
pub data ShipmentDetails { booking: Booking, note: Note = "" }

pub fn Booking.sails(self) -> Date {
  claim result.day_number() + @sailing_days == @arrives.day_number()

  days_after(@arrives, -@sailing_days)
}

pub fn Booking.loading_week(self, calendar: Calendar) -> Int {
  // The rules and the mutations both call this, so they'd agree on a mistake in it.
  spec monday = calendar.starts.day_number() + 7 * result
  claim monday <= @arrives.day_number() - @sailing_days <= monday + 6

  calendar.count_back(@arrives, @sailing_days)
}
