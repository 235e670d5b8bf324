// The lab's clock. Korea has no daylight saving, so its time is always nine hours ahead of UTC.
import time

const offset = 9h
const weekdays: [Str] = ["Mon", "Tue", "Wed", "Thu", "Fri", "Sat", "Sun"]

pub fn date(at: Moment) -> time.Date { time.date(at + offset) }
pub fn time_of_day(at: Moment) -> time.TimeOfDay { time.time_of_day(at + offset) }
pub fn moment(day: time.Date, of_day: time.TimeOfDay) -> Moment { day.at(of_day) - offset }

pub fn date_text(at: Moment) -> Text {
  day = date(at)
  "{time.month_names[day.month - 1][..3]} {day.day}, {day.year}"
}

pub fn text(at: Moment) -> Text {
  (weekday, clock) = (weekdays[date(at).weekday() - 1], time_of_day(at))
  "{weekday}, {date_text(at)}, {clock.hour.zero_pad(2)}:{clock.minute.zero_pad(2)} KST"
}

expect time.parse("2027-03-07T15:05:00Z").map(at => text(at)) == "Mon, Mar 8, 2027, 00:05 KST"
expect time.parse("2027-03-07T14:59:00Z").map(at => text(at)) == "Sun, Mar 7, 2027, 23:59 KST"
