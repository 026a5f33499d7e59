// The depots' calendar.
import time { Date }

// Japan is nine hours ahead of UTC all year.
pub fn day_of(moment: Moment) -> Date { time.date(moment + 9h) }

expect day_of(Moment.epoch() + 14h + 59m).day == 1
expect day_of(Moment.epoch() + 15h).day == 2

pub fn days_after(day: Date, days: Int) -> Date {
  day.plus_days(days) else panic("the clock is nowhere near the year 9999")
}
