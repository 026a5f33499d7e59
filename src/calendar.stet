// The depots' calendar.
import time { Date }
import server/backend { Now, User }

// The screens go by this, and not by the device's clock.
export query today(_: User, now: Now) -> Date { day_of(now) }

// Japan is nine hours ahead of UTC all year.
pub fn day_of(moment: Moment) -> Date {
  // The rules and the code both call this, so only this claim would notice a mistake in it. Each
  // day starts at 15:00 UTC on the day before. The limit is a little short of the year 10000.
  claim if 0 <= moment.ms() <= 250_000_000_000_000 {
    hours = moment.ms() / 3_600_000
    time.epoch_day(result) == hours / 24 + if hours % 24 >= 15 { 1 } else { 0 }
  }

  time.date(moment + 9h)
}

expect day_of(Moment.epoch() + 14h + 59m).day == 1
expect day_of(Moment.epoch() + 15h).day == 2

pub fn days_after(day: Date, days: Int) -> Date {
  claim time.days_between(day, result) == days

  day.plus_days(days) else panic("the clock is nowhere near the year 9999")
}
