// Turns a thread's stamps into moments. A stamp often leaves out its day or its year, and those
// come from the stamps around it.
import time
import ./stamp { Day, DayOfMonth, Month, Stamp }

// What a stamp is read against. `now` is the time on the moderator's own clock.
data Calendar { now: Moment, is_day_first: Bool }

// The stamps are taken to run forward in time. `after` is the moment of the post before them, if
// they continue a thread.
pub fn moments_of(stamps: [Stamp], now: Moment, after: Moment? = none) -> List<Moment> {
  claim result.size == stamps.size

  is_day_first = stamps.any(stamp => stamp is :written(some(:numbered(13..=31, _, _)), _))
  calendar = Calendar { now, is_day_first }
  var previous = after else calendar.first_midnight(stamps)
  var moments = List<Moment>()
  for stamp in stamps {
    previous = calendar.moment_of(stamp, previous)
    moments.push(previous)
  }

  moments
}

// Some forums list the newest post first. A step back or two may only be the clock passing
// midnight.
pub fn is_newest_first(stamps: [Stamp], now: Moment) -> Bool {
  moments = moments_of(stamps, now)
  var forward = 0, back = 0
  for at in 1..stamps.size {
    has_wrapped =
      stamps[at] is :written(none, _) and midnight(moments[at]) > midnight(moments[at - 1])
    if has_wrapped or moments[at] < moments[at - 1] {
      back += 1
    } else if moments[at] > moments[at - 1] {
      forward += 1
    }
  }

  back >= 3 and back > 2 * forward
}

fn midnight(moment: Moment) -> Moment { time.date(moment).start_of_day() }

// The start of the first day that any stamp names, or else of today.
fn Calendar.first_midnight(self, stamps: [Stamp]) -> Moment {
  dated = stamps.first_where(stamp => stamp is not :written(none, _)) else return midnight(@now)
  moment = @moment_of(dated, @now)

  // A date with no year is in the past.
  is_ahead = dated is :written(some(:dated(none, _, _)), _) and moment > @now + 24h
  midnight(if is_ahead { moment - 24h * 365 } else { moment })
}

fn Calendar.moment_of(self, stamp: Stamp, previous: Moment) -> Moment {
  match stamp {
    :exact(moment) => moment
    :ago(age) => @now - age
    :written(some(day), some(clock)) => @start_of(day, previous) + 1s * clock
    :written(some(day), none) => {
      start = @start_of(day, previous)
      if start == midnight(previous) { previous } else { start }
    }
    :written(none, none) => previous
    :written(none, some(clock)) => {
      same_day = midnight(previous) + 1s * clock
      if same_day < previous { same_day + 24h } else { same_day }
    }
  }
}

fn Calendar.start_of(self, day: Day, previous: Moment) -> Moment {
  match day {
    :days_ago(days) => midnight(@now) - 24h * days
    :dated(some(year), month, number) => start_of_date(year, month, number)
    :dated(none, month, number) => nearest_date(month, number, previous)
    :numbered(first, second, year) if first > 12 or (@is_day_first and second <= 12) =>
      start_of_date(year, second, first)
    :numbered(first, second, year) => start_of_date(year, first, second)
  }
}

// A day that its month doesn't have, such as February 30, runs on into the next month.
fn start_of_date(year: Int, month: Month, day: DayOfMonth) -> Moment {
  first = time.Date.of(year.clamp(0, 9999), month, 1) else panic("each month has a first day")
  first.start_of_day() + 24h * (day - 1)
}

// A date with no year is in the coming year only once it's over a month behind the last post.
fn nearest_date(month: Month, day: DayOfMonth, previous: Moment) -> Moment {
  year = time.date(previous).year
  this_year = start_of_date(year, month, day)
  if this_year < previous - 24h * 31 { start_of_date(year + 1, month, day) } else { this_year }
}
