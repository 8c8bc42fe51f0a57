// Turns a thread's stamps into moments. A stamp often leaves out its day or its year, and those
// come from the stamps around it.
import time
import ./days_first { calendar_of, start_of_numbered }
import ./post { Post }
import ./stamp { Day, DayOfMonth, Month, SecondOfDay, Stamp, Weekday, read_stamp }

pub const week = 168h
const age_units = [8760h, 720h, week, 24h, 1h]

// An age is counted from when the forum's page was loaded, which is a little before it's pasted.
const time_to_paste = 10m

// What a stamp is read against. `now` is the time on the moderator's own clock.
pub data Calendar { now: Moment, is_day_first: Bool }

// The stamps are taken to run forward in time. If they continue a thread, `after` is the moment of
// its last post.
pub fn Calendar.moments_of(self, stamps: [Stamp], after: Moment? = none) -> List<Moment> {
  claim result.size == stamps.size

  @moments_from(after else @latest_start(stamps), stamps)
}

pub fn stamp_of(post: Post) -> Stamp { read_stamp(post.stamp) else :written(none, none) }

// Some forums list the newest post first. One step back may only be two pages in the wrong order,
// and a clock that goes back twice may only be passing midnight.
pub fn is_newest_first(stamps: [Stamp], now: Moment, numbers_fall: Bool = false) -> Bool {
  calendar = calendar_of(stamps, now)
  recent = stamps.map(stamp => most_recent(stamp, now))
  moments = calendar.moments_from(calendar.first_midnight(recent), recent)
  var forward = 0, back = 0, wraps = 0
  for at in 1..stamps.size {
    if stamps[at] is :written(none, _) and midnight(moments[at]) > midnight(moments[at - 1]) {
      wraps += 1
    } else if moments[at] < moments[at - 1] {
      back += 1
    } else if moments[at] > moments[at - 1] {
      forward += 1
    }
  }

  // Times of day can be put before any date, so one step back from them shows little. They could be
  // today's posts, though, if they all run backward and aren't above a recent age.
  if back == 1
      and stamps.find_where(has_day) is some(at)
      and at > 0
      and moments[at] < moments[at - 1]
      and (forward > 0 or (stamps[at] is :ago(age) and age < 24h)) {
    back = 0
  }

  (numbers_fall and forward == 0)
    or ((back >= 2 or back + wraps >= 3) and back + wraps > 2 * forward)
}

// Taken by itself, a weekday is in the past week, and a date with no year is in the past year.
fn most_recent(stamp: Stamp, now: Moment) -> Stamp {
  match stamp {
    :written(some(:weekday(weekday)), clock) => :written(:days_ago(days_since(weekday, now)), clock)
    :written(some(:dated(none, month, day)), clock) => {
      year = time.date(now).year
      is_ahead = is_still_to_come(start_of_date(year, month, day), now)
      :written(:dated(if is_ahead { year - 1 } else { year }, month, day), clock)
    }
    else => stamp
  }
}

fn days_since(weekday: Weekday, now: Moment) -> Int {
  (time.date(now).weekday() - weekday - 1).floor_mod(7) + 1
}

// The forum's clock may be up to a day ahead of the moderator's.
pub fn is_still_to_come(moment: Moment, now: Moment) -> Bool { moment > now + 24h }

// The moments at which a post may have been written.
pub data Period { from: Moment, to: Moment }

pub fn Period.overlaps(self, other: Period) -> Bool { @from <= other.to and other.from <= @to }

// Whether it has this time of day, on any day.
pub fn Period.has_clock(self, clock: SecondOfDay) -> Bool {
  ((1s * clock).micros() - @from.micros()).floor_mod(24h.micros()) <= @to.micros() - @from.micros()
}

// It goes by how the post's stamp was first read, so that an age doesn't creep each time it's
// moved. A stamp with no day says too little to have a period.
pub fn period_of(stamp: Stamp, post: Post) -> Period? {
  moment = post.first_read else post.moment
  match stamp {
    :written(none, _) => none
    :written(_, none) => Period { from: midnight(moment), to: midnight(moment) + 24h - 1s }
    :written(_, _) | :exact(_) => Period { from: moment, to: moment }

    // Some forums round an age down, and others to the nearest unit.
    :ago(age) => {
      unit = age_units.first_where(it => age >= it and age.ms() % it.ms() == 0) else 1m
      Period { from: moment - unit - time_to_paste, to: moment + unit / 2 + time_to_paste }
    }
  }
}

pub fn midnight(moment: Moment) -> Moment { time.date(moment).start_of_day() }

// The start of the first day that any stamp names, or else of today.
fn Calendar.first_midnight(self, stamps: [Stamp]) -> Moment {
  dated = stamps.first_where(has_day) else return midnight(@now)
  midnight(@moment_of(most_recent(dated, @now), @now))
}

// Times of day that come before the first date or age fall on the latest days that keep the order.
// The last of them is on that day, or else on the day before.
fn Calendar.latest_start(self, stamps: [Stamp]) -> Moment {
  day = @first_midnight(stamps)
  first_dated = stamps.find_where(has_day) else return day
  last = @moments_from(day, stamps[..first_dated]).last() else return day
  start = day - (midnight(last) - day)
  steps_back = [start, start - 24h].map(it => count_steps_back(@moments_from(it, stamps)))
  if steps_back[0] <= steps_back[1] { start } else { start - 24h }
}

fn has_day(stamp: Stamp) -> Bool { stamp is not :written(none, _) }

fn count_steps_back(moments: [Moment]) -> Int {
  var steps = 0
  for at in 1..moments.size {
    if moments[at] < moments[at - 1] { steps += 1 }
  }

  steps
}

fn Calendar.moments_from(self, start: Moment, stamps: [Stamp]) -> List<Moment> {
  claim result.size == stamps.size

  var moments = List<Moment>()
  for stamp in stamps { moments.push(@moment_of(stamp, moments.last() else start)) }
  moments
}

pub fn Calendar.moment_of(self, stamp: Stamp, previous: Moment) -> Moment {
  match stamp {
    :exact(moment) => moment
    :ago(age) => @now - age
    :written(some(day), some(clock)) => @start_of(day, previous) + 1s * clock
    :written(some(day), none) => {
      start = @start_of(day, previous)
      if start == midnight(previous) { previous } else { start }
    }
    :written(none, none) => previous
    :written(none, some(clock)) => {
      same_day = midnight(previous) + 1s * clock
      if same_day < previous { same_day + 24h } else { same_day }
    }
  }
}

fn Calendar.start_of(self, day: Day, previous: Moment) -> Moment {
  match day {
    :days_ago(days) => midnight(@now) - 24h * days
    :weekday(weekday) => {
      last_week = midnight(@now) - 24h * days_since(weekday, @now)
      last_week + week * max((midnight(previous) - last_week).ms().ceil_div(week.ms()), 0)
    }
    :dated(some(year), month, number) => start_of_date(year, month, number)
    :dated(none, month, number) => @nearest_date(month, number, previous)
    :numbered(first, second, year) => start_of_numbered(first, second, year, @is_day_first)
  }
}

// A day that its month doesn't have, such as February 30, runs on into the next month.
pub fn start_of_date(year: Int, month: Month, day: DayOfMonth) -> Moment {
  first = time.Date.of(year.clamp(0, 9999), month, 1) else panic("each month has a first day")
  first.start_of_day() + 24h * (day - 1)
}

// A date with no year that's behind the last post is in the next year. If it's behind by less than
// a month, and that would put it in the future, it's only out of order.
fn Calendar.nearest_date(self, month: Month, day: DayOfMonth, previous: Moment) -> Moment {
  year = time.date(previous).year
  (this_year, next_year) = (start_of_date(year, month, day), start_of_date(year + 1, month, day))
  is_out_of_order = this_year >= previous - 24h * 31 and is_still_to_come(next_year, @now)
  if this_year >= midnight(previous) or is_out_of_order { this_year } else { next_year }
}
