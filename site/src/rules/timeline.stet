// Turns a thread's stamps into moments. A stamp often leaves out its day or its year, and those
// come from the stamps around it.
import time
import ./post { Post, is_retimed }
import ./stamp { Day, DayOfMonth, Month, SecondOfDay, Stamp, Weekday, read_stamp }

pub const week = 168h
const age_units = [8760h, 720h, week, 24h, 1h]

// An age is counted from when the forum's page was loaded, which is a little before it's pasted.
const time_to_paste = 10m

// What a stamp is read against. `now` is the time on the moderator's own clock.
pub data Calendar { now: Moment, is_day_first: Bool }

pub fn calendar_of(stamps: [Stamp], now: Moment) -> Calendar {
  Calendar { now, is_day_first: show_days_first(stamps) or are_past_only_by_days(stamps, now) }
}

// Some dates could be read with days first or with months first, and none shows which is right.
pub fn is_ambiguous(stamps: [Stamp]) -> Bool {
  dates = numbered_dates(stamps)
  not dates.is_empty() and dates.all(((_, first, second)) => max(first, second) <= 12)
}

// Months first would put a date later than tomorrow. Days first can read them all, and doesn't.
pub fn are_past_only_by_days(stamps: [Stamp], now: Moment) -> Bool {
  dates = numbered_dates(stamps)
  dates.any(
    ((year, month, day)) => month <= 12 and is_still_to_come(start_of_date(year, month, day), now)
  )
    and dates.all(
      ((year, day, month)) => month <= 12
        and not is_still_to_come(start_of_date(year, month, day), now)
    )
}

// The posts' dates have been read with days first just if this calendar has them first.
pub fn Calendar.agrees_with(self, posts: [Post]) -> Bool {
  posts.all(post => {
    :written(some(day), _) = stamp_of(post) else return true
    day is not :numbered(_, _, _) or @start_of(day, post.moment) == midnight(post.moment)
  })
}

// The stamps are taken to run forward in time. If they continue a thread, `after` is the moment of
// its last post.
pub fn Calendar.moments_of(self, stamps: [Stamp], after: Moment? = none) -> List<Moment> {
  claim result.size == stamps.size

  @moments_from(after else @latest_start(stamps), stamps)
}

pub fn stamp_of(post: Post) -> Stamp { read_stamp(post.stamp) else :written(none, none) }

// A thread's posts, with its dates read again if days come first, and that keeps the posts in their
// order. A corrected date is read again with them, if it can be read both ways.
pub fn redated(posts: [Post], calendar: Calendar) -> List<Post> {
  claim never panics
  claim terminates
  claim result == posts or result.is_sorted_by(post => post.moment)
  claim result.size == posts.size
    and every at in 0..posts.size { is_retimed(result[at], posts[at]) }
  claim follow_typed_times(result, posts)

  if not calendar.is_day_first { return posts }
  if posts.any(it => read_stamp(it.stamp) is some(:written(some(:numbered(_, 13..=31, _)), _))) {
    return posts
  }

  // A post with no day moves with the last that has one, or else with the first. That may be a post
  // that has since been corrected to another day.
  shifts = posts.map(
    post => shift_to_day_first(if post.correction is none { post } else { post.uncorrected() })
  )
  days_left = shifts_of_days_left(posts)
  var shift = shifts.filter_map(it => it).first() else 0s, moved = posts.list()
  for at, edit post in moved {
    shift = shifts[at] else (days_left.get(midnight(post.moment)) else shift)
    if post.correction is not none { shift = shift_of_correction(post) else continue }
    post.moment += shift
    post.first_read = post.first_read.map(it => it + shift)
  }

  // Unsigned words were given the moment of the post after them.
  for at in reverse 1..posts.size {
    if posts[at - 1].is_unsigned()
        and posts[at - 1].correction is none
        and posts[at - 1].moment == posts[at].moment {
      moved[at - 1].moment = moved[at].moment
    }
  }

  if moved.is_sorted_by(post => post.moment) { moved } else { posts }
}

// Each correction is shown as before. It has the same time too, or else it has a date that can be
// read both ways, and the same time of day on the date that days first gives.
pub spec fn follow_typed_times(posts: [Post], were: [Post]) -> Bool {
  posts.size == were.size and every at in 0..were.size {
    posts[at].correction == were[at].correction
      and if were[at].correction is some(typed) {
        posts[at].moment == were[at].moment or is_by_days(posts[at].moment, typed, were[at].moment)
      }
  }
}

spec fn is_by_days(moment: Moment, typed: Str, was: Moment) -> Bool {
  if read_stamp(typed) returns stamp {
    stamp is some(:written(some(:numbered(day, month, year)), _))
      and max(day, month) <= 12
      and moment == was + (start_of_date(year, month, day) - midnight(was))
  }
}

// It's none unless the post has a corrected date that can be read both ways.
fn shift_of_correction(post: Post) -> Duration? {
  :written(some(:numbered(day, month, year)), _) =
    try read_stamp(try post.correction) else return none
  if max(day, month) > 12 { none } else { start_of_date(year, month, day) - midnight(post.moment) }
}

// How far each day moves that a corrected post was pasted on.
fn shifts_of_days_left(posts: [Post]) -> Map<Moment, Duration> {
  originals = posts.filter(it => it.correction is not none).map(it => it.uncorrected())
  Map.of(originals.filter_map(it => (midnight(it.moment), try shift_to_day_first(it))), it => it)
}

// It's none if the post's stamp has no day.
fn shift_to_day_first(post: Post) -> Duration? {
  match try read_stamp(post.stamp) {
    :written(none, _) => none
    :written(some(:numbered(day, month, year)), _) if month <= 12 =>
      start_of_date(year, month, day) - midnight(post.moment)
    else => 0s
  }
}

// Days come first if a date can only be read that way, or if only that puts the dates in order.
pub fn show_days_first(stamps: [Stamp]) -> Bool {
  // A paste may go over dates that the thread has.
  dates = Set.of(numbered_dates(stamps)).into_list()
  if dates.any(((_, first, _)) => first > 12) { return true }
  if dates.any(((_, _, second)) => second > 12) or runs_one_way(dates) { return false }
  runs_one_way(dates.map(((year, first, second)) => (year, second, first)))
}

fn numbered_dates(stamps: [Stamp]) -> List<(Int, DayOfMonth, DayOfMonth)> {
  stamps.filter_map(stamp => if stamp is :written(some(:numbered(first, second, year)), _) {
    (year, first, second)
  } else {
    none
  })
}

fn runs_one_way(dates: [(Int, DayOfMonth, DayOfMonth)]) -> Bool {
  dates.is_sorted_by(it => it) or dates.reversed().is_sorted_by(it => it)
}

// Some forums list the newest post first. One step back may only be two pages in the wrong order,
// and a clock that goes back twice may only be passing midnight.
pub fn is_newest_first(stamps: [Stamp], now: Moment, numbers_fall: Bool = false) -> Bool {
  calendar = calendar_of(stamps, now)
  recent = stamps.map(stamp => most_recent(stamp, now))
  moments = calendar.moments_from(calendar.first_midnight(recent), recent)
  var forward = 0, back = 0, wraps = 0
  for at in 1..stamps.size {
    if stamps[at] is :written(none, _) and midnight(moments[at]) > midnight(moments[at - 1]) {
      wraps += 1
    } else if moments[at] < moments[at - 1] {
      back += 1
    } else if moments[at] > moments[at - 1] {
      forward += 1
    }
  }

  // Times of day can be put before any date, so one step back from them shows little. They could be
  // today's posts, though, if they all run backward and aren't above a recent age.
  if back == 1
      and stamps.find_where(has_day) is some(at)
      and at > 0
      and moments[at] < moments[at - 1]
      and (forward > 0 or (stamps[at] is :ago(age) and age < 24h)) {
    back = 0
  }

  (numbers_fall and forward == 0)
    or ((back >= 2 or back + wraps >= 3) and back + wraps > 2 * forward)
}

// Taken by itself, a weekday is in the past week, and a date with no year is in the past year.
fn most_recent(stamp: Stamp, now: Moment) -> Stamp {
  match stamp {
    :written(some(:weekday(weekday)), clock) => :written(:days_ago(days_since(weekday, now)), clock)
    :written(some(:dated(none, month, day)), clock) => {
      year = time.date(now).year
      is_ahead = is_still_to_come(start_of_date(year, month, day), now)
      :written(:dated(if is_ahead { year - 1 } else { year }, month, day), clock)
    }
    else => stamp
  }
}

fn days_since(weekday: Weekday, now: Moment) -> Int {
  (time.date(now).weekday() - weekday - 1).floor_mod(7) + 1
}

// The forum's clock may be up to a day ahead of the moderator's.
pub fn is_still_to_come(moment: Moment, now: Moment) -> Bool { moment > now + 24h }

// The moments at which a post may have been written.
pub data Period { from: Moment, to: Moment }

pub fn Period.overlaps(self, other: Period) -> Bool { @from <= other.to and other.from <= @to }

// Whether it has this time of day, on any day.
pub fn Period.has_clock(self, clock: SecondOfDay) -> Bool {
  ((1s * clock).micros() - @from.micros()).floor_mod(24h.micros()) <= @to.micros() - @from.micros()
}

// It goes by how the post's stamp was first read, so that an age doesn't creep each time it's
// moved. A stamp with no day says too little to have a period.
pub fn period_of(stamp: Stamp, post: Post) -> Period? {
  moment = post.first_read else post.moment
  match stamp {
    :written(none, _) => none
    :written(_, none) => Period { from: midnight(moment), to: midnight(moment) + 24h - 1s }
    :written(_, _) | :exact(_) => Period { from: moment, to: moment }

    // Some forums round an age down, and others to the nearest unit.
    :ago(age) => {
      unit = age_units.first_where(it => age >= it and age.ms() % it.ms() == 0) else 1m
      Period { from: moment - unit - time_to_paste, to: moment + unit / 2 + time_to_paste }
    }
  }
}

pub fn midnight(moment: Moment) -> Moment { time.date(moment).start_of_day() }

// The start of the first day that any stamp names, or else of today.
fn Calendar.first_midnight(self, stamps: [Stamp]) -> Moment {
  dated = stamps.first_where(has_day) else return midnight(@now)
  midnight(@moment_of(most_recent(dated, @now), @now))
}

// Times of day that come before the first date or age fall on the latest days that keep the order.
// The last of them is on that day, or else on the day before.
fn Calendar.latest_start(self, stamps: [Stamp]) -> Moment {
  day = @first_midnight(stamps)
  first_dated = stamps.find_where(has_day) else return day
  last = @moments_from(day, stamps[..first_dated]).last() else return day
  start = day - (midnight(last) - day)
  steps_back = [start, start - 24h].map(it => count_steps_back(@moments_from(it, stamps)))
  if steps_back[0] <= steps_back[1] { start } else { start - 24h }
}

fn has_day(stamp: Stamp) -> Bool { stamp is not :written(none, _) }

fn count_steps_back(moments: [Moment]) -> Int {
  var steps = 0
  for at in 1..moments.size {
    if moments[at] < moments[at - 1] { steps += 1 }
  }

  steps
}

fn Calendar.moments_from(self, start: Moment, stamps: [Stamp]) -> List<Moment> {
  claim result.size == stamps.size

  var moments = List<Moment>()
  for stamp in stamps { moments.push(@moment_of(stamp, moments.last() else start)) }
  moments
}

pub fn Calendar.moment_of(self, stamp: Stamp, previous: Moment) -> Moment {
  match stamp {
    :exact(moment) => moment
    :ago(age) => @now - age
    :written(some(day), some(clock)) => @start_of(day, previous) + 1s * clock
    :written(some(day), none) => {
      start = @start_of(day, previous)
      if start == midnight(previous) { previous } else { start }
    }
    :written(none, none) => previous
    :written(none, some(clock)) => {
      same_day = midnight(previous) + 1s * clock
      if same_day < previous { same_day + 24h } else { same_day }
    }
  }
}

fn Calendar.start_of(self, day: Day, previous: Moment) -> Moment {
  match day {
    :days_ago(days) => midnight(@now) - 24h * days
    :weekday(weekday) => {
      last_week = midnight(@now) - 24h * days_since(weekday, @now)
      last_week + week * max((midnight(previous) - last_week).ms().ceil_div(week.ms()), 0)
    }
    :dated(some(year), month, number) => start_of_date(year, month, number)
    :dated(none, month, number) => @nearest_date(month, number, previous)
    :numbered(first, second, year) if first > 12 or (@is_day_first and second <= 12) =>
      start_of_date(year, second, first)
    :numbered(first, second, year) => start_of_date(year, first, second)
  }
}

// A day that its month doesn't have, such as February 30, runs on into the next month.
pub fn start_of_date(year: Int, month: Month, day: DayOfMonth) -> Moment {
  first = time.Date.of(year.clamp(0, 9999), month, 1) else panic("each month has a first day")
  first.start_of_day() + 24h * (day - 1)
}

// A date with no year that's behind the last post is in the next year. If it's behind by less than
// a month, and that would put it in the future, it's only out of order.
fn Calendar.nearest_date(self, month: Month, day: DayOfMonth, previous: Moment) -> Moment {
  year = time.date(previous).year
  (this_year, next_year) = (start_of_date(year, month, day), start_of_date(year + 1, month, day))
  is_out_of_order = this_year >= previous - 24h * 31 and is_still_to_come(next_year, @now)
  if this_year >= midnight(previous) or is_out_of_order { this_year } else { next_year }
}
