// A forum's time often leaves something open, such as its week. This finds the readings of some
// times that put them in a given order.
import time
import ./post { Post }
import ./stamp { DayOfMonth, Month, SecondOfDay }
import ./timeline { Period, is_still_to_come, period_of, stamp_of, start_of_date, week }

// `moment` is how the time is read for now, and `others` is what else it could mean.
pub data Leeway { moment: Moment, others: Others }
type Others = within(Period) | daily | weekly | yearly(Anniversary)

// A date with no year, which can't be one that's still to come.
data Anniversary { month: Month, day: DayOfMonth, clock: SecondOfDay?, last_year: Int }
  where last_year <= 9999

const all_time = Period {
  from: Moment.checked_from_micros(-(1 << 59)) else panic("it's the first moment"),
  to: Moment.checked_from_micros(1 << 59) else panic("it's the last moment"),
}

pub fn leeway_of(post: Post, now: Moment) -> Leeway {
  claim never panics
  claim result.moment == post.moment
  claim if post.correction is not none {
    every moment: Moment { result.allows(moment) == (moment == post.moment) }
  }

  others: Others = match stamp_of(post) {
    _ if post.correction is not none => :within(Period { from: post.moment, to: post.moment })
    :written(none, some(_)) => :daily
    :written(some(:weekday(_)), _) => :weekly
    :written(some(:dated(none, month, day)), clock) => {
      year = time.date(now + 24h).year
      is_ahead = is_still_to_come(start_of_date(year, month, day), now)
      :yearly(Anniversary { month, day, clock, last_year: if is_ahead { year - 1 } else { year } })
    }
    stamp => :within(period_of(stamp, post) else all_time)
  }

  Leeway { moment: post.moment, others }
}

pub fn could_be_in(post: Post, period: Period) -> Bool {
  claim never panics
  claim terminates

  leeway_of(post, period.to).earliest(period.from) is some(first) and first <= period.to
}

pub spec fn Leeway.allows(self, moment: Moment) -> Bool {
  moment == @moment or match @others {
    :within(period) => period.from <= moment <= period.to
    :daily => (moment.micros() - @moment.micros()).floor_mod(24h.micros()) == 0
    :weekly => (moment.micros() - @moment.micros()).floor_mod(week.micros()) == 0
    :yearly(date) => date.allows(moment)
  }
}

// The first reading that isn't before `bound`.
pub fn Leeway.earliest(self, bound: Moment) -> Moment? {
  claim if result is some(first) { first >= bound and @allows(first) }
  claim every moment: Moment {
    if moment >= bound and @allows(moment) { result is some(first) and first <= moment }
  }

  other = match @others {
    :within(period) => first_in(period, bound)
    :daily => step_up(@moment, 24h, bound)
    :weekly => step_up(@moment, week, bound)
    :yearly(date) => date.earliest(bound)
  }

  if @moment < bound { other } else { min(@moment, other else @moment) }
}

// The last reading that isn't after `bound`.
pub fn Leeway.latest(self, bound: Moment) -> Moment? {
  claim if result is some(last) { last <= bound and @allows(last) }
  claim every moment: Moment {
    if moment <= bound and @allows(moment) { result is some(last) and last >= moment }
  }

  other = match @others {
    :within(period) => last_in(period, bound)
    :daily => step_down(@moment, 24h, bound)
    :weekly => step_down(@moment, week, bound)
    :yearly(date) => date.latest(bound)
  }

  if @moment > bound { other } else { max(@moment, other else @moment) }
}

fn first_in(period: Period, bound: Moment) -> Moment? {
  if max(period.from, bound) <= period.to { max(period.from, bound) } else { none }
}

fn last_in(period: Period, bound: Moment) -> Moment? {
  if period.from <= min(period.to, bound) { min(period.to, bound) } else { none }
}

fn step_up(moment: Moment, step: Duration, bound: Moment) -> Moment? {
  Moment.checked_from_micros(bound.micros() + (moment - bound).micros().floor_mod(step.micros()))
}

fn step_down(moment: Moment, step: Duration, bound: Moment) -> Moment? {
  Moment.checked_from_micros(bound.micros() - (bound - moment).micros().floor_mod(step.micros()))
}

fn Anniversary.earliest(self, bound: Moment) -> Moment? {
  claim if result is some(first) { first >= bound and @allows(first) }
  claim every moment: Moment {
    if moment >= bound and @allows(moment) { result is some(first) and first <= moment }
  }

  this_year: Int = time.date(bound).year
  prove every year in 0..=9999 { @lies_in(year, bound) } by { @is_in_its_year(year, bound) }
  for_year = if @in_year(this_year).to >= bound { this_year } else { this_year + 1 }
  if for_year > @last_year { none } else { first_in(@in_year(for_year), bound) }
}

fn Anniversary.latest(self, bound: Moment) -> Moment? {
  claim if result is some(last) { last <= bound and @allows(last) }
  claim every moment: Moment {
    if moment <= bound and @allows(moment) { result is some(last) and last >= moment }
  }

  this_year: Int = time.date(bound).year
  prove every year in 0..=9999 { @lies_in(year, bound) } by { @is_in_its_year(year, bound) }
  for_year =
    min(if @in_year(this_year).from <= bound { this_year } else { this_year - 1 }, @last_year)
  if for_year < 0 { none } else { last_in(@in_year(for_year), bound) }
}

spec fn Anniversary.allows(self, moment: Moment) -> Bool {
  any year in 0..=@last_year { @in_year(year).from <= moment <= @in_year(year).to }
}

spec fn Anniversary.lies_in(self, year: Int, moment: Moment) -> Bool {
  (year >= time.date(moment).year or @in_year(year).to < moment)
    and (year <= time.date(moment).year or @in_year(year).from > moment)
}

proof fn Anniversary.is_in_its_year(self, year: Int, moment: Moment) {
  require 0 <= year <= 9999
  claim @lies_in(year, moment)
}

fn Anniversary.in_year(self, year: Int) -> Period {
  start = start_of_date(year, @month, @day)
  clock = @clock else return Period { from: start, to: start + 24h - 1s }
  Period { from: start + 1s * clock, to: start + 1s * clock }
}

// Reads the times so that they run forward, and gives none for a new one that can't be made to.
// The others are taken to be in order already. Where either of two could give way, the earlier one
// goes back, since a missing day or year is first read as a recent one.
pub fn settle(times: [Leeway], is_new: [Bool]) -> List<Moment?> {
  require is_new.size == times.size
  claim never panics
  claim terminates
  claim result.size == times.size and run_forward(result)
  claim every at in 0..times.size {
    if result[at] is some(moment) { times[at].allows(moment) }
  }

  // If any readings of all the times run forward, none is left out.
  claim every moments: List<Moment> {
    if are_readings(moments, times) {
      every it in result { it is not none }
    }
  }

  claim if are_old_in_order(times, is_new) {
    every at in 0..times.size { is_new[at] or result[at] is not none }
  }

  claim if times.is_sorted_by(it => it.moment) {
    every at in 0..times.size { result[at] == times[at].moment }
  }

  lows = earliest_readings(times, limits_of(times, is_new))
  prove if times.is_sorted_by(it => it.moment) { are_readings(times.map(it => it.moment), times) }
  var moments: List<Moment?> = List.filled(times.size, none), next = all_time.to
  for at in reverse 0..times.size {
    invariant every it in 0..at { moments[it] is none and (lows[it] else next) <= next }
    invariant every it in at..times.size {
      (moments[it] is none) == (lows[it] is none)
        and if moments[it] is some(moment) { next <= moment and times[it].allows(moment) }
    }

    invariant if times.is_sorted_by(it => it.moment) {
      (at == 0 or times[at - 1].moment <= next)
        and every it in at..times.size { moments[it] == times[it].moment }
    }

    low = lows[at] else continue
    next = max(low, times[at].latest(min(times[at].moment, next)) else low)
    moments[at] = next
  }

  moments
}

pub spec fn run_forward(moments: [Moment?]) -> Bool {
  every later in 0..moments.size {
    every at in 0..later {
      if moments[at] is some(first) and moments[later] is some(second) { first <= second }
    }
  }
}

pub spec fn are_readings(moments: [Moment], times: [Leeway]) -> Bool {
  moments.size == times.size and every at in 0..times.size {
    times[at].allows(moments[at]) and (at == 0 or moments[at - 1] <= moments[at])
  }
}

pub spec fn are_old_in_order(times: [Leeway], is_new: [Bool]) -> Bool {
  is_new.size == times.size and every later in 0..times.size {
    every at in 0..later {
      is_new[at] or is_new[later] or times[at].moment <= times[later].moment
    }
  }
}

// How late each time can be, and still leave room for those after it that aren't new.
fn limits_of(times: [Leeway], is_new: [Bool]) -> List<Moment> {
  proved require is_new.size == times.size
  claim result.size == times.size
  claim every at in 1..times.size { result[at - 1] <= result[at] }
  claim every moments: List<Moment> {
    if are_readings(moments, times) {
      every at in 0..times.size { moments[at] <= result[at] }
    }
  }

  claim if are_old_in_order(times, is_new) {
    every at in 0..times.size { is_new[at] or times[at].allows(result[at]) }
  }

  var limits = List.filled(times.size, all_time.to), limit = all_time.to
  for at in reverse 0..times.size {
    invariant limit == if at < times.size { limits[at] } else { all_time.to }

    invariant if are_old_in_order(times, is_new) {
      (every it in 0..at { is_new[it] or times[it].moment <= limit })
        and every it in at..times.size { is_new[it] or times[it].allows(limits[it]) }
    }

    if not is_new[at] and times[at].latest(limit) is some(latest) { limit = latest }
    limits[at] = limit
  }

  limits
}

// How early each time can be, after those before it. It's none if that's past its limit.
fn earliest_readings(times: [Leeway], limits: [Moment]) -> List<Moment?> {
  proved require limits.size == times.size
  proved require every at in 1..times.size { limits[at - 1] <= limits[at] }
  claim result.size == times.size and run_forward(result)
  claim every at in 0..times.size {
    if result[at] is some(low) { times[at].allows(low) } else { not times[at].allows(limits[at]) }
  }

  claim every moments: List<Moment> {
    if are_readings(moments, times) and (every at in 0..times.size { moments[at] <= limits[at] }) {
      every at in 0..times.size { result[at] is some(low) and low <= moments[at] }
    }
  }

  var lows: List<Moment?> = List.filled(times.size, none), previous = all_time.from
  for at, leeway in times {
    invariant run_forward(lows) and (at == times.size or previous <= limits[at])
    invariant every it in 0..at {
      if lows[it] is some(low) {
        low <= previous and times[it].allows(low)
      } else {
        not times[it].allows(limits[it])
      }
    }

    invariant every moments: List<Moment> {
      if are_readings(moments, times)
          and (every it in 0..times.size { moments[it] <= limits[it] }) {
        (at == times.size or previous <= moments[at])
          and every it in 0..at { lows[it] is some(low) and low <= moments[it] }
      }
    }

    if leeway.earliest(previous) is some(low) and low <= limits[at] {
      lows[at] = low
      previous = low
    }
  }

  lows
}
