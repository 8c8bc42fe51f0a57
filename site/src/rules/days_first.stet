// Whether a date such as 3/4/2027 has its day first or its month. `calendar_for` decides that for
// each paste, `redated` brings the thread's own dates into line, and `have_days_first` tells
// afterward what was decided. `month_and_day` is how any such date is then read.
import ./post { Post, is_retimed }
import ./stamp { DayOfMonth, Month, Stamp, read_stamp }
import ./timeline { Calendar, is_still_to_come, midnight, stamp_of, start_of_date }

// A date that can only be read one way is read that way, whatever the others do.
pub fn month_and_day(
  first: DayOfMonth,
  second: DayOfMonth,
  is_day_first: Bool,
) -> (Month, DayOfMonth) {
  proved require min(first, second) <= 12

  if first > 12 or (is_day_first and second <= 12) { (second, first) } else { (first, second) }
}

pub fn start_of_numbered(
  first: DayOfMonth,
  second: DayOfMonth,
  year: Int,
  is_day_first: Bool,
) -> Moment {
  proved require min(first, second) <= 12

  (month, day) = month_and_day(first, second, is_day_first)
  start_of_date(year, month, day)
}

// By the dates alone. Months come first unless something shows that they don't.
pub fn calendar_of(stamps: [Stamp], now: Moment) -> Calendar {
  Calendar { now, is_day_first: show_days_first(stamps) or are_past_only_by_days(stamps, now) }
}

// The dates of the thread as it was pasted have a say, as well as the paste's. If none settles it,
// they're read in the other way if the thread has days first already, or if that gives more of the
// paste's posts their places. `count_placed` says how many a calendar does.
pub fn calendar_for(
  added: [Stamp],
  originals: [Post],
  now: Moment,
  count_placed: fn(Calendar) -> Int,
) -> Calendar {
  stamps = originals.filter_map(post => read_stamp(post.stamp)) + added
  usual = calendar_of(stamps, now)
  if originals.is_empty() or not is_ambiguous(stamps) or are_past_only_by_days(stamps, now) {
    return usual
  }

  other = Calendar { ..usual, is_day_first: not usual.is_day_first }

  // What showed that days come first may be gone, once months first is in the past too.
  if other.is_day_first and were_read(originals, true) and not were_read(originals, false) {
    return other
  }

  count = if can_be_read(originals, usual) { count_placed(usual) } else { 0 }
  is_other_better =
    count < added.size and can_be_read(originals, other) and count < count_placed(other)
  if is_other_better { other } else { usual }
}

// The thread doesn't keep its calendar. If no date settles it, the forum's numbers may have, or the
// day of a paste, and then only the way that its posts were read shows it.
pub fn have_days_first(originals: [Post]) -> Bool {
  stamps = originals.map(stamp_of)
  by_dates = show_days_first(stamps)
  if is_ambiguous(stamps) and not were_read(originals, by_dates) { not by_dates } else { by_dates }
}

// Days come first if a date can only be read that way, or if only that puts the dates in order.
fn show_days_first(stamps: [Stamp]) -> Bool {
  // A paste may go over dates that the thread has.
  dates = Set.of(numbered_dates(stamps)).into_list()
  if dates.any(((_, first, _)) => first > 12) { return true }
  if dates.any(((_, _, second)) => second > 12) or runs_one_way(dates) { return false }
  runs_one_way(dates.map(((year, first, second)) => (year, second, first)))
}

// Months first would put a date later than tomorrow. Days first can read them all, and doesn't.
fn are_past_only_by_days(stamps: [Stamp], now: Moment) -> Bool {
  dates = numbered_dates(stamps)
  dates.any(
    ((year, month, day)) => month <= 12 and is_still_to_come(start_of_date(year, month, day), now)
  )
    and dates.all(
      ((year, day, month)) => month <= 12
        and not is_still_to_come(start_of_date(year, month, day), now)
    )
}

// Some dates could be read with days first or with months first, and none shows which is right.
fn is_ambiguous(stamps: [Stamp]) -> Bool {
  dates = numbered_dates(stamps)
  not dates.is_empty() and dates.all(((_, first, second)) => max(first, second) <= 12)
}

fn numbered_dates(stamps: [Stamp]) -> List<(Int, DayOfMonth, DayOfMonth)> {
  stamps.filter_map(stamp => if stamp is :written(some(:numbered(first, second, year)), _) {
    (year, first, second)
  } else {
    none
  })
}

fn runs_one_way(dates: [(Int, DayOfMonth, DayOfMonth)]) -> Bool {
  dates.is_sorted_by(it => it) or dates.reversed().is_sorted_by(it => it)
}

// Each post is on the day that its date has, if it's read in this way.
fn were_read(posts: [Post], is_day_first: Bool) -> Bool {
  posts.all(post => {
    :written(some(:numbered(first, second, year)), _) = stamp_of(post) else return true
    start_of_numbered(first, second, year, is_day_first) == midnight(post.moment)
  })
}

// A thread's dates are never put back to months first, and its order may rule out days first.
fn can_be_read(posts: [Post], calendar: Calendar) -> Bool {
  were_read(redated(posts, calendar), calendar.is_day_first)
}

// A thread's posts, with its dates read again if days come first, and that keeps the posts in their
// order. A corrected date is read again with them, if it can be read both ways.
pub fn redated(posts: [Post], calendar: Calendar) -> List<Post> {
  claim never panics
  claim terminates
  claim result == posts or result.is_sorted_by(post => post.moment)
  claim result.size == posts.size
    and every at in 0..posts.size { is_retimed(result[at], posts[at]) }
  claim follow_typed_times(result, posts)

  if not calendar.is_day_first { return posts }
  stamps = posts.map(it => read_stamp(it.stamp))
  if stamps.any(it => it is some(:written(some(:numbered(_, 13..=31, _)), _))) { return posts }

  // A post with no day moves with the last that has one, or else with the first. That may be a post
  // that has since been corrected to another day.
  shifts = List.filled_by(posts.size, at => {
    post = posts[at]
    shift_of(
      stamps[at],
      if post.correction is none { post.moment } else { post.uncorrected().moment },
    )
  })

  days_left = shifts_of_days_left(posts)
  var shift = shifts.filter_map(it => it).first() else 0s, moved = posts.list()
  for at, edit post in moved {
    shift = shifts[at] else (days_left.get(midnight(post.moment)) else shift)
    if post.correction is not none { shift = shift_of_correction(post) else continue }
    post.moment += shift
    post.first_read = post.first_read.map(it => it + shift)
  }

  // Unsigned words were given the moment of the post after them.
  for at in reverse 1..posts.size {
    if posts[at - 1].is_unsigned()
        and posts[at - 1].correction is none
        and posts[at - 1].moment == posts[at].moment {
      moved[at - 1].moment = moved[at].moment
    }
  }

  if moved.is_sorted_by(post => post.moment) { moved } else { posts }
}

// How far a post moves if days come first. It's none if the stamp has no day.
fn shift_of(stamp: Stamp?, moment: Moment) -> Duration? {
  match try stamp {
    :written(none, _) => none
    :written(some(:numbered(first, second, year)), _) =>
      start_of_numbered(first, second, year, true) - midnight(moment)
    else => 0s
  }
}

// It's none unless the post has a corrected date that can be read both ways.
fn shift_of_correction(post: Post) -> Duration? {
  stamp = try read_stamp(try post.correction)
  if stamp is not :written(some(:numbered(1..=12, 1..=12, _)), _) { return none }
  shift_of(stamp, post.moment)
}

// How far each day moves that a corrected post was pasted on.
fn shifts_of_days_left(posts: [Post]) -> Map<Moment, Duration> {
  originals = posts.filter(it => it.correction is not none).map(it => it.uncorrected())
  shifts =
    originals.filter_map(it => (midnight(it.moment), try shift_of(read_stamp(it.stamp), it.moment)))
  Map.of(shifts, it => it)
}

// Each correction is shown as before. It has the same time too, or else it has a date that can be
// read both ways, and the same time of day on the date that days first gives.
pub spec fn follow_typed_times(posts: [Post], were: [Post]) -> Bool {
  posts.size == were.size and every at in 0..were.size {
    posts[at].correction == were[at].correction
      and if were[at].correction is some(typed) {
        posts[at].moment == were[at].moment or is_by_days(posts[at].moment, typed, were[at].moment)
      }
  }
}

spec fn is_by_days(moment: Moment, typed: Str, was: Moment) -> Bool {
  if read_stamp(typed) returns stamp {
    stamp is some(:written(some(:numbered(day, month, year)), _))
      and max(day, month) <= 12
      and moment == was + (start_of_date(year, month, day) - midnight(was))
  }
}
