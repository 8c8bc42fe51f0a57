// The time that a moderator types to correct a post's. Unlike a forum's, it may leave nothing open.
import time
import ./as_pasted { as_pasted }
import ./days_first { have_days_first, month_and_day }
import ./post { Post }
import ./stamp { Day, read_stamp }

pub table BadTime | words: Str {
  blank           | "Type a date with its year, and a time of day."
  unreadable      | "The page can't read that as a date and a time of day."
  no_date         | "That needs a date, with its year."
  no_year         | "That date needs its year."
  no_clock        | "That needs a time of day."
  no_such_day     | "That month has no such day."
}

// A date such as 3/4/2027 is read as the dates of the thread's posts are.
pub fn read_typed_time(text: Str, posts: [Post]) -> Moment {
  claim never panics

  typed = moment_of(text, posts)

  // A post that was dated by its age has a fraction of a second, which nobody is shown.
  posts.last_where(it => second_of(it.moment) == second_of(typed))?.moment else typed
}

fn second_of(moment: Moment) -> Int { moment.micros().floor_div(1s.micros()) }

fn moment_of(text: Str, posts: [Post]) -> Moment {
  if text.is_blank() { fail BadTime.blank }
  match read_stamp(text) else fail BadTime.unreadable {
    :exact(moment) => moment
    :written(some(day), clock) => {
      date = date_of(day, posts)
      date.start_of_day() + 1s * (clock else fail BadTime.no_clock)
    }
    else => fail BadTime.no_date
  }
}

fn date_of(day: Day, posts: [Post]) -> time.Date {
  date = match day {
    :dated(year, month, number) => time.Date.of(year else fail BadTime.no_year, month, number)
    :numbered(first, second, year) => {
      (month, number) = month_and_day(first, second, have_days_first(as_pasted(posts)))
      time.Date.of(year, month, number)
    }
    else => fail BadTime.no_date
  }

  date else fail BadTime.no_such_day
}

// Such as "Nov 1, 2026 2:10 am". Seconds are left out if there are none.
pub fn in_full(moment: Moment) -> Text {
  date = time.date(moment)
  clock = (moment - date.start_of_day()).ms() / 1s.ms()
  (hour, minute, second) = (clock / 3600, clock / 60 % 60, clock % 60)
  seconds = if second == 0 { "" } else { ":{second.zero_pad(2)}" }
  "{time.month_names[date.month - 1].first_bytes(3)} {date.day}, {date.year} "
    + "{(hour + 11) % 12 + 1}:{minute.zero_pad(2)}{seconds} {if hour < 12 { "am" } else { "pm" }}"
}
