import ./helpers { Forum, Gaps, moment, moments_before, page_at }
import ./paste { read_paste }
import ./stamp { read_stamp }

fn now() -> Moment { moment("2027-01-08T21:00") }

fn stamps(texts: [Str]) -> List<Stamp> {
  texts.map(text => read_stamp(text) else panic("not a stamp"))
}

fn placed(texts: [Str]) -> List<Text> {
  calendar_of(stamps(texts), now())
    .moments_of(stamps(texts))
    .map(it => Text(time.format(it).first_bytes(16)))
}

test "a clock that goes back has passed midnight" {
  expect placed(["Jan 5, 2027 23:50", "23:55", "00:10"])
    == ["2027-01-05T23:50", "2027-01-05T23:55", "2027-01-06T00:10"]
}

test "a clock with no day before it takes the first day that's named" {
  expect placed(["08:00", "Jan 5, 2027 09:00"]) == ["2027-01-05T08:00", "2027-01-05T09:00"]
}

test "dates with no year are in the past, and run over New Year" {
  expect placed(["Dec 30", "Jan 2"]) == ["2026-12-30T00:00", "2027-01-02T00:00"]
  expect placed(["Mar 3", "Nov 9"]) == ["2026-03-03T00:00", "2026-11-09T00:00"]
}

test "one date that can only be day first settles the others" {
  expect placed(["3/4/2026"]) == ["2026-03-04T00:00"]
  expect placed(["3/4/2026", "13/4/2026"]) == ["2026-04-03T00:00", "2026-04-13T00:00"]
}

test "ages count back from now" {
  expect placed(["Yesterday 7:00", "2 hours ago"]) == ["2027-01-07T07:00", "2027-01-08T19:00"]
}

test "a date with no clock stays after the posts above it on that day" {
  expect placed(["Jan 5 09:00", "Jan 5"]) == ["2027-01-05T09:00", "2027-01-05T09:00"]
}

test "a thread that runs backward is told from one that runs overnight" {
  expect is_newest_first(stamps(["11:00", "10:00", "09:30", "09:00"]), now())
  expect not is_newest_first(stamps(["22:00", "07:00"]), now())
  expect not is_newest_first(stamps(["09:00", "09:30", "23:00", "01:00"]), now())
}

fn order_of(text: Str) -> List<Int?> {
  read_paste(text, now()).posts.map(post => post.body.to_int())
}

test "a thread stays in order if its forum names weekdays, leaves out years or puts days first" {
  times: List<Text> = each(
    ["Sunday at 9:00 PM", "Monday at 6:00 PM", "Tuesday at 10:00 AM", "Wednesday at 8:00 AM"],
    ["Sun 21:00", "Mon 18:00", "Tue 10:00", "Yesterday 8:00"],
    ["Jan 20, 2026", "Jan 25, 2026", "Jan 5", "Jan 6"],
    ["Dec 30", "Dec 31", "Jan 1", "Jan 2"],
    ["Jun 3", "Aug 3", "Oct 1", "Dec 2"],
    ["Jan 5, 2027", "Jan 6, 2027", "Jan 6, 2027", "Jan 7, 2027"],
    ["10/1/2026", "11/1/2026", "12/1/2026", "1/2/2026"],
  )
  expect order_of(page_at(times, is_reversed: each(false, true))) == [0, 1, 2, 3]
}

test "falling numbers show that a short page is newest first" {
  times: List<Text> = each(["9:01", "9:03", "9:05"], ["Jan 6", "Jan 6", "Jan 6"])
  expect order_of(page_at(times, is_reversed: true, is_numbered: true)) == [0, 1, 2]
}

test "posts come out in the order that they were written, however the forum prints their times" (
  gaps: Gaps,
) {
  set_time_limit(120s)
  (forum, is_reversed, is_numbered) = (each(Forum.all), each(false, true), each(false, true))
  moments = moments_before(now(), gaps)
  times = moments.map(moment => forum.prints(moment, now()))

  // With only one step back, a page that's newest first can't be told from two in the wrong order.
  days = Set.of(moments.map(moment => time.date(moment))).size
  if is_reversed and not is_numbered and (days < 3 or Set.of(times).size < 3) { return }
  expect order_of(page_at(times, is_reversed: is_reversed, is_numbered: is_numbered))
    == List.filled_by(times.size, at => some(Int(at)))
}

test "an age comes after the times of day above it, whenever they're pasted" {
  text = "Ann - 23:50\nOpen?\n\nBob - 0:10\nYes.\n\nCy - 2 minutes ago\nIcy."
  for minute in 0..24 * 60 {
    posts = read_paste(text, now() + 1m * minute).posts
    expect posts.map(post => post.author) == ["Ann", "Bob", "Cy"]
  }
}

// How many minutes each post is before the next. That's under a day.
type Pauses = List<u16> where 1 <= it.size <= 5

test "times of day before the first date or age are on the days that they were written" (
  pauses: Pauses,
  hour: u8,
) {
  paste_time = now() + 1h * Int(hour % 24)
  var written = [paste_time - 2m].list()
  for pause in pauses { written.insert(0, written[0] - 1m * Int(pause % 1440)) }
  times = written[..pauses.size].map(it => Text(time.format(it)[11..16]))
  last = written[pauses.size]
  (is_age, is_padded) = (each(true, false), each(false, true))
  ending: List<Text> = if is_age {
    ["2 minutes ago"]
  } else if is_padded {
    ["{time.date(last)}", time.format(last)]
  } else {
    [Forum.in_full.prints(last, paste_time)]
  }

  // Times of day that mostly run backward are a page that's newest first.
  steps = List.filled_by(times.size - 1, at => (times[at], times[at + 1]))
  back = steps.count(((first, second)) => second < first)
  if back >= 3 or (back == 2 and not is_age and steps.all(((first, second)) => second <= first)) {
    return
  }

  posts = read_paste(page_at(times + ending), paste_time).posts
  expect posts.map(post => post.body.to_int()) == List.filled_by(posts.size, at => some(Int(at)))
  expect posts[..pauses.size].map(post => post.moment) == written[..pauses.size]
}

test "today's times of day above earlier dates are still a page that's newest first" {
  times: List<Text> = each(
    ["Yesterday 20:00", "9:00", "9:30", "14:05"],
    ["Jan 5 10:00", "Yesterday 20:00", "9:30", "14:05"],
  )
  expect order_of(page_at(times, is_reversed: true)) == [0, 1, 2, 3]
}
