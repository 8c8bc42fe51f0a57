import ./helpers {
  Forum, Gaps, after_adding, days_of, labels_and_quotations, moment, moments_before, pass_page,
  pass_posts, pass_thread, saturday, thread_after,
}
import ./paste { read_paste }
import ./post { Post }
import ./stamp { read_stamp }

fn now() -> Moment { moment("2027-01-08T21:00") }

fn stamps(texts: [Str]) -> List<Stamp> {
  texts.map(text => read_stamp(text) else panic("not a stamp"))
}

fn placed(texts: [Str]) -> List<Text> {
  calendar_of(stamps(texts), now())
    .moments_of(stamps(texts))
    .map(it => Text(time.format(it).first_bytes(16)))
}

test "a clock that goes back has passed midnight" {
  expect placed(["Jan 5, 2027 23:50", "23:55", "00:10"])
    == ["2027-01-05T23:50", "2027-01-05T23:55", "2027-01-06T00:10"]
}

test "a clock with no day before it takes the first day that's named" {
  expect placed(["08:00", "Jan 5, 2027 09:00"]) == ["2027-01-05T08:00", "2027-01-05T09:00"]
}

test "dates with no year are in the past, and run over New Year" {
  expect placed(["Dec 30", "Jan 2"]) == ["2026-12-30T00:00", "2027-01-02T00:00"]
  expect placed(["Mar 3", "Nov 9"]) == ["2026-03-03T00:00", "2026-11-09T00:00"]
}

test "one date that can only be day first settles the others" {
  expect placed(["3/4/2026"]) == ["2026-03-04T00:00"]
  expect placed(["3/4/2026", "13/4/2026"]) == ["2026-04-03T00:00", "2026-04-13T00:00"]
}

test "ages count back from now" {
  expect placed(["Yesterday 7:00", "2 hours ago"]) == ["2027-01-07T07:00", "2027-01-08T19:00"]
}

test "a date with no clock stays after the posts above it on that day" {
  expect placed(["Jan 5 09:00", "Jan 5"]) == ["2027-01-05T09:00", "2027-01-05T09:00"]
}

test "a thread that runs backward is told from one that runs overnight" {
  expect is_newest_first(stamps(["11:00", "10:00", "09:30", "09:00"]), now())
  expect not is_newest_first(stamps(["22:00", "07:00"]), now())
  expect not is_newest_first(stamps(["09:00", "09:30", "23:00", "01:00"]), now())
}

// Post 0 is the oldest. It's pasted first, or last if `is_reversed`.
fn pasted(times: [Text], is_reversed: Bool = false, is_numbered: Bool = false) -> Text {
  posts = List.filled_by(
    times.size,
    at => "{if is_numbered { "#{at + 1} " } else { "" }}Al - {times[at]}\n{at}",
  )
  (if is_reversed { posts.reversed() } else { posts }).join("\n\n")
}

fn order_of(text: Str) -> List<Int?> {
  read_paste(text, now()).posts.map(post => post.body.to_int())
}

test "a thread stays in order if its forum names weekdays, leaves out years or puts days first" {
  times: List<Text> = each(
    ["Sunday at 9:00 PM", "Monday at 6:00 PM", "Tuesday at 10:00 AM", "Wednesday at 8:00 AM"],
    ["Sun 21:00", "Mon 18:00", "Tue 10:00", "Yesterday 8:00"],
    ["Jan 20, 2026", "Jan 25, 2026", "Jan 5", "Jan 6"],
    ["Dec 30", "Dec 31", "Jan 1", "Jan 2"],
    ["Jun 3", "Aug 3", "Oct 1", "Dec 2"],
    ["Jan 5, 2027", "Jan 6, 2027", "Jan 6, 2027", "Jan 7, 2027"],
    ["10/1/2026", "11/1/2026", "12/1/2026", "1/2/2026"],
  )
  expect order_of(pasted(times, is_reversed: each(false, true))) == [0, 1, 2, 3]
}

test "falling numbers show that a short page is newest first" {
  times: List<Text> = each(["9:01", "9:03", "9:05"], ["Jan 6", "Jan 6", "Jan 6"])
  expect order_of(pasted(times, is_reversed: true, is_numbered: true)) == [0, 1, 2]
}

test "a date in the thread shows that days come first in the posts that are added to it" {
  known = read_paste("Al - 13/4/2026 9:00\nOpen?", now()).posts
  more = read_paste("Bo - 3/5/2026 9:00\nYes.", now(), known: known)
  expect more.posts.map(post => post.moment) == [moment("2026-05-03T09:00")]
}

test "posts come out in the order that they were written, however the forum prints their times" (
  gaps: Gaps,
) {
  set_time_limit(120s)
  (forum, is_reversed, is_numbered) = (each(Forum.all), each(false, true), each(false, true))
  moments = moments_before(now(), gaps)
  times = moments.map(moment => forum.prints(moment, now()))

  // With only one step back, a page that's newest first can't be told from two in the wrong order.
  days = Set.of(moments.map(moment => time.date(moment))).size
  if is_reversed and not is_numbered and (days < 3 or Set.of(times).size < 3) { return }
  expect order_of(pasted(times, is_reversed: is_reversed, is_numbered: is_numbered))
    == List.filled_by(times.size, at => some(Int(at)))
}

// A post is up to a week after the one before it. One on the same day may have just its time.
data Later { days: u8, has_date: Bool, has_unsigned: Bool, begins_page: Bool }
type Laters = List<Later> where 1 <= it.size <= 8

test "a day-first thread takes each later page, and its dates are right once they show the order" (
  start: u8,
  laters: Laters,
) {
  (has_clock, is_whole) = (each(true, false), each(false, true))
  var thread = List<Post>(), written = List<Moment>(), text = "", is_shown = false
  var when = moment("2026-04-01T00:00") + 24h * (start % 12)
  for at, later in laters {
    when += 24h * (later.days % 8) + (if has_clock { 1m } else { 0s })
    date = time.date(when)
    is_shown = is_shown or date.day > 12
    written.push(when)
    if text.is_empty() and later.has_unsigned { text.add("Title\nPage {at}\n") }
    has_date = later.has_date or at == 0 or later.days % 8 > 0 or not has_clock
    day = if has_date { Text("{date.day}/{date.month}/2026") } else { "" }
    text.add("Al - {day} {if has_clock { time.format(when)[11..16] } else { "" }}\nPost {at}\n")
    if laters.get(at + 1)?.begins_page == false { continue }

    thread = after_adding(thread, text, now()) else panic("it's refused")
    signed = thread.filter(post => not post.is_unsigned())
    expect signed.map(post => post.body) == List.filled_by(at + 1, it => Text("Post {it}"))
    expect thread.is_sorted_by(post => post.moment)
    if is_shown { expect signed.map(post => post.moment) == written }
    if not is_whole { text = "" }
  }
}

// The days of a thread's posts once the second dates have been added to the first.
fn days_after(first: [Text], second: [Text]) -> Text {
  days_of(thread_after([pasted(first), pasted(second)], now: now()))
}

test "a thread's dates are read again only if they can be, and stay in order" {
  expect days_after(["3/4/2026", "12/4/2026"], ["1/5/2026"]) == "04-03 04-12 05-01"
  expect days_after(["3/4/2026", "12/4/2026"], ["3/4/2026", "12/4/2026", "1/5/2026"])
    == "04-03 04-12 05-01"
  expect days_after(["3/4/2026", "4/3/2026"], ["13/4/2026"]) == "03-04 04-03 04-13"
  expect days_after(["1/2/2026", "4/13/2026"], ["14/4/2026"]) == "01-02 04-13 04-14"
  expect days_after(["3/4/2026", "12/4/2026"], ["12/13/2026"]) == "03-04 12-04 12-13"
  expect days_after(["3/4/2026", "12/4/2026"], ["13/3/2026"]) == "03-13 04-03 04-12"
}

test "a repeat can show that days come first" {
  expect days_after(["Apr 28, 2026"], ["28/4/2026", "3/5/2026"]) == "04-28 05-03"
}

test "an age comes after the times of day above it, whenever they're pasted" {
  text = "Ann - 23:50\nOpen?\n\nBob - 0:10\nYes.\n\nCy - 2 minutes ago\nIcy."
  for minute in 0..24 * 60 {
    posts = read_paste(text, now() + 1m * minute).posts
    expect posts.map(post => post.author) == ["Ann", "Bob", "Cy"]
  }
}

// How many minutes each post is before the next. That's under a day.
type Pauses = List<u16> where 1 <= it.size <= 5

test "times of day before the first date or age are on the days that they were written" (
  pauses: Pauses,
  hour: u8,
) {
  paste_time = now() + 1h * Int(hour % 24)
  var written = [paste_time - 2m].list()
  for pause in pauses { written.insert(0, written[0] - 1m * Int(pause % 1440)) }
  times = written[..pauses.size].map(it => Text(time.format(it)[11..16]))
  last = written[pauses.size]
  (is_age, is_padded) = (each(true, false), each(false, true))
  ending: List<Text> = if is_age {
    ["2 minutes ago"]
  } else if is_padded {
    ["{time.date(last)}", time.format(last)]
  } else {
    [Forum.in_full.prints(last, paste_time)]
  }

  // Times of day that mostly run backward are a page that's newest first.
  steps = List.filled_by(times.size - 1, at => (times[at], times[at + 1]))
  back = steps.count(((first, second)) => second < first)
  if back >= 3 or (back == 2 and not is_age and steps.all(((first, second)) => second <= first)) {
    return
  }

  posts = read_paste(pasted(times + ending), paste_time).posts
  expect posts.map(post => post.body.to_int()) == List.filled_by(posts.size, at => some(Int(at)))
  expect posts[..pauses.size].map(post => post.moment) == written[..pauses.size]
}

test "today's times of day above earlier dates are still a page that's newest first" {
  times: List<Text> = each(
    ["Yesterday 20:00", "9:00", "9:30", "14:05"],
    ["Jan 5 10:00", "Yesterday 20:00", "9:30", "14:05"],
  )
  expect order_of(pasted(times, is_reversed: true)) == [0, 1, 2, 3]
}

test "a day-first thread that reaches today isn't read as months in the future" {
  (mark, is_numbered) = (each("-", "/"), each(true, false))
  times: List<Text> = [
    "06-01-2027, 9:00 AM",
    "07-01-2027, 9:10 AM",
    each("Today, 9:20 AM", "2 hours ago"),
  ]
  posts = pass_posts(times: times.map(it => it[..]), is_numbered: is_numbered)
    .map(it => it.replace("-01-", "{mark}01{mark}"))
  cut = each(3, 2)
  known = read_paste(posts[..cut].join("\n\n"), saturday()).posts
  thread = read_paste(posts[cut..].join("\n\n"), saturday(), known: known).merged().posts
  expect labels_and_quotations(thread) == pass_thread
}

test "and its posts are repeats once the forum prints today's date" {
  first = pass_page(
    times: ["06-01-2027, 9:00 AM", "07-01-2027, 9:10 AM", "Today, 9:20 AM"],
    is_numbered: each(true, false),
  )
  known = read_paste(first, saturday()).posts
  again = read_paste(first.replace("Today", "09-01-2027"), saturday() + 72h, known: known)
  expect again.repeats == 3 and again.problem() == :nothing_new
}

test "months still come first unless that's past tomorrow, and days first can read it all and isn't" {
  (dates, days): (List<Str>, Text) = each(
    (["01-06-2027", "01-07-2027"], "01-06 01-07"),
    (["01-10-2027"], "01-10"),
    (["10-01-2027"], "01-10"),
    (["11-01-2027"], "11-01"),
    (["06-01-2027", "06-02-2027"], "06-01 06-02"),
    (["12-13-2026", "06-01-2027"], "12-13 06-01"),
  )
  expect days_of(thread_after([pass_page(times: dates)])) == days
}

fn numbered(when: Moment, is_day_first: Bool) -> Text {
  date = time.date(when)
  (first, second) = if is_day_first { (date.day, date.month) } else { (date.month, date.day) }
  "{first}/{second}/{date.year} {time.format(when)[11..16]}"
}

test "no post is dated after tomorrow, and a thread that's read rightly stays so as it grows" (
  gaps: Gaps,
  month: u8,
  day: u8,
  days_later: u8,
) {
  is_day_first = each(true, false)
  today = start_of_date(2027, 1 + Int(month % 12), 1 + Int(day % 13)) + 13h
  written = moments_before(today - 24h, gaps)
  times = written.map(it => numbered(it, is_day_first))
  thread = read_paste(pasted(times + ["Today 9:00"]), today).posts
  expect thread.all(post => post.moment < midnight(today) + 48h)

  // Dates that are in the past either way may be misread, and those that read alike show nothing.
  if thread.map(post => post.moment) != written + [today - 4h] { return }
  if times == written.map(it => numbered(it, not is_day_first)) { return }
  later = today + 24h * Int(days_later)
  added = read_paste("Bo - {numbered(today, is_day_first)}\nYes.", later, known: thread)
  expect added.merged().posts.map(post => post.moment) == written + [today - 4h, today]
}

test "the forum's numbers can't put a date after tomorrow, if days first doesn't" {
  known = read_paste("#1 Al - Jan 8, 2027\nOpen?", saturday()).posts
  added = read_paste("#2 Bo - 6/1/2027 9:00\nYes.", saturday(), known: known)
  expect added.posts.map(post => post.moment) == [moment("2027-01-06T09:00")]
}
