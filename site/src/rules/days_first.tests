import time
import ./helpers {
  Gaps, after_adding, days_of, labels_and_quotations, moment, moments_before, page_at, pass_page,
  pass_posts, pass_thread, saturday, thread_after,
}
import ./paste { read_paste }

test "a date in the thread shows that days come first in the posts that are added to it" {
  known = read_paste("Al - 13/4/2026 9:00\nOpen?", saturday()).posts
  more = read_paste("Bo - 3/5/2026 9:00\nYes.", saturday(), known: known)
  expect more.posts.map(post => post.moment) == [moment("2026-05-03T09:00")]
}

// A post is up to a week after the one before it. One on the same day may have just its time.
data Later { days: u8, has_date: Bool, has_unsigned: Bool, begins_page: Bool }
type Laters = List<Later> where 1 <= it.size <= 8

test "a day-first thread takes each later page, and its dates are right once they show the order" (
  start: u8,
  laters: Laters,
) {
  (has_clock, is_whole) = (each(true, false), each(false, true))
  var thread = List<Post>(), written = List<Moment>(), text = "", is_shown = false
  var when = moment("2026-04-01T00:00") + 24h * (start % 12)
  for at, later in laters {
    when += 24h * (later.days % 8) + (if has_clock { 1m } else { 0s })
    date = time.date(when)
    is_shown = is_shown or date.day > 12
    written.push(when)
    if text.is_empty() and later.has_unsigned { text.add("Title\nPage {at}\n") }
    has_date = later.has_date or at == 0 or later.days % 8 > 0 or not has_clock
    day = if has_date { Text("{date.day}/{date.month}/2026") } else { "" }
    text.add("Al - {day} {if has_clock { time.format(when)[11..16] } else { "" }}\nPost {at}\n")
    if laters.get(at + 1)?.begins_page == false { continue }

    thread = after_adding(thread, text, saturday()) else panic("it's refused")
    signed = thread.filter(post => not post.is_unsigned())
    expect signed.map(post => post.body) == List.filled_by(at + 1, it => Text("Post {it}"))
    expect thread.is_sorted_by(post => post.moment)
    if is_shown { expect signed.map(post => post.moment) == written }
    if not is_whole { text = "" }
  }
}

// The days of a thread's posts once the second dates have been added to the first.
fn days_after(first: [Text], second: [Text]) -> Text {
  days_of(thread_after([page_at(first), page_at(second)]))
}

test "a thread's dates are read again only if they can be, and stay in order" {
  expect days_after(["3/4/2026", "12/4/2026"], ["1/5/2026"]) == "04-03 04-12 05-01"
  expect days_after(["3/4/2026", "12/4/2026"], ["3/4/2026", "12/4/2026", "1/5/2026"])
    == "04-03 04-12 05-01"
  expect days_after(["3/4/2026", "4/3/2026"], ["13/4/2026"]) == "03-04 04-03 04-13"
  expect days_after(["1/2/2026", "4/13/2026"], ["14/4/2026"]) == "01-02 04-13 04-14"
  expect days_after(["3/4/2026", "12/4/2026"], ["12/13/2026"]) == "03-04 12-04 12-13"
  expect days_after(["3/4/2026", "12/4/2026"], ["13/3/2026"]) == "03-13 04-03 04-12"
}

test "a repeat can show that days come first" {
  expect days_after(["Apr 28, 2026"], ["28/4/2026", "3/5/2026"]) == "04-28 05-03"
}

test "a day-first thread that reaches today isn't read as months in the future" {
  (mark, is_numbered) = (each("-", "/"), each(true, false))
  times: List<Text> = [
    "06-01-2027, 9:00 AM",
    "07-01-2027, 9:10 AM",
    each("Today, 9:20 AM", "2 hours ago"),
  ]
  posts = pass_posts(times: times.map(it => it[..]), is_numbered: is_numbered)
    .map(it => it.replace("-01-", "{mark}01{mark}"))
  cut = each(3, 2)
  known = read_paste(posts[..cut].join("\n\n"), saturday()).posts
  thread = read_paste(posts[cut..].join("\n\n"), saturday(), known: known).merged().posts
  expect labels_and_quotations(thread) == pass_thread
}

test "a day-first thread's posts are repeats once the forum prints a date for “Today”" {
  first = pass_page(
    times: ["06-01-2027, 9:00 AM", "07-01-2027, 9:10 AM", "Today, 9:20 AM"],
    is_numbered: each(true, false),
  )
  known = read_paste(first, saturday()).posts
  again = read_paste(first.replace("Today", "09-01-2027"), saturday() + 72h, known: known)
  expect again.repeats == 3 and again.problem() == :nothing_new
}

test "months still come first unless that's past tomorrow, and days first can read it all and isn't" {
  (dates, days): (List<Str>, Text) = each(
    (["01-06-2027", "01-07-2027"], "01-06 01-07"),
    (["01-10-2027"], "01-10"),
    (["10-01-2027"], "01-10"),
    (["11-01-2027"], "11-01"),
    (["06-01-2027", "06-02-2027"], "06-01 06-02"),
    (["12-13-2026", "06-01-2027"], "12-13 06-01"),
  )
  expect days_of(thread_after([pass_page(times: dates)])) == days
}

fn numbered(when: Moment, is_day_first: Bool) -> Text {
  date = time.date(when)
  (first, second) = if is_day_first { (date.day, date.month) } else { (date.month, date.day) }
  "{first}/{second}/{date.year} {time.format(when)[11..16]}"
}

test "no post is dated after tomorrow, and a thread that's read rightly stays so as it grows" (
  gaps: Gaps,
  month: u8,
  day: u8,
  days_later: u8,
) {
  is_day_first = each(true, false)
  today = start_of_date(2027, 1 + Int(month % 12), 1 + Int(day % 13)) + 13h
  written = moments_before(today - 24h, gaps)
  times = written.map(it => numbered(it, is_day_first))
  thread = read_paste(page_at(times + ["Today 9:00"]), today).posts
  expect thread.all(post => post.moment < midnight(today) + 48h)

  // Dates that are in the past either way may be misread, and those that read alike show nothing.
  if thread.map(post => post.moment) != written + [today - 4h] { return }
  if times == written.map(it => numbered(it, not is_day_first)) { return }
  later = today + 24h * Int(days_later)
  added = read_paste("Bo - {numbered(today, is_day_first)}\nYes.", later, known: thread)
  expect added.merged().posts.map(post => post.moment) == written + [today - 4h, today]
}

test "the forum's numbers can't put a date after tomorrow, if days first doesn't" {
  known = read_paste("#1 Al - Jan 8, 2027\nOpen?", saturday()).posts
  added = read_paste("#2 Bo - 6/1/2027 9:00\nYes.", saturday(), known: known)
  expect added.posts.map(post => post.moment) == [moment("2027-01-06T09:00")]
}

test "days come first, or months do, as the numbers show" {
  expect days_of(thread_after(["#3 12/1/2026; #4 12/3/2026", "#1 11/5/2026; #2 11/6/2026"]))
    == "11-05 11-06 12-01 12-03"
  expect days_of(thread_after(["#3 1/12/2026; #4 3/12/2026", "#1 5/11/2026; #2 6/11/2026"]))
    == "11-05 11-06 12-01 12-03"
  expect days_of(thread_after(["#2 4/2/2026", "#1 5/1/2026"])) == "01-05 02-04"
  expect days_of(thread_after(["#1 9/1/2026", "#2 2/2/2026; #5 9/6/2026", "#3 3/2/2026"]))
    == "01-09 02-02 02-03 06-09"
}

test "the numbers don't put days first if a date, or the thread's own order, rules that out" {
  expect days_of(thread_after(["#2 4/2/2026; #3 4/13/2026", "#1 5/1/2026"])) == "04-02 04-13 05-01"
  expect days_of(thread_after(["#1 1/5/2026; #2 2/1/2026; #4 6/6/2026", "#3 7/3/2026"]))
    == "01-05 02-01 06-06 07-03"
}
