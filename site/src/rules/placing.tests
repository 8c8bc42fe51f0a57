import ./helpers {
  Form, Forum, Gap, moments_before, page, profiles, saturday, thread_after, weekday_times,
  words_after,
}
import ./paste { read_paste }
import ./post { Post }
import ./stamp { read_stamp }
import ./timeline { is_newest_first }

fn marks(thread: [Post]) -> Text { thread.map(post => post.mark()).join(" ") }

test "a missed first page goes first, whatever its times leave open, on any day of the week" {
  times = each(
    weekday_times,
    ["Dec 28", "Dec 30", "Jan 3", "Jan 5"],
    ["23:40", "23:50", "0:10", "0:20"],
    ["11/5/2026", "11/6/2026", "12/1/2026", "12/3/2026"],
  )
  now = saturday() + 24h * each(0..7)
  thread = thread_after([profiles([3, 4], times), profiles([1, 2], times)], now: now)
  expect marks(thread) == "1 2 3 4" and thread.map(post => post.stamp[..]) == times
}

test "ages don't mix pages that are added in the right order" {
  times = ["4 days ago", "2 days ago", "3 days ago", "5 hours ago"]
  expect marks(thread_after([profiles([1, 2], times), profiles([3, 4], times)], pause: 12h))
    == "1 2 3 4"
}

test "dates that rule out the order of the numbers still decide" {
  times = ["Jan 7, 2027", "Jan 8, 2027", "Jan 5, 2027", "Jan 6, 2027"]
  (first, second) = (profiles([1, 2], times), profiles([3, 4], times))
  expect marks(thread_after(each([first, second], [second, first]))) == "3 4 1 2"
}

// Each of these leaves something open, however old the post is.
type OpenForm = Form where it is not :with_seconds

fn all_forms() -> List<OpenForm> {
  forms: List<OpenForm> = [:time_of_day, :weekday, :no_year, :date, :month_first, :day_first]
  forms + Forum.all.map(it => Form.forum(it))
}

// A post is `gap` before the next. It's first copied in the paste whose turn it has.
data Written { gap: Gap, turn: u8, form: OpenForm }
type Writings = List<Written> where 2 <= it.size <= 8

// Some time after the last post or paste, the moderator copies the posts whose turn it is, and
// perhaps some that the thread has.
data Copying { hours_later: u8, again: u8 }
type Copyings = List<Copying> where 2 <= it.size <= 4

fn positions(posts: [Post]) -> List<Int> { posts.filter_map(post => post.body.to_int()) }

fn expect_numbers_to_rise(posts: [Written], copyings: [Copying]) {
  moments = moments_before(saturday(), posts.map(it => it.gap))
  var thread = List<Post>(), now = saturday()
  for turn, copying in copyings {
    now += 1h * Int(copying.hours_later % 72)
    so_far = range_of(posts.size).filter(at => posts[at].turn % copyings.size <= turn)
    had = positions(thread)
    copied = so_far.filter(at => not had.has(at) or (copying.again >> at) & 1 == 1)
    text = copied.map(at => "#{at + 1} Al - {posts[at].form.prints(moments[at], now)}\n{at}")
    thread = read_paste(text.join("\n\n"), now, known: thread).merged().posts

    // A new thread is read by its times alone, and keeps the order that they give it.
    if had.is_empty() and positions(thread) != so_far { return }
    expect positions(thread) == so_far
  }
}

fn range_of(size: Size) -> List<Int> { List.filled_by(size, at => Int(at)) }

test "numbered posts come out in order, however their times are printed and whenever they're added" (
  posts: Writings,
  copyings: Copyings,
) {
  set_time_limit(120s)
  form = each(all_forms())
  expect_numbers_to_rise(posts.map(it => Written { ..it, form }), copyings)
}

test "numbered posts come out in order, even if each one's time is printed in another way" (
  posts: Writings,
  copyings: Copyings,
) {
  set_time_limit(120s)

  // No forum puts days first in some dates, and months in others.
  mixed = posts.map(it => if it.form is :day_first { Written { ..it, form: :date } } else { it })
  expect_numbers_to_rise(mixed, copyings)
}

data Unnumbered { gap: Gap, was_missed: Bool, is_edited: Bool }
type Unnumbereds = List<Unnumbered> where 2 <= it.size <= 8

test "missed posts keep their places among the repeats and edits, however their times are printed" (
  posts: Unnumbereds,
  hours_later: u8,
) {
  set_time_limit(120s)
  (form, later) = (each(all_forms()), saturday() + 1h * Int(hours_later % 72))
  (moments, all) = (moments_before(saturday(), posts.map(it => it.gap)), range_of(posts.size))
  had = all.filter(at => not posts[at].was_missed)
  first = had.map(at => "Al{at} - {form.prints(moments[at], saturday())}\n{at}")
  known = read_paste(first.join("\n\n"), saturday()).posts

  // A new thread is read by its times alone, and so is whether a page is newest first.
  times = moments.map(it => form.prints(it, later))
  if had.is_empty() or positions(known) != had { return }
  if is_newest_first(times.filter_map(it => read_stamp(it)), later) { return }

  // An edit is only known beside a repeat.
  words = all.map(at => {
    is_edit = posts[at].is_edited and at % 2 == 1 and had.has(at) and had.has(at - 1)
    Text(if is_edit and had.last() != at { "{at} again" } else { "{at}" })
  })

  text = all.map(at => "Al{at} - {times[at]}\n{words[at]}").join("\n\n")
  expect read_paste(text, later, known: known).merged().posts.map(post => post.body) == words
}

test "the thread's own times are read again, to make room for a missed page" {
  (ends, missed) = each(
    ("#1 9:00; #4 10:00", "#2 23:00; #3 8:00"),
    ("#1 Mon 9:00; #4 Tue 9:00", "#2 Wed 9:00; #3 Thu 9:00"),
    ("#1 Mar 3; #4 Jun 1", "#2 Nov 5; #3 Feb 2"),
    ("#1 Jan 6, 2027; #4 Jan 6, 2027", "#2 Jan 6, 2027 9:00; #3 Jan 6, 2027 9:10"),
    ("#1 Yesterday 9:00; #4 10:00", "#2 23:00; #3 8:00"),
  )
  expect words_after([ends, missed]) == "#1 #2 #3 #4"
}

test "a date with no year isn't put in the future, nor an age outside its unit, to fit a number" {
  (first, second) = each(("#1 Jan 7, 2027", "#2 Jan 5"), ("#1 2 days ago", "#2 5 days ago"))
  expect words_after([first, second]) == "#2 #1"
}

test "a post that can't fit doesn't keep the rest of its page from their places" {
  expect words_after(["#4 Jan 6, 2027 9:30", "#1 Jan 8, 2027; #2 Jan 6 9:10; #3 9:20"])
    == "#2 #3 #4 #1"
}

test "a post with no number stays with the numbered ones of its page" {
  expect words_after(["#1 9:00; #5 9:50", "a 9:10; #3 9:20; b 9:30"]) == "#1 a #3 b #5"
}

test "numbers place nothing if the forum has renumbered, or if the page only counted them" {
  expect words_after(["#2 Jan 6, 2027 9:10; #3 9:20", "#1 9:00; #2 9:05"]) == "#2 #3 #1 #2"
  expect words_after(["a 9:00; b 9:10; c 9:20", "#2 9:05"]) == "a b c #2"
}

test "an age that was moved to fit is still known when the forum prints its date" {
  thread = thread_after(["#1 2 days ago", "#2 3 days ago"])
  expect marks(thread) == "1 2"
  again = read_paste(page("#1 Jan 7, 2027 9:00"), saturday() + 240h, known: thread)
  expect again.repeats == 1
}

test "a missed page doesn't hide a repeat by making days look as if they came first" {
  known = thread_after(["#2 12/1/2026; #3 Dec 8, 2026"])
  paste = read_paste(page("#1 11/5/2026; #2 12/1/2026; #3 12/8/2026"), saturday(), known: known)
  expect paste.repeats == 2 and marks(paste.merged().posts) == "1 2 3"
}

test "a time that was left open isn't taken to show that the forum has renumbered" {
  (before, after) = each(
    ("Mon 9:00", "Dec 28, 2026"),
    ("9:00", "Dec 28, 2026 9:00"),
    ("Dec 28", "Dec 28, 2025"),
    ("Dec 28, 2026", "Mon 9:00"),
  )
  expect words_after(["#2 {before}", "#1 {after}; #2 {after}"]) == "#1 #2"
}

test "a time that can't be the same shows that the forum has renumbered" {
  (before, after) = each(("Tue 9:00", "Dec 28, 2026"), ("9:10", "Dec 28, 2026 9:00"))
  expect words_after(["#2 {before}", "#1 {after}; #2 {after}"]) == "#1 #2 #2"
}

test "a time is read on from the repeat before it, or else back from the one after it" {
  thread = "a Jan 4, 2027 9:00; c Jan 5, 2027 9:00; e Jan 6, 2027 9:00"
  (paste, words) = each(
    ("a Jan 4, 2027 9:00; x 8:00; y 10:00", "a x c y e"),
    ("x 10:00; y 8:00; e Jan 6, 2027 9:00", "a c x y e"),
    ("x Mon 10:00; e Jan 6, 2027 9:00", "a x c e"),
    ("x Jan 5, 2027; e Jan 6, 2027 9:00", "a c x e"),
  )
  expect words_after([thread, paste]) == words
}

test "a time that can't be read to fit among the repeats still decides" {
  (a, c) = ("a Jan 6, 2027 9:00", "c Jan 6, 2027 9:20")
  (when, words) = each(("9:30", "a c x"), ("Jan 7, 2027", "a c x"), ("Jan 5, 2027", "x a c"))
  expect words_after(["{a}; {c}", "{a}; x {when}; {c}"]) == words
}

test "repeats show that a short page is newest first" {
  expect words_after(["a 9:00; b 9:10", "c 9:20; b 9:10; a 9:00"]) == "a b c"
  expect words_after(["a 9:00; c 9:20", "c 9:20; b 9:10; a 9:00"]) == "a b c"
}

test "repeats place a post when the forum has renumbered, and numbers outrank them otherwise" {
  when = each("9:00", "Jan 6, 2027")
  thread = "#1 A - {when}\na\n#2 B - {when}\nb\n#3 C - {when}\nc\n#4 D - {when}\nd"
  expect words_after([thread, "#1 D - {when}\nd\n#2 E - {when}\ne"]) == "a b c d e"
  expect words_after(["#1 9:00; #2 9:10", "#3 9:20; #1 9:00"]) == "#1 #2 #3"
}

test "words before the first heading are a repeat to go by, but have no time of their own" {
  (first, second, words) = each(
    (page("a 9:00; c 9:20"), "Title\na\n{page("b 9:10")}", "a b c"),
    ("Title\nx\n{page("b 9:10")}", "Title\nx\n{page("a 9:00; b 9:10")}", "x a b"),
    ("Title\nx\n{page("a 9:00; b 23:00")}", "Title\nx\n{page("c 10:00")}", "x a b c"),
  )
  expect words_after([first, second]) == words
}
