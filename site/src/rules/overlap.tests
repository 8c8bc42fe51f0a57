import time
import ./helpers {
  Form, Gaps, after_adding, labels_and_quotations, moments_before, next_friday, page, page_1,
  page_2, pass_page, pass_thread, pass_times, saturday, words_after,
}
import ./paste { read_paste }
import ./stamp { read_stamp }
import ./timeline { is_newest_first }

test "an edit has the author, the time and the place of a post that the paste doesn't repeat" {
  (second, words) = each(
    ("A - 9:00\na\nB - 9:10\nx\nC - 9:20\ny", "a x y"),
    ("A - 9:00\nx\nB - 9:10\ny\nC - 9:20\nc", "x y c"),
    ("A - 9:00\nx\nB - 9:10\nb\nC - 9:20\ny", "x b y"),
    ("B - 9:10\nb\nD - 9:20\nx", "a b c x"),
    ("B - 9:10\nb\nC - 9:21\nx", "a b c x"),
    ("A - 9:00\na\nC - 9:20\nx", "a b c x"),
    ("A - 9:00\na\nB - 9:10\nb\nC - 9:20\nx\nC - 9:20\nc", "a b x c"),
  )
  expect words_after(["A - 9:00\na\nB - 9:10\nb\nC - 9:20\nc", second]) == words
}

test "a paste with no repeats has no edits" {
  first = "A - Jan 6 9:00\na\nB - Jan 6 9:10\nb"
  expect words_after([first, "A - Jan 6 9:00\nx\nB - Jan 6 9:10\ny"]) == "a x b y"
  expect words_after([first, "B - Jan 6 9:10\ny"]) == "a b y"
}

test "of posts that are alike, a repeat is of the one that lines up, or else of the latest" {
  (first, second, words) = each(
    ("B: Yes\nA: a\nB: Yes", "B: No\nA: a\nB: Yes", "No a Yes"),
    ("B: No\nA: a\nB: Yes", "B: Yes\nA: a\nB: Yes", "Yes a Yes"),
    ("B: Yes\nA: a\nB: Yes", "B: Yes\nA: x", "Yes a Yes x"),
    ("B: Yes\nA: a\nB: Yes\nC: c", "B: Yes\nA: x", "Yes x Yes c"),
  )
  expect words_after([first, second]) == words
}

test "a post's place is in the order of time, however the paste has its pages" {
  first = "C - Jan 9 7:00\nc\nA - Jan 8 7:00\na\nB - Jan 8 8:00\nb"
  expect words_after([first, first.replace("\nc", "\nx")]) == "a b x"
}

test "words before the first heading can be edited, and can be the repeat that an edit follows" {
  first = "Title\nPart1/1\nA - 9:00\na"
  expect words_after([first, "Title\nPart1/2\nA - 9:00\na"]) == "Part1/2 a"
  expect words_after([first, "Title\nPart1/1\nA - 9:00\nx"]) == "Part1/1 x"
  expect words_after([first, "Title\nPart2/2\nB - 9:10\nb"]) == "Part1/1 a Part2/2 b"
}

test "of posts that are alike and could be of one time, a repeat is of the closest" {
  first = "B - 24 days ago\nYes\nB - 21 days ago\nYes"
  expect words_after([first, "B - 24 days ago\nYes\nB - 21 days ago\nNo"]) == "Yes No"
}

test "but not if that leaves a post before the thread's first" {
  expect words_after(
    ["B - 32 hours ago\nYes", "B - Jan 13\nYes\nB - Jan 14\nYes"],
    now: next_friday(),
  ) == "Yes Yes"
}

test "repeats are found wherever the paste overlaps the thread" {
  time = each("Jan _, 2027", "Jan _, 2027 9:00")
  (first, second, words) = each(
    ("a 1; c 3; e 5", "b 2; c 3; d 4", "a b c d e"),
    ("b 6; c 6; d 6", "a 6; b 6", "a b c d"),
    ("b 6; d 6", "a 6; b 6; c 6", "a b d c"),
    ("a 6; c 6; d 6", "b 6; c 6", "a b c d"),
    ("a 4; c 6; e 6", "b 5; c 6; d 6", "a b c e d"),
  )
  expect words_after([page(first, when: time), page(second, when: time)]) == words
}

test "a paste with no dates overlaps if it runs into the thread's start, or has an older post" {
  expect words_after(["B: b\nC: c\nD: d", "A: a\nB: b\nC: c"]) == "a b c d"
  expect words_after([page("a 1; c 3; e 5", when: "_:00"), page("x 2; c 3; y 4", when: "_:00")])
    == "a x c y e"
}

test "the next page of a day may say something again, unless its time of day is the same too" {
  (time, words) = each(("Jan _, 2027", "a b c x b y"), ("Jan _, 2027 9:00", "a x b c y"))
  expect words_after([page("a 6; b 6; c 6", when: time), page("x 6; b 6; y 6", when: time)])
    == words
}

test "an edit is found in the middle of a paste that begins with a missed post" {
  first = "B - Jan 6 9:10\nb\nC - Jan 6 9:20\nc\nD - Jan 6 9:30\nd"
  expect words_after([first, "A - Jan 6 9:00\na\nB - Jan 6 9:10\nx\nC - Jan 6 9:20\nc"])
    == "a x c d"
}

test "a post with the number, author and time of one in the thread is that post, even alone" {
  first = "#1 A - Jan 6\na\n#2 B - Jan 6\nb\n#3 B - Jan 6\nc"
  (second, words) = each(
    ("#2 B - Jan 6\nx", "a x c"),
    ("#2 B - Jan 6 9:00\nc", "a c c"),
    ("#2 B - Jan 6\nb", "refused"),
    ("#1 A - Jan 6\nx\n#3 B - Jan 6\ny", "x b y"),
    ("#2 B - Jan 6\nx\n#2 B - Jan 6\nb", "a x b c"),
    ("#2 C - Jan 6\nx", "a b c x"),
    ("#2 B - Jan 7\nx", "a b c x"),
  )
  expect words_after([first, second]) == words
}

test "a number that the page counted isn't the forum's, but one in an older save may be" {
  (number, words) = each((1, "a x"), (41, "x"))
  saved = [Post { ..read_paste("A - Jan 6\na", next_friday()).posts[0], number }]
  posts = after_adding(saved, "#{number} A - Jan 6\nx", next_friday()) else panic("it's refused")
  expect posts.map(post => post.body).join(" ") == words
}

test "posts with different numbers are neither repeats nor edits of each other" {
  first = "#1 A - Jan 6\nYes\n#3 A - Jan 6\nNo"
  expect words_after([first, "#4 A - Jan 6\nNo"]) == "Yes No No"
  expect words_after([first, "#1 A - Jan 6\nYes\n#2 A - Jan 6\nx"]) == "Yes x No"
}

test "unless the forum has renumbered them" {
  first = "#1 A - Jan 6\na\n#2 B - Jan 6\nb\n#3 C - Jan 6\nc"
  expect words_after([first, "#1 A - Jan 6\na\n#2 C - Jan 6\nc\n#3 D - Jan 7\nd"]) == "a b c d"
}

test "a copy with no number is a repeat, even if other posts in its paste have numbers" {
  first = "#1 A - Jan 6\na\n#2 B - Jan 6\nb\n#3 B - Jan 6\nc"
  (second, words) = each(
    ("B - Jan 6\nb\n#4 D - Jan 7\nd", "a b c d"),
    ("#2 B - Jan 6\nx\nB - Jan 6\nc", "a x c"),
    ("#2 B - Jan 6\nx\nB - Jan 6\nb", "a x b c"),
    ("#2 B - Jan 6\nx\nB - Jan 6\nb\nD - Jan 6\nd", "a x b c d"),
  )
  posts = after_adding(read_paste(first, next_friday()).posts, second, next_friday())
    else panic("it's refused")
  expect posts.map(post => post.body).join(" ") == words
  expect posts.all(post => post.body != "b" or post.mark() == "2")
}

test "posts that had only a time of day are repeats once the forum gives their day" {
  (later, times): (Duration, List<Str>) = each(
    (24h, ["Yesterday at 9:00 AM", "Yesterday at 9:10 AM", "8:00 AM"]),
    (72h, ["Jan 9, 2027 9:00 AM", "Jan 9, 2027 9:10 AM", "Jan 10, 2027 8:00 AM"]),
  )
  is_numbered = each(false, true)
  first = pass_page(times: ["9:00 AM", "9:10 AM"], is_numbered: is_numbered)
  text = pass_page(times: times, is_numbered: is_numbered)
  paste = read_paste(text, saturday() + later, known: read_paste(first, saturday()).posts)
  expect paste.repeats == 2 and labels_and_quotations(paste.merged().posts) == pass_thread
}

test "but not if it gives another time of day" {
  (before, after) = each(("9:00", "Jan 6 9:01"), ("Jan 6 9:00", "21:00"), ("9:00", "9:00 PM"))
  expect words_after(["A - {before}\na", "A - {after}\na"]) == "a a"
}

type DrawnForm = Form where it is :forum(_) | :time_of_day | :with_seconds

test "a post is in the thread once, whichever of its pastes has only its time of day" (
  gaps: Gaps,
  other: DrawnForm,
  hours_later: u8,
) {
  set_time_limit(120s)
  (first, second) = each((Form.time_of_day, other), (other, Form.time_of_day))
  (is_numbered, later) = (each(false, true), saturday() + 1h * Int(hours_later))
  moments = moments_before(saturday(), gaps)
  names = List.filled_by(gaps.size, at => "{if is_numbered { "#{at + 1} " } else { "" }}Al{at}")
  [before, after] = [(first, saturday()), (second, later)].map(((form, when)) => {
    List
      .filled_by(gaps.size, at => "{names[at]} - {form.prints(moments[at], when)}\nYes.")
      .join("\n\n")
  }) else panic("there are two")

  known = read_paste(before, saturday()).posts
  paste = read_paste(after, later, known: known)
  expect paste.repeats == gaps.size and paste.merged().posts == known

  // An edit is only known beside a repeat, so both pastes have to be read in the order written.
  if known.map(it => it.author) != List.filled_by(gaps.size, at => Text("Al{at}")) { return }
  if is_newest_first(moments.filter_map(it => read_stamp(second.prints(it, later))), later) {
    return
  }

  edited = read_paste("{after} No.", later, known: known)
  expect edited.posts.is_empty() and edited.edits.map(it => it.at) == [gaps.size - 1]
}

// A run of a thread's posts. One that waited in the dialog was copied some hours before the paste.
data Run { from: u8, size: u8, hours_waited: u8? }
type Runs = List<Run> where 1 <= it.size <= 3

test "however often a paste has a numbered post, it does what it would with each post once" (
  gaps: Gaps,
  runs: Runs,
  form: DrawnForm,
  had: u8,
  is_newest_first: Bool,
) {
  set_time_limit(120s)
  moments = moments_before(saturday(), gaps)
  later = saturday() + 256h
  whole = numbered_posts(form, moments, later)
  known = read_paste(
    numbered_posts(form, moments, saturday()).first_items(had % 8).join("\n\n"),
    saturday(),
  ).posts
  var waiting = List<Text>(), copies = List<Text>()
  for run in runs {
    from = Int(run.from) % gaps.size
    to = min(from + 1 + run.size % 4, gaps.size)
    if run.hours_waited is some(hours) {
      waiting.extend(numbered_posts(form, moments, later - 1h * Int(hours))[from..to])
    } else {
      copies.extend(whole[from..to])
    }
  }

  fresh = whole + copies
  text = (waiting + if is_newest_first { fresh.reversed() } else { fresh }).join("\n\n")
  (paste, once) =
    (read_paste(text, later, known: known), read_paste(whole.join("\n\n"), later, known: known))
  expect paste.merged().posts.map(it => it.number).sorted()
    == List.filled_by(gaps.size, at => at + 1)
  expect paste.merged() == once.merged()
    and paste.repeats == once.repeats + waiting.size + copies.size
  expect read_paste(text, later, known: known, are_all_new: true).posts.size
    == waiting.size + fresh.size
}

// They all have one author and the same words.
fn numbered_posts(form: Form, moments: [Moment], at_time: Moment) -> List<Text> {
  List.filled_by(moments.size, at => "#{at + 1} Al - {form.prints(moments[at], at_time)}\nYes.")
}

test "a numbered post is an extra copy only with the same author, time and words" {
  (second, count) = each(
    ("#2 B - 2027-01-06 09:10\nb", 1),
    ("#2 B - 6/1/2027 9:10\nb", 1),
    ("#2 B - 9:10\nb", 1),
    ("#3 B - Jan 6, 2027 9:10\nb", 2),
    ("B - Jan 6, 2027 9:10\nb", 2),
    ("#2 C - Jan 6, 2027 9:10\nb", 2),
    ("#2 B - Jan 6, 2027 9:11\nb", 2),
    ("#2 B - Today 9:10\nb", 2),
    ("#2 B - Jan 6, 2027 9:10\nb!", 2),
  )
  paste = read_paste("#2 B - Jan 6, 2027 9:10\nb\n\n{second}", saturday())
  expect paste.posts.size == count and paste.repeats == 2 - count
}

test "a time that waited in the dialog can only have got older" {
  (first, second, count) = each(
    ("Today 9:10", "Yesterday 9:10", 1),
    ("Today 9:10", "Today 9:05", 2),
    ("Yesterday 9:10", "Today 9:10", 2),
    ("5 minutes ago", "2 hours ago", 1),
    ("2 hours ago", "5 minutes ago", 2),
  )
  expect read_paste("#2 B - {first}\nb\n\n#2 B - {second}\nb", saturday()).posts.size == count
}

test "an edit that's in a paste twice is one edit" {
  expect words_after(["#1 A - Jan 6\na", "#1 A - Jan 6\nx\n\n#1 A - Jan 6\nx"]) == "x"
}

test "a post isn't doubled because the next page's title comes under one of its copies" {
  (first, second, count) = each(
    ("Kettle Pass\n{pass_page(times: pass_times[..2])}", "Kettle Pass\n{pass_page()}", 3),
    (Text(page_1), "{page_1}\n\n{page_2.cut_text("\n\n").1 else ""}", 5),
  )
  known: List<Post> = each([], read_paste(first, saturday()).posts)
  thread = after_adding(known, "{first}\n\n{second}", saturday())
  expect thread?.size == count and thread == read_paste(second, saturday()).posts
}

test "but a copy with more of its author's words isn't left out" {
  more = each("Reply", "Also icy.\n\nTitle")
  expect read_paste("Title\n#2 B - 9:10\nb\n{more}\n#2 B - 9:10\nb", saturday()).posts.size == 2
}

test "a post that was given a letter doesn't take the place of the one that has its number" {
  expect words_after(["#2 B - Jan 6\nb\n\n#2 B - Jan 6\nx", "#2 B - Jan 6\nx"]) == "refused"
}

// With so few numbers, many are given to several posts. All but one of those get a letter.
data Clashing { number: u8, is_by_ann: Bool, day: u8, says_yes: Bool }
type Sheet = List<Clashing> where 1 <= it.size <= 8

test "no run of a numbered paste goes in again, even if its numbers clash" (
  sheet: Sheet,
  from: u8,
  size: u8,
  form: DrawnForm,
) {
  posts = sheet.map(it => {
    number = 1 + Int(it.number % 4)
    time = form.prints(saturday() - 24h * Int(it.day % 2), saturday())
    "#{number} {if it.is_by_ann { "Ann" } else { "Bob" }} - {time}\nI'm #{number} of day {it.day % 2}: {it.says_yes}"
  })

  known = read_paste(posts.join("\n\n"), saturday()).posts
  again = posts[Int(from) % posts.size..].first_items(1 + size % 8)
  expect read_paste(again.join("\n\n"), saturday(), known: known).problem() == :nothing_new
}
