import ./helpers {
  Form, Forum, Gaps, RepeatedForm, labels_and_quotations, moments_before, next_friday, pass_page,
  pass_thread, saturday, words_after,
}
import ./paste { read_paste }
import ./stamp { read_stamp }
import ./timeline { is_newest_first }

test "a post isn't added again just because it's now marked as edited" {
  known = read_paste("A - 6:12 EDT\nThanks", next_friday()).posts
  expect known[0].stamp == "6:12 EDT"
  expect read_paste("A - 6:12 EDT (edited)\nThanks", next_friday(), known: known).repeats == 1
}

test "a post isn't added again just because the forum now prints its time differently" {
  (before, after, later) = each(
    ("2 hours ago", "3 hours ago", 90m),
    ("Today at 6:12", "Yesterday at 6:12", 24h),
    ("Yesterday at 6:12", "Jan 14, 2027", 720h),
  )
  known = read_paste("Rita\n{before}\nOpen?", next_friday()).posts
  more =
    read_paste("Rita\n{after}\nOpen?\n\nHank\njust now\nYes.", next_friday() + later, known: known)
  expect more.posts.map(post => post.body) == ["Yes."] and more.repeats == 1
}

test "the same words at another time are a new post" {
  (before, after) = each(
    ("2 hours ago", "5 minutes ago"),
    ("Today at 6:12", "Today at 6:13"),
    ("Jan 13, 2027", "Yesterday at 6:12"),
  )
  known = read_paste("Rita\n{before}\nThanks", next_friday()).posts
  expect read_paste("Rita\n{after}\nThanks", next_friday(), known: known).posts.size == 1
}

fn printed(forum: Forum, moments: [Moment], words: [Text], at_time: Moment) -> Text {
  List
    .filled_by(moments.size, at => "Al\n{forum.prints(moments[at], at_time)}\n{words[at]}")
    .join("\n\n")
}

test "each post is in the thread once, however much later it's pasted again" (
  gaps: Gaps,
  cut: u8,
  overlap: u8,
) {
  set_time_limit(120s)
  (forum, are_alike) = (each(Forum.all), each(false, true))
  moments = moments_before(next_friday(), gaps)
  words = List.filled_by(gaps.size, at => if are_alike { Text("Yes.") } else { "Post {at}." })

  // The first paste is made just before the next post is written.
  end = 1 + Int(cut) % (gaps.size - 1)
  known = read_paste(printed(forum, moments[..end], words, moments[end]), moments[end]).posts
  start = if are_alike { 0 } else { Int(overlap) % (end + 1) }
  more = read_paste(
    printed(forum, moments[start..], words[start..], next_friday()),
    next_friday(),
    known: known,
  )
  expect more.problem() is none and (known + more.posts).map(post => post.body) == words
}

test "posts that had only a time of day are repeats once the forum gives their day" {
  (later, times): (Duration, List<Str>) = each(
    (24h, ["Yesterday at 9:00 AM", "Yesterday at 9:10 AM", "8:00 AM"]),
    (72h, ["Jan 9, 2027 9:00 AM", "Jan 9, 2027 9:10 AM", "Jan 10, 2027 8:00 AM"]),
  )
  is_numbered = each(false, true)
  first = pass_page(times: ["9:00 AM", "9:10 AM"], is_numbered: is_numbered)
  text = pass_page(times: times, is_numbered: is_numbered)
  paste = read_paste(text, saturday() + later, known: read_paste(first, saturday()).posts)
  expect paste.repeats == 2 and labels_and_quotations(paste.merged().posts) == pass_thread
}

test "a post with another time of day isn't a repeat of one that had no date" {
  (before, after) = each(("9:00", "Jan 6 9:01"), ("Jan 6 9:00", "21:00"), ("9:00", "9:00 PM"))
  expect words_after(["A - {before}\na", "A - {after}\na"]) == "a a"
}

test "a post is in the thread once, whichever of its pastes has only its time of day" (
  gaps: Gaps,
  other: RepeatedForm,
  hours_later: u8,
) {
  set_time_limit(120s)
  (first, second) = each((Form.time_of_day, other), (other, Form.time_of_day))
  (is_numbered, later) = (each(false, true), saturday() + 1h * Int(hours_later))
  moments = moments_before(saturday(), gaps)
  names = List.filled_by(gaps.size, at => "{if is_numbered { "#{at + 1} " } else { "" }}Al{at}")
  [before, after] = [(first, saturday()), (second, later)].map(((form, when)) => {
    List
      .filled_by(gaps.size, at => "{names[at]} - {form.prints(moments[at], when)}\nYes.")
      .join("\n\n")
  }) else panic("there are two")

  known = read_paste(before, saturday()).posts
  paste = read_paste(after, later, known: known)
  expect paste.repeats == gaps.size and paste.merged().posts == known

  // An edit is only known beside a repeat, so both pastes have to be read in the order written.
  if known.map(it => it.author) != List.filled_by(gaps.size, at => Text("Al{at}")) { return }
  if is_newest_first(moments.filter_map(it => read_stamp(second.prints(it, later))), later) {
    return
  }

  edited = read_paste("{after} No.", later, known: known)
  expect edited.posts.is_empty() and edited.edits.map(it => it.at) == [gaps.size - 1]
}
