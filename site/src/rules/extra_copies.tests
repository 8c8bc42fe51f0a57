import ./helpers {
  Form, Gaps, RepeatedForm, after_adding, moments_before, page_1, page_2, pass_page, pass_times,
  saturday, words_after,
}
import ./paste { read_paste }

// A run of a thread's posts. One that waited in the dialog was copied some hours before the paste.
data Run { from: u8, size: u8, hours_waited: u8? }
type Runs = List<Run> where 1 <= it.size <= 3

test "however often a paste has a numbered post, it does what it would with each post once" (
  gaps: Gaps,
  runs: Runs,
  form: RepeatedForm,
  had: u8,
  is_newest_first: Bool,
) {
  set_time_limit(120s)
  moments = moments_before(saturday(), gaps)
  later = saturday() + 256h
  whole = numbered_posts(form, moments, later)
  known = read_paste(
    numbered_posts(form, moments, saturday()).first_items(had % 8).join("\n\n"),
    saturday(),
  ).posts
  var waiting = List<Text>(), copies = List<Text>()
  for run in runs {
    from = Int(run.from) % gaps.size
    to = min(from + 1 + run.size % 4, gaps.size)
    if run.hours_waited is some(hours) {
      waiting.extend(numbered_posts(form, moments, later - 1h * Int(hours))[from..to])
    } else {
      copies.extend(whole[from..to])
    }
  }

  fresh = whole + copies
  text = (waiting + if is_newest_first { fresh.reversed() } else { fresh }).join("\n\n")
  (paste, once) =
    (read_paste(text, later, known: known), read_paste(whole.join("\n\n"), later, known: known))
  expect paste.merged().posts.map(it => it.number).sorted()
    == List.filled_by(gaps.size, at => at + 1)
  expect paste.merged() == once.merged()
    and paste.repeats == once.repeats + waiting.size + copies.size
  expect read_paste(text, later, known: known, are_all_new: true).posts.size
    == waiting.size + fresh.size
}

// They all have one author and the same words.
fn numbered_posts(form: Form, moments: [Moment], at_time: Moment) -> List<Text> {
  List.filled_by(moments.size, at => "#{at + 1} Al - {form.prints(moments[at], at_time)}\nYes.")
}

test "a numbered post is an extra copy only with the same author, time and words" {
  (second, count) = each(
    ("#2 B - 2027-01-06 09:10\nb", 1),
    ("#2 B - 6/1/2027 9:10\nb", 1),
    ("#2 B - 9:10\nb", 1),
    ("#3 B - Jan 6, 2027 9:10\nb", 2),
    ("B - Jan 6, 2027 9:10\nb", 2),
    ("#2 C - Jan 6, 2027 9:10\nb", 2),
    ("#2 B - Jan 6, 2027 9:11\nb", 2),
    ("#2 B - Today 9:10\nb", 2),
    ("#2 B - Jan 6, 2027 9:10\nb!", 2),
  )
  paste = read_paste("#2 B - Jan 6, 2027 9:10\nb\n\n{second}", saturday())
  expect paste.posts.size == count and paste.repeats == 2 - count
}

test "a time that waited in the dialog can only have got older" {
  (first, second, count) = each(
    ("Today 9:10", "Yesterday 9:10", 1),
    ("Today 9:10", "Today 9:05", 2),
    ("Yesterday 9:10", "Today 9:10", 2),
    ("5 minutes ago", "2 hours ago", 1),
    ("2 hours ago", "5 minutes ago", 2),
  )
  expect read_paste("#2 B - {first}\nb\n\n#2 B - {second}\nb", saturday()).posts.size == count
}

test "an edit that's in a paste twice is one edit" {
  expect words_after(["#1 A - Jan 6\na", "#1 A - Jan 6\nx\n\n#1 A - Jan 6\nx"]) == "x"
}

test "a post isn't doubled because the next page's title comes under one of its copies" {
  (first, second, count) = each(
    ("Kettle Pass\n{pass_page(times: pass_times[..2])}", "Kettle Pass\n{pass_page()}", 3),
    (Text(page_1), "{page_1}\n\n{page_2.cut_text("\n\n").1 else ""}", 5),
  )
  known: List<Post> = each([], read_paste(first, saturday()).posts)
  thread = after_adding(known, "{first}\n\n{second}", saturday())
  expect thread?.size == count and thread == read_paste(second, saturday()).posts
}

test "a copy with more of its author's words isn't left out" {
  more = each("Reply", "Also icy.\n\nTitle")
  expect read_paste("Title\n#2 B - 9:10\nb\n{more}\n#2 B - 9:10\nb", saturday()).posts.size == 2
}
