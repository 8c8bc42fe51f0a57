import ./helpers { Forum, Gaps, after_adding, moments_before, next_friday }
import ./words { words_of }

fn summary(text: Str) -> List<Text> {
  read_paste(text, next_friday()).posts.map(post => "{post.label()}: {post.body}")
}

test "each layout of heading is read" {
  text = each(
    "Rita — Jan 8, 2027 6:12 am\nOpen?\n\nOld Hank — Jan 8, 2027 6:20 am\nYes.",
    "Post by Rita » Fri Jan 08, 2027 6:12 am\r\nOpen?\r\nPost by Old Hank » 6:20 am\r\nYes.\r\n",
    "Rita\nYesterday at 6:12 PM\n\nOpen?\n\nOld Hank\n2 hours ago\nYes.",
    "[06:12] Rita: Open?\n[06:20] <Old Hank> Yes.",
    "Rita, Jan 8, 6:12\nOpen?\nOld Hank (6:20):\nYes.",
    "Rita  6:12 AM\nOpen?\nOld Hank 6:20 AM\nYes.",
    "Rita: Open?\nOld Hank:\nYes.",
  )
  expect summary(text) == ["#1 Rita: Open?", "#2 Old Hank: Yes."]
}

test "a line in a post isn't a heading just because it has a time" {
  line = each(
    "Closed - 6:15",
    "Closed - 6:15 MDT",
    "Sorry, yesterday",
    "[06:15] Radio: closed",
    "> Rita - Jan 8 6:12",
    "Well, I came over on Jan 8 at 6:12",
  )
  text = "Rita - 6:12\nOpen?\n\nHank - 6:20\nNews:\n{line}\n\nDan - 6:30\nThanks."
  expect summary(text) == ["#1 Rita: Open?", "#2 Hank: News:\n{line}", "#3 Dan: Thanks."]
}

test "a zone's name or “(edited)” after a time doesn't hide a post" {
  (usual, last) = each(
    ("MST", "MDT"),
    ("MST", "EDT"),
    ("MST", "ET"),
    ("MST", "CET"),
    ("MST", "AEST"),
    ("MST", "UTC+1"),
    ("MST", "(edited)"),
    ("EDT", "EDT"),
  )
  text = """
    Rita — Mar 7, 2026 9:42 pm {usual}
    Is the pass open?

    Hank — Mar 7, 2026 9:51 pm {usual}
    Yes.

    Tuck — Mar 8, 2026 7:05 am {last}
    Closed now.
    """
  expect summary(text) == ["#1 Rita: Is the pass open?", "#2 Hank: Yes.", "#3 Tuck: Closed now."]
}

test "nor does a vague or shortened age, or a no-break space" {
  heading = each(
    "Hank — A moment ago",
    "Hank — about 1 hour ago",
    "Hank — 5m ago",
    "Hank\u{a0}—\u{a0}Today",
  )
  expect summary("Rita — Yesterday\nOpen?\n\n{heading}\nYes.")
    == ["#1 Rita: Open?", "#2 Hank: Yes."]
}

test "a long name, or one with punctuation, doesn't hide a post" {
  names = ["Rita", "Haulin' Oats!", "Got Chains?", "Smith, J.", "Big Dan from the Dalles", "Al"]
  posts = List.filled_by(6, at => "{names[at]} — Jan 6, 2027 1:{10 + 5 * at} pm\nHello.")
  expect summary(posts.join("\n\n")) == List.filled_by(6, at => "#{at + 1} {names[at]}: Hello.")
}

test "a zone's name and “(edited)” are ignored in each layout" {
  heading = each(
    "Rita · 6:12 am EDT · (edited) · #4\n",
    "Rita\nJan 8, 2027 6:12 am EDT (edited)\n",
    "Rita\n2 hours ago (edited)\n",
    "[06:12 EDT (edited)] Rita: ",
    "Rita (6:12 EDT) (edited)\n",
    "Rita 6:12 AM(edited)\n",
    "Rita — 2027-01-08T06:12:00Z (edited)\n",
  )
  [post] = read_paste("{heading}Open? (edited)", next_friday()).posts else panic("not one post")
  expect post.author == "Rita" and post.body == "Open? (edited)"
}

test "a post isn't added again just because it's now marked as edited" {
  known = read_paste("A - 6:12 EDT\nThanks", next_friday()).posts
  expect known[0].stamp == "6:12 EDT"
  expect read_paste("A - 6:12 EDT (edited)\nThanks", next_friday(), known: known).repeats == 1
}

test "there's room for a long name with a long time" {
  name = "Christopher Montgomery-Smythe, Interstate Refrigerated Transport Association"
  text = "{name} — Wednesday, September 16, 2026 at 10:12:30 pm UTC+05:30 (edited)\nHello."
  expect summary(text) == ["#1 {name}: Hello."]
  expect summary("#12 Posted by {name} Sep 16, 2026 10:12\nHello.") == ["#12 {name}: Hello."]
}

test "a longer or punctuated name needs a date and a time of day on its own line" {
  line = each(
    "Closed again, sorry! - 6:15",
    "Shut at the north end - Jan 6",
    "One two three four five six seven - Jan 6, 2027 6:15",
    "Note: shut - Jan 6, 2027 6:15",
    "> Got Chains? - Jan 6, 2027 6:15",
  )
  expect summary("Rita - Jan 6, 2027 6:12\nNews.\n\n{line}") == ["#1 Rita: News.\n\n{line}"]
}

test "the last words of a post aren't a name just because a time comes next" {
  body = "When did it shut?\nJan 6, 2027 6:15"
  expect summary("Rita\nJan 6, 2027 6:20\n{body}") == ["#1 Rita: {body}"]
}

test "a thread with no times keeps its order, even if a post mentions one" {
  expect summary("Rita: Open?\nHank: Yes.\nLeft Boise at 6:15\n[MOD] Dan: Hank said:\nYes.")
    == ["#1 Rita: Open?", "#2 Hank: Yes.\nLeft Boise at 6:15", "#3 [MOD] Dan: Hank said:\nYes."]
}

test "colons in a post don't make it several, when the thread has times" {
  body = "Roads: icy\nWind: strong\nChains: on"
  expect summary("[MOD] Rita - 6:12\n{body}") == ["#1 [MOD] Rita: {body}"]
}

test "the first line is the title, and other words before the first heading are a post" {
  text = "\nKettle Pass\nIs it open?\n\nHank - 6:20\nYes."
  expect read_paste(text, next_friday()).title == "Kettle Pass"
  expect summary(text) == ["#1 Unknown: Is it open?", "#2 Hank: Yes."]
}

test "posts are put in order of time, and ties keep their order" {
  expect summary("C - Jan 9 7:00\nc\nA - Jan 8 7:00\na\nB - Jan 8 7:00\nb")
    == ["#1 A: a", "#2 B: b", "#3 C: c"]
  expect summary("[9:04] E: e\n[9:03] D: d\n[9:03] C: c\n[9:02] B: b\n[9:01] A: a")
    == ["#1 A: a", "#2 B: b", "#3 C: c", "#4 D: d", "#5 E: e"]
}

test "the forum's numbers are kept unless they clash" {
  expect summary("#41 A · 7:00\na\nB · 7:05 · #43\nb") == ["#41 A: a", "#43 B: b"]
  expect summary("#41 A · 7:00\na\n#41 B · 7:05\nb") == ["#41 A: a", "#A B: b"]
  expect summary("#43 A · 7:00\na\n#41 B · 7:05\nb") == ["#43 A: a", "#41 B: b"]
}

test "a later paste leaves out the posts that the thread has, and carries on its clock" {
  known = read_paste("A - 23:50\nThanks", next_friday()).posts
  more = read_paste("A - 23:50\nThanks\nA - 0:10\nThanks", next_friday(), known: known)
  expect more.repeats == 1 and more.posts.map(post => post.number) == [2]
  expect more.posts[0].moment - known[0].moment == 20m
}

test "a new post isn't left out because its author has said the same thing before" {
  (before, again) = each(
    ("Rita: Yes.\nHank: Sure?", "Rita: Yes."),
    ("Rita - 6:12\nYes.\nHank - 6:12\nSure?", "Rita - 6:12\nYes."),
  )
  more =
    read_paste("{before}\n{again}", next_friday(), known: read_paste(before, next_friday()).posts)
  expect more.posts.map(post => "{post.label()}: {post.body}") == ["#3 Rita: Yes."]
  expect more.repeats == 2
}

test "posts that are added from a newest-first page are put in order, however few are new" {
  before = "[9:04] D: d\n[9:03] C: c\n[9:02] B: b\n[9:01] A: a"
  known = read_paste(before, next_friday()).posts
  more = read_paste("[9:06] F: f\n[9:05] E: e\n{before}", next_friday(), known: known)
  expect more.posts.map(post => (post.body, post.moment - known[0].moment))
    == [("e", 4m), ("f", 5m)]
}

test "words before the first heading are counted if they're left out as a repeat" {
  known = read_paste("Rita - 6:10\nOpen?", next_friday()).posts
  more = read_paste("Kettle Pass\nOpen?\nHank - 6:20\nYes.", next_friday(), known: known)
  expect more.posts.map(post => post.body) == ["Yes."] and more.repeats == 1
}

test "text with no headings has no posts" {
  expect read_paste(each("", "Just a sentence.\nAnd another."), next_friday()).posts.is_empty()
}

test "whatever a post says comes through unchanged" (middles: List<Text>) {
  // The ">" keeps a generated line from being a heading, which would rightly start a new post.
  bodies = middles.map(text => "  >{text.replace("\r", "").replace("\n", "\n\n> ")}| ")
  text = bodies.map(body => "Rita — Jan 8, 2027 6:12\n{body}\n").join("\n")
  expect read_paste(text, next_friday()).posts.map(post => post.body) == bodies
}

test "no text makes the reader panic" (text: Text) {
  _ = read_paste("{text}\nA - 7:00\n{text}", next_friday())
}

type Speaker = rita | hank
type Remark = yes | no

test "pasting a thread again as it grows gives the posts that one paste would" (
  remarks: List<(Speaker, Remark)>,
  cut: u8,
) {
  // With so few words and one time, many of the posts are alike.
  posts = remarks.map(((speaker, remark)) => "{speaker.name} - 6:12\n{remark.name}")
  known = read_paste(posts[..cut % (posts.size + 1)].join("\n"), next_friday()).posts
  more = read_paste(posts.join("\n"), next_friday(), known: known)
  expect known + more.posts == read_paste(posts.join("\n"), next_friday()).posts
  expect more.repeats == known.size
}

// Each layout of heading may turn up in any paste, so many of these lines only look like headings.
type Drawn = ruled | stacked | chat | loose | bare | undated | words | quoted | blank | spaces

// Every word that ends in "x" is used just once.
fn Drawn.written(self, at: Int) -> Text {
  match self {
    :ruled => "Al{at}x — Jan 8, 2027 6:12"
    :stacked => "Al{at}x\n6:12"
    :chat => "[6:12] Al{at}x: one{at}x: > two{at}x"
    :loose => "Al{at}x (6:12):"
    :bare => "Al{at}x 6:12"
    :undated => "Al{at}x: one{at}x: two{at}x"
    :words => "  one{at}x, two{at}x."
    :quoted => "> one{at}x"
    :blank => ""
    :spaces => " \u{a0}\t"
  }
}

fn marked_words(text: Str) -> List<Text> {
  words_of(text).map(word => word.key).filter(word => word.ends_with("x"))
}

test "wherever a paste is cut, each of its words is in the title, a name or a post, once" (
  lines: List<Drawn>,
  is_from_windows: Bool,
) {
  text = List.filled_by(lines.size, at => lines[at].written(at)).join("\n")
  paste = read_paste(if is_from_windows { text.replace("\n", "\r\n") } else { text }, next_friday())
  if paste.posts.is_empty() {
    expect not lines.any(line => line is :ruled | :chat) and paste.problem() == :no_posts
    return
  }

  // The times are all the same, so the order is too.
  kept = [paste.title] + paste.posts.map(post => "{post.author} {post.body}")
  expect marked_words(kept.join(" ")) == marked_words(text)
  expect paste.posts.all(post => text.contains(post.body))
}

test "a post isn't added again just because the forum now prints its time differently" {
  (before, after, later) = each(
    ("2 hours ago", "3 hours ago", 90m),
    ("Today at 6:12", "Yesterday at 6:12", 24h),
    ("Yesterday at 6:12", "Jan 14, 2027", 720h),
  )
  known = read_paste("Rita\n{before}\nOpen?", next_friday()).posts
  more =
    read_paste("Rita\n{after}\nOpen?\n\nHank\njust now\nYes.", next_friday() + later, known: known)
  expect more.posts.map(post => post.body) == ["Yes."] and more.repeats == 1
}

test "the same words at another time are a new post" {
  (before, after) = each(
    ("2 hours ago", "5 minutes ago"),
    ("Today at 6:12", "Today at 6:13"),
    ("Jan 13, 2027", "Yesterday at 6:12"),
  )
  known = read_paste("Rita\n{before}\nThanks", next_friday()).posts
  expect read_paste("Rita\n{after}\nThanks", next_friday(), known: known).posts.size == 1
}

test "a paste of only new posts keeps one that's the same as an old post" {
  known = read_paste("Rita: Open?\nHank: Yes.\nDan: Icy.", next_friday()).posts
  more = read_paste("Rita: Chains?\nHank: Yes.", next_friday(), known: known)
  expect more.posts.map(post => post.body) == ["Chains?", "Yes."] and more.repeats == 0
}

test "the rest are still repeats if the thread's first or last post has been edited" {
  known = read_paste("Rita: Open?\nHank: Yes.\nDan: Icy.", next_friday()).posts
  text = each("Rita: Open now?\nHank: Yes.\nDan: Icy.", "Rita: Open?\nHank: Yes.\nDan: Very icy.")
  expect read_paste(text, next_friday(), known: known).repeats == 2
}

fn printed(forum: Forum, moments: [Moment], words: [Text], at_time: Moment) -> Text {
  List
    .filled_by(moments.size, at => "Al\n{forum.prints(moments[at], at_time)}\n{words[at]}")
    .join("\n\n")
}

test "each post is in the thread once, however much later it's pasted again" (
  gaps: Gaps,
  cut: u8,
  overlap: u8,
) {
  set_time_limit(120s)
  (forum, are_alike) = (each(Forum.all), each(false, true))
  moments = moments_before(next_friday(), gaps)
  words = List.filled_by(gaps.size, at => if are_alike { Text("Yes.") } else { "Post {at}." })

  // The first paste is made just before the next post is written.
  end = 1 + Int(cut) % (gaps.size - 1)
  known = read_paste(printed(forum, moments[..end], words, moments[end]), moments[end]).posts
  start = if are_alike { 0 } else { Int(overlap) % (end + 1) }
  more = read_paste(
    printed(forum, moments[start..], words[start..], next_friday()),
    next_friday(),
    known: known,
  )
  expect more.problem() is none and (known + more.posts).map(post => post.body) == words
}

test "a paste that picks up where the thread ends loses none of its posts" (
  before: List<(Speaker, Remark)>,
  after: List<(Speaker, Remark)>,
) {
  time = each(":", " - 6:12")
  (old_posts, new_posts) =
    (said(before, time) + ["Al{time}\nBye"], ["Al{time}\nHi"] + said(after, time))
  known = read_paste(old_posts.join("\n"), next_friday()).posts
  more = read_paste((new_posts + ["Al{time}\nOh"]).join("\n"), next_friday(), known: known)
  expect more.posts.size == after.size + 2 and more.repeats == 0
}

fn said(remarks: [(Speaker, Remark)], time: Str) -> List<Text> {
  remarks.map(((speaker, remark)) => "{speaker.name}{time}\n{remark.name}")
}

type Times = in_full | newest_first | of_day | aging | all_alike | missing

// Each post is a day after the one before it. `days_later` counts from the first paste.
fn Times.heading(self, speaker: Speaker, at: Int, days_later: Int) -> Text {
  match self {
    :in_full | :newest_first => "#{at + 1} {speaker.name} - Jan {at + 1}, 2027 6:12"
    :of_day => "{speaker.name} - 6:{10 + at}"
    :aging => "{speaker.name} - {3 * (10 - at) + days_later} days ago"
    :all_alike => "{speaker.name} - 6:12"
    :missing => "{speaker.name}:"
  }
}

fn Times.page(self, posts: [(Speaker, Text)], from: Int, days_later: Int) -> Text {
  written = List
    .filled_by(posts.size, at => "{@heading(posts[at].0, at, days_later)}\n{posts[at].1}")[from..]
    .list()
  (if self is :newest_first { written.reversed() } else { written }).join("\n\n")
}

data Posted { speaker: Speaker, remark: Remark, is_edited: Bool }
type Page = List<Posted> where 2 <= it.size <= 6

test "a thread that's pasted again says what the forum now says, and each post keeps its place" (
  page: Page,
  more: List<Speaker>,
  cut: u8,
) {
  times = each(Times.in_full, :newest_first, :of_day, :aging, :all_alike, :missing)

  // Posts that have the same time can only be told apart by their words.
  are_times_alike = times is :all_alike | :missing
  before = List.filled_by(page.size, at => {
    (page[at].speaker, Text(if are_times_alike { "Post {at}." } else { page[at].remark.name }))
  })

  from = Int(cut) % (page.size - 1)
  var after = copy before
  for at in from..page.size {
    if page[at].is_edited { after[at].1.add(" Or not.") }
  }

  for speaker in more.first_items(3) { after.push((speaker, "New {after.size}.")) }

  // Some post has to be the same, and if times can't show the overlap, one at its ends.
  ends = if are_times_alike {
    [page[from], page[page.size - 1]].list()
  } else {
    page[from..].list()
  }

  if after == before or ends.all(it => it.is_edited) { return }

  known = read_paste(times.page(before, 0, 0), next_friday()).posts
  thread =
    after_adding(known, times.page(after, from, 2), next_friday() + 48h) else panic("it's refused")
  expect thread.map(post => (post.author, post.body)) == after.map(it => (Text(it.0.name), it.1))
  for at, post in known { expect Post { ..thread[at], body: post.body } == post }
}

// A post's number is this much more than the one before it, and it may not have been copied.
data Numbered { step: u8, is_shown: Bool }
data Sheet { has_unsigned: Bool, posts: List<Numbered> } where 1 <= posts.size <= 4
type Sheets = List<Sheet> where 1 <= it.size <= 4

test "the forum's numbers are kept from page to page, and no two posts share a label" (
  sheets: Sheets,
  first: u8,
) {
  // A post says its own number, if it's shown. The first page shows at least one.
  var thread = List<Post>(), number = Int(first % 3) - 1
  for page, sheet in sheets {
    var text = if sheet.has_unsigned { Text("Title\nPage {page}\n") } else { "" }
    for at, post in sheet.posts {
      number += 1 + post.step % 2
      is_shown = post.is_shown or (page == 0 and at == sheet.posts.size - 1)
      mark = if is_shown { Text("#{number}") } else { "" }
      text.add("{mark} Al - Jan 6, 2027 9:{10 + number}\n{mark}\n")
    }

    longer = after_adding(thread, text, next_friday()) else panic("it's refused")
    expect longer.starts_with(thread)
    thread = longer
  }

  expect thread.all(post => not post.body.starts_with("#") or post.label() == "{post.body} Al")
  expect Set.of(thread.map(post => Text(post.label().cut(' ').0))).size == thread.size
}

test "a heading after a [quote] starts a post, unless it's first in a tag that closes in time" {
  (before, after) = each(
    ("[quote]", "Yes.\n\nCy - 6:30\n[/quote]"),
    ("[quote]", "[quote]Open?[/quote] Yes."),
    ("[quote]Open?", "Yes.[/quote]"),
    ("[quote]Open?[/quote]", "Yes.[/quote]"),
  )
  expect summary("Rita - 6:12\n{before}\n\nHank - 6:20\n{after}")[0] == "#1 Rita: {before}"
}

test "a line that only looks like a heading doesn't end a quotation of one" {
  body = "[quote]\nRita - 6:12\nShut, 6:15\n[/quote]\nStill?"
  expect summary("Rita - 6:12\nShut.\nHank - 6:20\n{body}") == ["#1 Rita: Shut.", "#2 Hank: {body}"]
}

test "a credit isn't a heading, even if the words that it quotes are a time" {
  body = "Originally Posted by Rita\n6:15\nThat early?"
  expect summary("Rita\n6:12\nShut at:\n6:15\nHank\n6:20\n{body}")[1] == "#2 Hank: {body}"
}
