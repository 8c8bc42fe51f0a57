import time
import ./helpers { next_friday, pass_page, pass_posts, pass_times, saturday, summary, thread_of }
import ./paste { read_paste }

test "each layout of heading is read" {
  text = each(
    "Rita — Jan 8, 2027 6:12 am\nOpen?\n\nOld Hank — Jan 8, 2027 6:20 am\nYes.",
    "Post by Rita » Fri Jan 08, 2027 6:12 am\r\nOpen?\r\nPost by Old Hank » 6:20 am\r\nYes.\r\n",
    "Rita\nYesterday at 6:12 PM\n\nOpen?\n\nOld Hank\n2 hours ago\nYes.",
    "[06:12] Rita: Open?\n[06:20] <Old Hank> Yes.",
    "Rita, Jan 8, 6:12\nOpen?\nOld Hank (6:20):\nYes.",
    "Rita  6:12 AM\nOpen?\nOld Hank 6:20 AM\nYes.",
    "Rita: Open?\nOld Hank:\nYes.",
  )
  expect summary(text) == ["#1 Rita: Open?", "#2 Old Hank: Yes."]
}

test "a line in a post isn't a heading just because it has a time" {
  line = each(
    "Closed - 6:15",
    "Closed - 6:15 MDT",
    "Sorry, yesterday",
    "[06:15] Radio: closed",
    "> Rita - Jan 8 6:12",
    "Well, I came over on Jan 8 at 6:12",
  )
  text = "Rita - 6:12\nOpen?\n\nHank - 6:20\nNews:\n{line}\n\nDan - 6:30\nThanks."
  expect summary(text) == ["#1 Rita: Open?", "#2 Hank: News:\n{line}", "#3 Dan: Thanks."]
}

test "a zone's name or “(edited)” after a time doesn't hide a post" {
  (usual, last) = each(
    ("MST", "MDT"),
    ("MST", "EDT"),
    ("MST", "ET"),
    ("MST", "CET"),
    ("MST", "AEST"),
    ("MST", "UTC+1"),
    ("MST", "(edited)"),
    ("EDT", "EDT"),
  )
  text = """
    Rita — Mar 7, 2026 9:42 pm {usual}
    Is the pass open?

    Hank — Mar 7, 2026 9:51 pm {usual}
    Yes.

    Tuck — Mar 8, 2026 7:05 am {last}
    Closed now.
    """
  expect summary(text) == ["#1 Rita: Is the pass open?", "#2 Hank: Yes.", "#3 Tuck: Closed now."]
}

test "a vague or shortened age, or a no-break space, doesn't hide a post" {
  heading = each(
    "Hank — A moment ago",
    "Hank — about 1 hour ago",
    "Hank — 5m ago",
    "Hank\u{a0}—\u{a0}Today",
  )
  expect summary("Rita — Yesterday\nOpen?\n\n{heading}\nYes.")
    == ["#1 Rita: Open?", "#2 Hank: Yes."]
}

test "a long name, or one with punctuation, doesn't hide a post" {
  names = ["Rita", "Haulin' Oats!", "Got Chains?", "Smith, J.", "Big Dan from the Dalles", "Al"]
  posts = List.filled_by(6, at => "{names[at]} — Jan 6, 2027 1:{10 + 5 * at} pm\nHello.")
  expect summary(posts.join("\n\n")) == List.filled_by(6, at => "#{at + 1} {names[at]}: Hello.")
}

test "a zone's name and “(edited)” are ignored in each layout" {
  heading = each(
    "Rita · 6:12 am EDT · (edited) · #4\n",
    "Rita\nJan 8, 2027 6:12 am EDT (edited)\n",
    "Rita\n2 hours ago (edited)\n",
    "[06:12 EDT (edited)] Rita: ",
    "Rita (6:12 EDT) (edited)\n",
    "Rita 6:12 AM(edited)\n",
    "Rita — 2027-01-08T06:12:00Z (edited)\n",
  )
  [post] = read_paste("{heading}Open? (edited)", next_friday()).posts else panic("not one post")
  expect post.author == "Rita" and post.body == "Open? (edited)"
}

test "there's room for a long name with a long time" {
  name = "Christopher Montgomery-Smythe, Interstate Refrigerated Transport Association"
  text = "{name} — Wednesday, September 16, 2026 at 10:12:30 pm UTC+05:30 (edited)\nHello."
  expect summary(text) == ["#1 {name}: Hello."]
  expect summary("#12 Posted by {name} Sep 16, 2026 10:12\nHello.") == ["#12 {name}: Hello."]
}

test "a longer or punctuated name needs a date and a time of day on its own line" {
  line = each(
    "Closed again, sorry! - 6:15",
    "Shut at the north end - Jan 6",
    "One two three four five six seven - Jan 6, 2027 6:15",
    "Note: shut - Jan 6, 2027 6:15",
    "> Got Chains? - Jan 6, 2027 6:15",
  )
  expect summary("Rita - Jan 6, 2027 6:12\nNews.\n\n{line}") == ["#1 Rita: News.\n\n{line}"]
}

test "the last words of a post aren't a name just because a time comes next" {
  body = "When did it shut?\nJan 6, 2027 6:15"
  expect summary("Rita\nJan 6, 2027 6:20\n{body}") == ["#1 Rita: {body}"]
}

test "a thread with no times keeps its order, even if a post mentions one" {
  expect summary("Rita: Open?\nHank: Yes.\nLeft Boise at 6:15\n[MOD] Dan: Hank said:\nYes.")
    == ["#1 Rita: Open?", "#2 Hank: Yes.\nLeft Boise at 6:15", "#3 [MOD] Dan: Hank said:\nYes."]
}

test "colons in a post don't make it several, when the thread has times" {
  body = "Roads: icy\nWind: strong\nChains: on"
  expect summary("[MOD] Rita - 6:12\n{body}") == ["#1 [MOD] Rita: {body}"]
}

test "a heading after a [quote] starts a post, unless it's first in a tag that closes in time" {
  (before, after) = each(
    ("[quote]", "Yes.\n\nCy - 6:30\n[/quote]"),
    ("[quote]", "[quote]Open?[/quote] Yes."),
    ("[quote]Open?", "Yes.[/quote]"),
    ("[quote]Open?[/quote]", "Yes.[/quote]"),
  )
  expect summary("Rita - 6:12\n{before}\n\nHank - 6:20\n{after}")[0] == "#1 Rita: {before}"
}

test "a line that only looks like a heading doesn't end a quotation of one" {
  body = "[quote]\nRita - 6:12\nShut, 6:15\n[/quote]\nStill?"
  expect summary("Rita - 6:12\nShut.\nHank - 6:20\n{body}") == ["#1 Rita: Shut.", "#2 Hank: {body}"]
}

test "a credit isn't a heading, even if the words that it quotes are a time" {
  body = "Originally Posted by Rita\n6:15\nThat early?"
  expect summary("Rita\n6:12\nShut at:\n6:15\nHank\n6:20\n{body}")[1] == "#2 Hank: {body}"
}

table Form    | opener: Str  | separator: Str | closer: Str {
  dash        | ""           | " — "          | ""
  hyphen      | ""           | " - "          | ""
  tab         | ""           | "\t"           | ""
  comma       | ""           | ", "           | ""
  parentheses | ""           | " ("           | "):"
  on          | "Posted by " | " on "         | ""
  space       | ""           | " "            | ""
  chat        | "["          | "] "           | ":"
}

table When     | before: Str          | after: Str {
  named        | "Mar 7, 2026 9"      | " pm"
  no_year      | "Mar 7, 9"           | " PM"
  numbered     | "2026-03-07 21"      | ""
  with_seconds | "7 March 2026 at 21" | ":00"
}

table NamePart | words: Str {
  plain        | "Dan"
  shout        | "Oats!"
  question     | "Chains?"
  surname      | "Smith, J."
  place        | "on Ice"
  capitals     | "JR"
}

type Letter = u8 where it < 26
type Letters = List<Letter> where 2 <= it.size <= 5
type Zone = unnamed | letters(Letters) | utc(hours: Letter) | gmt(hours: Letter)

data Byline { name: List<NamePart>, zone: Zone, is_edited: Bool } where 1 <= name.size <= 6
type Bylines = List<Byline> where 1 <= it.size <= 6

fn Byline.author(self) -> Text {
  unicode.words(@name.map(part => part.words).join(" "))
    .first_items(6)
    .join(" ")
    .trim_suffix(",")
    .trim_suffix(" on")
}

fn Byline.ending(self) -> Text {
  zone: Text = match @zone {
    :unnamed => ""
    :letters(letters) => " {letters.map(it => "{Char('A' + it)}").join("")}"
    :utc(hours) => " UTC+{hours % 15}"
    :gmt(hours) => " GMT-{(hours % 13).zero_pad(2)}:30"
  }

  "{if zone is " AM" | " PM" { "" } else { zone }}{if @is_edited { " (edited)" } else { "" }}"
}

fn heading(form: Form, author: Str, stamp: Str) -> Text {
  (first, second) = if form is :chat { (stamp, author) } else { (author, stamp) }
  "{form.opener}{first}{form.separator}{second}{form.closer}"
}

test "every post that's pasted is a post of its own, with its author, time and words" (
  when: When,
  bylines: Bylines,
) {
  form = each(Form.all)
  start = time.parse("2026-03-07T21:10:00Z") else panic("not a time")
  var text = "", expected = List<(Text, Moment, Text)>()
  for at, byline in bylines {
    line = heading(form, byline.author(), "{when.before}:{10 + at}{when.after}{byline.ending()}")

    // A heading that's quoted isn't one.
    body = "Words {at}.\n\n> {line}\n>{line}"
    text.add("{line}\n{body}\n\n")
    expected.push((byline.author(), start + 1m * at, body))
  }

  expect read_paste(text, start).posts.map(post => (post.author, post.moment, post.body))
    == expected
}

test "a post's age is read however it's worded, and whichever spaces it has" {
  form = each(Form.dash, Form.hyphen, Form.comma, Form.parentheses)
  (words, age) = each(
    ("a moment", 0s),
    ("moments", 0s),
    ("a few seconds", 0s),
    ("a minute", 1m),
    ("5m", 5m),
    ("5 min.", 5m),
    ("12h", 12h),
    ("2 hr.", 2h),
    ("3d", 72h),
    ("2w", 336h),
    ("2mo", 1440h),
    ("1 yr", 8760h),
  )
  hedge = each("", "About ", "over ", "almost ", "less than ")
  line = heading(form, "Old Hank", "{hedge}{words} ago").replace(" ", each(" ", "\u{a0}"))
  now = next_friday()
  expect read_paste("{line}\nYes.", now).posts.map(post => (post.author, post.moment, post.body))
    == [("Old Hank", now - age, "Yes.")]
}

// A heading, and what comes between it and the post's words.
fn Layout.written(self, at: Int) -> Text {
  (author, time) = ("Al{at}", "Jan 6, 2027 9:{10 + at}")
  match self {
    :ruled => "{author} - {time}\n"
    :stacked => "{author}\n{time}\n"
    :chat => "[{time}] {author}: "
    :loose => "{author} ({time}):\n"
    :bare => "{author} {time}\n"
    :undated => "{author}: "
    :profile => "{author}\nBobtail Member\n{time}\n#{at + 1}\n"
  }
}

table Tags    | opener: Str                    | closer: Str {
  own_lines   | "[quote]\n"                    | "\n[/quote]\n"
  same_lines  | "[QUOTE]"                      | "[/QUOTE] "
  with_gaps   | "[quote=Somebody]\n \n"        | "\n\n[/quote]\n\n"
  after_words | "So. [quote]\n"                | "[/quote]\n"
  after_a_tag | "[quote] is a tag.\n[quote]\n" | "\n[/quote]\n"
}

// A post quotes the whole of an earlier one, heading and all. The number is wrapped to fit.
data Reply { source: u8, tags: Tags, ends_with_tag: Bool }
type Replies = List<Reply> where 1 <= it.size <= 4

test "a post that quotes another's heading is one post, and answers that one" (replies: Replies) {
  layout = each(Layout.all)
  var bodies: List<Text> = ["Road0 open."], sources = List<Int>()
  for reply in replies {
    source = Int(reply.source) % bodies.size
    quoted = "{layout.written(source)}{bodies[source].trim_prefix("[quote] is a tag.\n")}"
    words = "{reply.tags.opener}{quoted.trim_suffix(" [quote]")}{reply.tags.closer}Road{bodies.size} open."
    bodies.push(if reply.ends_with_tag { "{words} [quote]" } else { words })
    sources.push(source)
  }

  text = List.filled_by(bodies.size, at => "{layout.written(at)}{bodies[at]}").join("\n\n")
  posts = read_paste(text, next_friday()).posts
  expect posts.map(post => post.body) == bodies

  lines = posts.map(post => "{post.author}: {post.body}")
  evidence = thread_of(lines.map(line => line[..])).evidence
  for at, source in sources {
    expect evidence[at + 1].guess is some(guess)
      and guess.basis is :exact
      and guess.source == source
  }
}

fn labels_and_words(text: Str, known: Str = "") -> List<(Text, Text)> {
  paste = read_paste(text, saturday(), known: read_paste(known, saturday()).posts)
  paste.posts.map(post => (post.label(), post.body))
}

test "a road report's lines don't take the place of its heading" {
  report = "Here's the road report.\nClosed at 6:15\nReopened at 8:40\nTake it slow."
  known = pass_page(times: pass_times[..2])
  expect labels_and_words("#3 Cy - Jan 6, 2027 9:20 am\n{report}", known: known)
    == [("#3 Cy", report)]
}

// The three posts, with more lines under Bob's sentence, are still three.
fn expect_lines_to_be_bobs(posts: [Text], lines: Str) {
  var expected = labels_and_words(pass_page())
  expected[1].1.add("\n{lines}")
  expect labels_and_words("{posts[0]}\n\n{posts[1]}\n{lines}\n\n{posts[2]}") == expected
}

test "lines that end in a time of day don't take the headings' place by outnumbering them" {
  lines = "Left Denver 6:15\nLeft Limon 7:40\nLeft Burlington 9:05\nLeft Colby 10:30"
  expect_lines_to_be_bobs(pass_posts(), lines)
}

test "“Last edited” starts no post" {
  lines = "{each("", "\n")}Last edited by Bob on Jan 6, 2027 9:15 am"
  expect_lines_to_be_bobs(pass_posts().map(it => it.replace(" - ", " on ")), lines)
}

// A line that looks like a heading with only a time of day.
table Logged | text: Str {
  dash       | "Closed - 6:15"
  two_lines  | "Shut since\n6:15"
  radio      | "[6:15] Radio: closed"
  comma      | "Closed, 6:15"
  spaces     | "Left Denver 6:15"
}

type Logs = List<List<Logged>> where 1 <= it.size <= 4

test "times of day in the posts never change the layout, if the first heading has a day" (
  logs: Logs,
) {
  (layout, own) = each(
    (Layout.ruled, Logged.dash),
    (Layout.stacked, Logged.two_lines),
    (Layout.chat, Logged.radio),
    (Layout.loose, Logged.comma),
    (Layout.bare, Logged.spaces),
  )
  day = each("Jan 6, 2027", "Yesterday at", "Wed")

  // A line in the headings' own layout can't always be told from them.
  bodies = logs.map(log => (["Look."] + log.filter(it => it != own).map(it => it.text)).join("\n"))
  posts = List.filled_by(
    bodies.size,
    at => "{layout.written(at).replace("Jan 6, 2027", day)}{bodies[at]}",
  )
  expect read_paste(posts.join("\n\n"), saturday()).posts.map(post => post.body) == bodies
}

test "a line that begins “Last edited” stays in its post, however it and the headings are laid out" (
  are_edited: List<Bool>,
) {
  (layout, note, gap) = (each(Layout.all), each(Layout.all), each("\n", "\n\n", "\n \u{a0}"))
  if note is :chat | :profile { return }
  line = note.written(5).replace("Al5", each("Last edited", "Last edited by Bob")).trim_end()
  bodies = ([true, false] + are_edited.first_items(4)).map(
    it => Text(if it { "Yes.{gap}{line}" } else { "No." })
  )
  posts = List.filled_by(bodies.size, at => "{layout.written(at)}{bodies[at]}")
  expect read_paste(posts.join("\n\n"), saturday()).posts.map(post => post.body) == bodies
}

test "“Last edited” isn't a profile's name" {
  posts = read_paste(
    "{Layout.profile.written(0)}Yes.\n\nLast edited by Al0\n{Layout.profile.written(1)}No.",
    saturday(),
  ).posts
  expect posts.map(post => post.author) == ["Al0", "Unknown"]
    and posts[0].body.contains("Last edited")
}

test "times of day don't outvote a profile that has no name" {
  body = "Look.\nClosed at 6:15\nReopened at 8:40"
  expect labels_and_words("Jan 6, 2027 9:20\n#3\n{body}") == [("#3 Unknown", body)]
}

test "times of day count for the layout after a blank line, or if the first heading lacks a day or a time" {
  (time, gap) = each(("9:20", "\n"), ("Jan 6, 2027", "\n"), ("Jan 6, 2027 9:20", "\n\n"))
  text = "Title - {time}{gap}Ann 9:30\nOpen?{gap}Bob 9:40\nYes."
  expect labels_and_words(text) == [("#1 Ann", "Open?"), ("#2 Bob", "Yes.")]
}
