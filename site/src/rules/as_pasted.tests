import ./board { Board }
import ./helpers {
  Form, Gap, add_to, labels_and_quotations, moments_before, pass_page, pass_thread, post_of,
  saturday, thread_after, words_after,
}
import ./leeway { could_be_in }
import ./paste { Paste, read_paste }
import ./timeline { Period }
import ./typed_time { in_full, read_typed_time }

test "corrections leave the thread as it was pasted, even among posts of one time" (
  is_later: List<Bool>,
  corrections: List<(u8, u8)>,
) {
  var board = Board("Main"), step = 0
  for at, it in [false] + is_later.first_items(7) {
    step += if it { 1 } else { 0 }
    board.add(Post { ..post_of("Ann: word{at}", step), number: at + 1 })
  }

  pasted = board.thread.posts()
  for (at, steps) in corrections.first_items(12) {
    _ = board.correct_time(at % board.size(), "then", Moment.from_ms(0) + 5m * Int(steps % 12))
    expect as_pasted(board.thread.posts()) == pasted
  }
}

test "an edit is known beside the repeat that it was pasted beside" {
  (paste, words) = each(
    ("a 9:00; b* 9:10", "a c b*"),
    ("b* 9:10; c 9:20; a 9:00", "a c b*"),
    ("b 9:10; c* 9:20", "a c* b"),
    ("a 9:00; b* 9:10; c* 9:20", "a c* b*"),
  )
  expect words_after(["a 9:00; b 9:10; c 9:20", "b = Jan 9, 2027 9:30", paste]) == words
}

test "an edit of a corrected post is known beside a post that was added since, even at one time" {
  day = "Jan 6, 2027"
  expect words_after([
    "c {day}; d {day}",
    "c = Jan 7, 2027 9:00",
    "a {day}; b {day}; c {day}; d {day}",
    "b {day}; c* {day}",
  ]) == "a b d c*"
  expect words_after([
    "b 9:10; c 21:20",
    "c = Jan 9, 2027 9:20",
    "c 21:20; d 9:30",
    "c* 21:20; d 9:30",
  ]) == "b c* d"
}

test "an edit is known even if a correction sent a later post elsewhere" {
  expect words_after([
    "a 9:00; b 9:10",
    "b = Jan 8, 2027 9:10",
    "b 9:10; c 9:20",
    "a 9:00; b* 9:10",
  ]) == "b* c a"
}

test "the forum's time is known however it's printed, and shows no renumbering" {
  (first, again) = each(
    ("Today 9:10", "Jan 9, 2027 9:10"),
    ("Jan 9, 2027", "Today 9:10"),
    ("4 hours ago", "Jan 9, 2027"),
  )
  lines = ["#2 {first}; #4 Today 12:00", "#2 = Jan 5, 2027 9:00", "#2* {again}; #3 11:00"]
  expect words_after(lines.map(it => it[..])) == "#2* #3 #4"
}

test "a corrected time with the month's name isn't read again, to make room or because days come first" {
  lines: List<Str> = each(
    ["#1 9:00; #4 10:00", "#1 = Apr 3, 2026 9:05", "#2 Apr 2, 2026 23:00"],
    ["#1 3/4/2026 9:00; #2 5/4/2026 9:00", "#1 = Apr 3, 2026 9:05", "#3 13/4/2026 9:00"],
  )
  post = thread_after(lines).first_where(it => it.body == "#1") else panic("it's lost")
  expect in_full(post.moment) == "Apr 3, 2026 9:05 am"
}

test "the forum's time for a corrected post is read again with the others when days come first" {
  thread = thread_after([
    "#1 3/4/2026 9:00; #2 5/4/2026 9:00",
    "#1 = Apr 3, 2026 9:05",
    "#3 13/4/2026 9:00",
  ])
  expect as_pasted(thread).map(it => in_full(it.moment))
    == ["Apr 3, 2026 9:00 am", "Apr 5, 2026 9:00 am", "Apr 13, 2026 9:00 am"]
}

type DrawnForm = Form where it is :forum(_) | :time_of_day | :day_first

// There are few authors and words, so that many posts are alike.
data Written { gap: Gap, is_by_ann: Bool, says_yes: Bool }
type Writings = List<Written> where 2 <= it.size <= 8

// Some posts are corrected, each to near the time of another. Then some are pasted, and some of
// those have been edited. Each bit stands for a post.
data Round { corrections: List<(u8, u8)>, skipped: u8, edited: u8 }
type Rounds = List<Round> where 2 <= it.size <= 4

fn times_set(board: Board) -> List<(Text, Moment)> {
  board.thread.posts()
    .filter(it => it.correction is not none)
    .map(it => (it.time_shown(), it.moment))
}

fn Round.correct(self, edit board: Board, moments: [Moment]) {
  for (pick, near) in @corrections.first_items(if board.size() > 0 { 3 } else { 0 }) {
    moment = moments[near % moments.size] + 1h * (Int(near / 8 % 3) - 1)
    _ = board.correct_time(pick % board.size(), in_full(moment), moment)
  }
}

fn Round.text(self, posts: [Written], times: [Text], is_numbered: Bool) -> Text {
  var texts = List<Text>()
  for at, post in posts {
    if (@skipped >> at) & 1 == 1 { continue }
    number = if is_numbered { "#{at + 1} " } else { "" }
    words = "{if post.says_yes { 0 } else { at }}{if (@edited >> at) & 1 == 1 { "*" } else { "" }}"
    texts.push("{number}{if post.is_by_ann { "Ann" } else { "Bob" }} - {times[at]}\n{words}")
  }

  texts.join("\n\n")
}

test "paste after paste has the repeats and edits that it would with no corrections, and changes none" (
  posts: Writings,
  rounds: Rounds,
  form: DrawnForm,
  is_numbered: Bool,
) {
  set_time_limit(120s)
  moments = moments_before(saturday(), posts.map(it => it.gap))
  var board = Board("Main"), twin = Board("Main"), are_alike = true
  for round in rounds {
    round.correct(edit board, moments)
    text = round.text(posts, moments.map(it => form.prints(it, saturday())), is_numbered)
    times = times_set(board)
    are_alike = are_alike and not could_have_corrected_time(text, board)
    (paste, expected) = (add_to(edit board, text), add_to(edit twin, text))
    expect times_set(board) == times
    if not are_alike { continue }
    expect paste.repeats == expected.repeats and edits_in(paste) == edits_in(expected)
    expect as_pasted(board.thread.posts()).map(unlabeled) == twin.thread.posts().map(unlabeled)
  }
}

// A post is known by its corrected time too, which its twin doesn't have.
fn could_have_corrected_time(text: Str, board: Board) -> Bool {
  pasted = read_paste(text, saturday(), known: board.thread.posts(), are_all_new: true).posts
  corrected = board.thread.posts().filter(it => it.correction is not none)
  corrected.any(
    post => pasted.any(
      it => it.author == post.author
        and it.stamp != post.stamp
        and could_be_in(it, Period { from: post.moment, to: post.moment })
    )
  )
}

// A new post that goes before a corrected one gets a letter, where its twin may be counted.
fn unlabeled(post: Post) -> Post { Post { ..post, number: 0, numbering: :counted } }

fn edits_in(paste: Paste) -> List<(Text, Text, Text)> {
  paste.edits.map(it => (it.post.stamp, it.post.body, it.new_words)).sorted()
}

test "a new post follows a corrected one that's in step with the numbers or the paste" {
  when = each("Nov 2, 2026", "9:30", "Mon 9:30")
  (a, b, c) = each(("#1", "#2", "#3"), ("a", "b", "c"))
  expect words_after([
    "{a} Nov 1, 2026 9:00; {b} Nov 2, 2025 9:10",
    "{b} = Nov 2, 2026 9:10",
    "{b} Nov 2, 2025 9:10; {c} {when}",
  ]) == "{a} {b} {c}"
}

test "a post that was corrected out of the numbers' order doesn't draw a missed one after it" {
  (time, words) = each(("9:50", "#1 #3 #4 #5 #2"), ("8:00", "#2 #1 #3 #4 #5"))
  expect words_after(["#1 9:00; #2 9:10; #3 9:20; #5 9:40", "#2 = Jan 9, 2027 {time}", "#4 9:30"])
    == words
  expect words_after(["#1 9:00; #3 9:20; #5 9:40", "#5 = Jan 9, 2027 9:10", "#2 9:15"])
    == "#1 #5 #2 #3"
}

test "a post corrected out of the paste's order draws no new one after it, and turns no page round" {
  thread = "a 9:00; c 9:20"
  expect words_after([thread, "a = Jan 9, 2027 9:50", "a 9:00; b 9:10; c 9:20; d 9:30; e 9:40"])
    == "b c d e a"
}

test "a correction that moves nothing still lets repeats show that a page is newest first" {
  expect words_after(["a 9:00; b 9:10", "b = Jan 9, 2027 9:12", "c 9:20; b 9:10; a 9:00"])
    == "a b c"
}

// A post is on one of the first twelve days of April. One on the day of the post before it may have
// just its time of day. It may be corrected to another day and hour.
data Early { days_later: u8, has_date: Bool, correction: (u8, u8)? }
type Earlies = List<Early> where 1 <= it.size <= 6

fn april_thread(posts: [Early], prints: fn(Int) -> Text) -> List<Post> {
  var texts = List<Text>(), day = 1
  for at, post in posts {
    step = Int(post.days_later % 3)
    day += if at > 0 { step } else { 0 }
    date = if at == 0 or step > 0 or post.has_date { prints(day) } else { "" }
    texts.push("#{at + 1} {date} {10 + at}:00")
  }

  var lines = [texts.join("; ")].list()
  for at, post in posts {
    (to_day, hour) = post.correction else continue
    lines.push("#{at + 1} = {prints(1 + Int(to_day) % day)} {9 + hour % 8}:30")
  }

  lines.push("#9 {prints(13)} 9:00")
  thread_after(lines.map(it => it[..]))
}

test "a day-first thread ends up as it would with the month's name, whatever was corrected" (
  posts: Earlies,
) {
  times = april_thread(posts, day => "{day}/4/2026").map(it => (it.body, it.moment))
  expect times == april_thread(posts, day => "Apr {day}, 2026").map(it => (it.body, it.moment))
}

test "a correction that has the month's name or the year first can hold back the thread's dates" {
  typed = each("Dec 4, 2026 9:05", "2026-12-04 9:05")
  first = "#1 12/4/2026 9:00; #2 12/4/2026 8:05; #3 12/4/2026 9:10"
  expect thread_after([first, "#2 = {typed}", "#4 13/4/2026 9:00"]).map(it => in_full(it.moment))
    == ["Apr 13, 2026 9:00 am", "Dec 4, 2026 9:00 am", "Dec 4, 2026 9:05 am", "Dec 4, 2026 9:10 am"]
}

test "a correction that would change places if it were read again holds back the thread's dates" {
  expect words_after([
    "#1 3/4/2026 9:00; #2 5/4/2026 9:00",
    "#2 = 1/5/2026 9:00",
    "#3 13/5/2026 9:00",
  ]) == "#2 #1 #3"
}

// Ann's and Bob's posts, with Bob's time mistyped and then corrected to the forum's.
fn after_mistyping(is_numbered: Bool) -> Board {
  var board = Board("Main")
  _ = add_to(
    edit board,
    pass_page(times: ["Jan 6, 2027 9:00 am", "Jan 6, 2027 8:10 am"], is_numbered: is_numbered),
  )
  text = "Jan 6, 2027 9:10 am"
  _ = board.correct_time(0, text, read_typed_time(text, board.thread.posts()))
  board
}

test "a post that was corrected to the forum's time is a repeat in the forum's page" {
  (is_numbered, labels) = each((true, pass_thread), (false, "#2 Ann, #1 Bob, #3 Cy quotes #1"))
  var board = after_mistyping(is_numbered)
  expect add_to(edit board, pass_page(is_numbered: is_numbered)).repeats == 2
  expect labels_and_quotations(board.thread.posts()) == labels
}

test "a post that was corrected to the forum's time takes an edit, and keeps that time" {
  is_numbered = each(true, false)
  var board = after_mistyping(is_numbered)
  paste = add_to(
    edit board,
    pass_page(is_numbered: is_numbered)
      .replace("\nChains are required from mile 12", "\nChains are required from mile 14"),
  )
  expect paste.repeats == 1 and paste.posts.map(it => it.author) == ["Cy"]
  expect edits_in(paste) == [
    (
      "Jan 6, 2027 8:10 am",
      "Chains are required from mile 12.",
      "Chains are required from mile 14.",
    ),
  ]
  expect board.post(1).time_shown() == "Jan 6, 2027 9:10 am (corrected)"
}

// A post's time may have been mistyped, by some hours. Then it was corrected to the forum's.
data Copied { gap: Gap, slip: i8?, is_edited: Bool }
type Copies = List<Copied> where 2 <= it.size <= 7

test "once mistyped times are corrected, the forum's pages do what they would with no mistakes" (
  posts: Copies,
  cut: u8,
  form: DrawnForm,
  is_numbered: Bool,
) {
  set_time_limit(120s)
  var moments = moments_before(saturday(), posts.map(it => it.gap))
  for at, edit moment in moments { moment -= 1m * (posts.size - at) }
  names = List.filled_by(posts.size, at => "{if is_numbered { "#{at + 1} " } else { "" }}Al{at}")
  had = 1 + Int(cut) % posts.size
  var board = Board("Main"), twin = Board("Main")
  for at in 0..had {
    typed = in_full(moments[at] + 1h * Int(posts[at].slip else 0))
    _ = add_to(edit board, "{names[at]} - {typed}\n{at}")
    _ = add_to(edit twin, "{names[at]} - {in_full(moments[at])}\n{at}")
  }

  for at in 0..had {
    if posts[at].slip is none { continue }
    place = board.thread.posts().find_where(it => it.body == "{at}") else panic("it's lost")
    _ = board.correct_time(place, in_full(moments[at]), moments[at])
  }

  // The whole thread is added, and then the posts that were new, with the last of them edited.
  page = List.filled_by(posts.size, at => {
    time = if at < had { in_full(moments[at]) } else { form.prints(moments[at], saturday()) }
    "{names[at]} - {time}\n{at}{if posts[at].is_edited { "*" } else { "" }}"
  })

  // A page with no corrected time is compared with the order as pasted, so that has to be theirs.
  is_among_new = as_pasted(board.thread.posts()).any(it => it.moment > moments[had - 1])
  for text in [
    page.join("\n\n"),
    "{page[had..].join("\n\n")}{if is_among_new { "" } else { "!" }}",
  ] {
    (paste, expected) = (add_to(edit board, text), add_to(edit twin, text))
    expect paste.repeats == expected.repeats and paste.edits.size == expected.edits.size
    expect board.thread.posts().map(it => it.body) == twin.thread.posts().map(it => it.body)
  }
}

test "a paste that has a corrected post at both of its times has it twice" {
  var board = after_mistyping(true)
  mistyped = pass_page(times: ["Jan 6, 2027 9:00 am", "Jan 6, 2027 8:10 am"])
  expect add_to(edit board, "{mistyped}\n\n{pass_page()}").repeats == 4
  expect labels_and_quotations(board.thread.posts()) == pass_thread
}
