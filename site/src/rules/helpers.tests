import time
import ./board { Board, Refusal }
import ./paste { Paste, read_paste }
import ./post { Post }
import ./thread { Thread }
import ./typed_time { read_typed_time }

// Such as "2027-01-09T13:00", with or without seconds.
pub fn moment(text: Str) -> Moment {
  time.parse("{text}Z") else (time.parse("{text}:00Z") else panic("not a moment"))
}

pub fn saturday() -> Moment { moment("2027-01-09T13:00") }
pub fn next_friday() -> Moment { moment("2027-01-15T08:00") }

// Each line is "Author: words". The posts are ten minutes apart.
pub fn thread_of(lines: [Str]) -> Thread {
  var thread = Thread()
  for at, line in lines { thread.add(post_of(line, at)) }
  thread
}

pub fn post_of(line: Str, at: Int) -> Post {
  (author, body) = line.cut_text(": ")
  moment = Moment.from_ms(0) + 10m * at
  Post { number: at + 1, author, stamp: "{at}:00", moment, body: body else "" }
}

// A board on which each post quotes the one whose position is given for it.
pub fn board_of(parents: [Int]) -> Board {
  var board = Board("Main")
  board.add(post_of("Ann: word0", 0))
  for at, parent in parents {
    board.add(post_of("Ann: > word{parent}\nword{at + 1}", at + 1))
  }

  board
}

// Each post of a new thread, as in "#1 Rita: Open?".
pub fn summary(text: Str) -> List<Text> {
  read_paste(text, next_friday()).posts.map(post => "{post.label()}: {post.body}")
}

// The thread's posts once the text has been added to them, or none if it's refused.
pub fn after_adding(known: [Post], text: Str, now: Moment) -> List<Post>? {
  paste = read_paste(text, now, known: known)
  if paste.problem() is none { paste.merged().posts } else { none }
}

pub fn add_to(edit board: Board, text: Str, now: Moment = saturday()) -> Paste {
  paste = read_paste(text, now, known: board.thread.posts())
  merged = paste.merged()
  board.revise(merged.posts, merged.places)
  paste
}

// Writes out posts such as "a 9:00; b#2 9:10; #3* 9:20". A name is a post's author and its words.
// One with only a number is by Al, and says its number. A "*" is added to the words, as an edit.
// What follows goes in place of the "_" in `when`.
pub fn page(posts: Str, when: Str = "_") -> Text {
  texts = posts.split_text("; ").list().map(post => {
    (label, own_time) = post.cut(' ')
    (name, number) = label.trim_suffix("*").cut('#')
    mark: Text = if number is some(it) { "#{it} " } else { "" }
    (author, words) = if name.is_empty() { ("Al", mark.trim()) } else { (name, name) }
    ending = if label.ends_with("*") { "*" } else { "" }
    "{mark}{author} - {when.replace("_", own_time else "")}\n{words}{ending}"
  })

  texts.join("\n\n")
}

// The thread that the steps make, if each is `pause` after the one before it. A step of several
// lines is pasted as it is. One such as "b = Jan 9, 2027 9:30" corrects the post that says "b", and
// any other is pasted as a `page`.
pub fn thread_after(steps: [Str], now: Moment = saturday(), pause: Duration = 0s) -> List<Post> {
  take_steps(steps, now, pause) else panic("it's refused")
}

// Each of that thread's posts' words, or "refused" if a paste is.
pub fn words_after(steps: [Str], now: Moment = saturday()) -> Text {
  posts = take_steps(steps, now, 0s) else return "refused"
  posts.map(post => post.body).join(" ")
}

fn take_steps(steps: [Str], now: Moment, pause: Duration) -> List<Post>? {
  var board = Board("Main")
  for turn, step in steps {
    if not step.has('\n') and step.cut_text(" = ") is (words, some(typed)) {
      posts = board.thread.posts()
      at = posts.find_where(it => it.body == words) else panic("there's no such post")
      _ = board.correct_time(at, typed, read_typed_time(typed, posts))
    } else {
      text: Text = if step.has('\n') { step } else { page(step) }
      if add_to(edit board, text, now: now + pause * turn).problem() is not none { return none }
    }
  }

  board.thread.posts()
}

// Post 0 is the oldest, and each post says its position. It's first, or last if `is_reversed`.
pub fn page_at(times: [Text], is_reversed: Bool = false, is_numbered: Bool = false) -> Text {
  posts = List.filled_by(
    times.size,
    at => "{if is_numbered { "#{at + 1} " } else { "" }}Al - {times[at]}\n{at}",
  )
  (if is_reversed { posts.reversed() } else { posts }).join("\n\n")
}

// Such as "04-28 05-03".
pub fn days_of(posts: [Post]) -> Text {
  posts.map(post => Text(time.format(post.moment)[5..10])).join(" ")
}

// What a moderator might do. The numbers are wrapped to fit the board.
pub type Step =
  | add(quotes: u8, also_quotes: u8?)
  | place(at: u8, parent: u8)
  | detach(at: u8)
  | reset(at: u8)
  | lift(at: u8)
  | move(at: u8, beside: u8)
  | merge(at: u8)

pub fn board_after(steps: [Step]) -> Board {
  var board = board_of([0, 1, 0, 1, 3, 2])
  for step in steps { try_step(edit board, step) }
  board
}

// A step that the board refuses does nothing.
pub fn try_step(edit board: Board, step: Step) {
  take_step(edit board, step) catch Refusal(_) {}
}

fn take_step(edit board: Board, step: Step) {
  size = board.size()
  match step {
    :add(first, second) => {
      more = if second is some(other) { "\n> word{other % size}" } else { "" }
      post = post_of("Bob: > word{first % size}\nword{size}{more}", size)
      board.add(Post { ..post, moment: board.post(size - 1).moment + 1m })
    }
    :place(at, parent) => board.place_beneath(at % size, parent % size)
    :detach(at) => board.reparent(at % size, :unattached)
    :reset(at) => board.reparent(at % size, :inferred)
    :lift(at) => _ = board.lift_out(at % size, "Tangent {board.titles.size}")
    :move(at, beside) => board.move_branch(at % size, board.homes[beside % size])
    :merge(at) => if board.homes[at % size] != 0 { board.merge(board.homes[at % size], 0) }
  }
}

const weekday_names = ["Mon", "Tue", "Wed", "Thu", "Fri", "Sat", "Sun"]

// The ways in which forums print a post's time. All but the last two change as the post gets older.
pub type Forum = weekdays | this_year | ages | no_years | in_full

pub fn Forum.prints(self, moment: Moment, now: Moment) -> Text {
  (date, age) = (time.date(moment), now - moment)
  days = Int(time.date(now).day_number()) - Int(date.day_number())
  day = "{time.month_names[date.month - 1]} {date.day}"
  clock = Text(time.format(moment)[11..16])
  match self {
    :no_years => "{day} {clock}"
    :in_full => "{day}, {date.year} {clock}"
    _ if age < 1h => "{age.ms() / 1m.ms()} minutes ago"
    :ages | :this_year if age < 24h => "{age.ms() / 1h.ms()} hours ago"
    :ages if age < 720h => "{age.ms() / 24h.ms()} days ago"
    :ages => "{age.ms() / 720h.ms()} months ago"
    :this_year if date.year == time.date(now).year => day
    :weekdays if days < 2 => "{["Today", "Yesterday"][days]} at {clock}"
    :weekdays if days < 7 => "{weekday_names[date.weekday() - 1]} at {clock}"
    else => "{day}, {date.year}"
  }
}

// Those ways, and others that don't change. Each test draws from the ones that suit it.
pub type Form =
  | forum(Forum)
  | time_of_day
  | with_seconds
  | weekday
  | no_year
  | date
  | month_first
  | day_first

pub fn Form.prints(self, moment: Moment, now: Moment) -> Text {
  (date, clock) = (time.date(moment), Text(time.format(moment)[11..16]))
  match self {
    :forum(forum) => forum.prints(moment, now)
    :time_of_day => clock
    :with_seconds => time.format(moment)[11..19]
    :weekday => "{weekday_names[date.weekday() - 1]} {clock}"
    :no_year => "{time.month_names[date.month - 1]} {date.day}"
    :date => "{date}"
    :month_first => "{date.month}/{date.day}/{date.year}"
    :day_first => "{date.day}/{date.month}/{date.year}"
  }
}

// The forms in which tests draw a post that is pasted more than once.
pub type RepeatedForm = Form where it is :forum(_) | :time_of_day | :with_seconds

pub type Gap = minutes(u8) | hours(u8) | days(u8)
pub type Gaps = List<Gap> where 2 <= it.size <= 7

// The moments of a thread's posts, oldest first, each of which is a gap before the next or `now`.
pub fn moments_before(now: Moment, gaps: [Gap]) -> List<Moment> {
  var moments = List<Moment>()
  for gap in gaps {
    length = match gap {
      :minutes(count) => 1m * Int(count)
      :hours(count) => 1h * Int(count % 48)
      :days(count) => 24h * Int(count % 50)
    }

    moments.insert(0, (moments.first() else now) - length)
  }

  moments
}

pub const top_page = """
  Kettle Pass
  Ann
  Posts: 312
  Post by Ann » Wed Jan 06, 2027 9:00 am

  Is Kettle Pass open to doubles today?
  Top
  Bob
  Joined: Tue Mar 03, 2015 8:10 am
  Re: Kettle Pass
  Post by Bob » Wed Jan 06, 2027 9:10 am

  Chains are required from mile 12.
  Top
  Cy
  Re: Kettle Pass
  Post by Cy » Wed Jan 06, 2027 9:20 am

  Ann wrote: ↑Wed Jan 06, 2027 9:00 am
  Is Kettle Pass open to doubles today?
  No, singles only.
  Top
  """

pub const page_1 = """
  Kettle Pass
  Page 1 of 2

  Ann
  Light Load Member
  Messages: 312
  Jan 6, 2027
  #1
  Is Kettle Pass open to doubles today?
  Like Reply

  Bob
  Road Train Member
  Joined: Mar 3, 2015
  Jan 6, 2027
  #2
  Chains are required from mile 12.

  The plows quit at dusk.
  Reactions: Ann
  Like Reply
  """

pub const page_2 = """
  Kettle Pass
  Page 2 of 2

  Cy
  Bobtail Member
  Jan 6, 2027
  #3
  The diner has pie again.
  Like Reply

  Dee
  Road Train Member
  Jan 6, 2027
  #4
  Bob said: ↑
  Chains are required from mile 12.

  The plows quit at dusk.
  Click to expand...
  On the trailer too?
  Like Reply

  Ed
  Bobtail Member
  Jan 7, 2027
  #5
  "The plows quit at dusk" is out of date.
  Like Reply
  """

const authors = ["Ann", "Bob", "Cy", "Dee"]

const remarks = [
  "Is Kettle Pass open to doubles today?",
  "Chains are required from mile 12.",
  "The diner has pie again.",
  "Bob said: ↑\nChains are required from mile 12.\nClick to expand...\nOn the trailer too?",
]

pub const weekday_times = [
  "Monday at 9:00 AM",
  "Tuesday at 9:10 AM",
  "Wednesday at 8:00 AM",
  "Thursday at 1:00 PM",
]

// Some of the posts #1 to #4, with their profiles. `times` has the times of all four.
pub fn profiles(numbers: [Int], times: [Str] = weekday_times) -> Text {
  numbers
    .map(it => "{authors[it - 1]}\nRoad Train Member\n{times[it - 1]}\n#{it}\n{remarks[it - 1]}")
    .join("\n\n")
}

// Some of those posts, with no profiles or numbers. They're ten minutes apart.
pub fn plain_posts(numbers: [Int]) -> Text {
  numbers.map(it => "{authors[it - 1]} - 9:{it - 1}0 am\n{remarks[it - 1]}").join("\n\n")
}

const pass_words = [
  "Is Kettle Pass open?",
  "Chains are required from mile 12.",
  "> Chains are required from mile 12.\nOn the trailer too?",
]

pub const pass_times = ["Jan 6, 2027 9:00 am", "Jan 6, 2027 9:10 am", "Jan 6, 2027 9:20 am"]

// Ann's question, Bob's answer and Cy's quotation of it, or as many of them as there are times.
pub fn pass_posts(times: [Str] = pass_times, is_numbered: Bool = true) -> List<Text> {
  List.filled_by(
    times.size,
    at => "{if is_numbered { "#{at + 1} " } else { "" }}{authors[at]} - {times[at]}\n{pass_words[at]}",
  )
}

pub fn pass_page(times: [Str] = pass_times, is_numbered: Bool = true) -> Text {
  pass_posts(times: times, is_numbered: is_numbered).join("\n\n")
}

// Such as "#1 Ann, #2 Bob, #3 Cy quotes #2". Only an exact quotation is given.
pub fn labels_and_quotations(posts: [Post]) -> Text {
  thread = Thread.of_posts(posts)
  labels = List.filled_by(posts.size, at => match thread.evidence[at].guess {
    some(guess) if guess.basis is :exact =>
      "{posts[at].label()} quotes #{posts[guess.source].mark()}"
    else => posts[at].label()
  })

  labels.join(", ")
}

pub const pass_thread = "#1 Ann, #2 Bob, #3 Cy quotes #2"

// With so few authors and words, many drawn posts are alike.
pub type Speaker = rita | hank
pub type Remark = yes | no
