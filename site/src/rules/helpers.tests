import time
import ./board { Board, Refusal }
import ./paste { read_paste }
import ./post { Post }
import ./thread { Thread }

// Each line is "Author: words". The posts are ten minutes apart.
pub fn thread_of(lines: [Str]) -> Thread {
  var thread = Thread()
  for at, line in lines { thread.add(post_of(line, at)) }
  thread
}

pub fn post_of(line: Str, at: Int) -> Post {
  (author, body) = line.cut_text(": ")
  moment = Moment.from_ms(0) + 10m * at
  Post { number: at + 1, author, stamp: "{at}:00", moment, body: body else "" }
}

// A board on which each post quotes the one whose position is given for it.
pub fn board_of(parents: [Int]) -> Board {
  var board = Board("Main")
  board.add(post_of("Ann: word0", 0))
  for at, parent in parents {
    board.add(post_of("Ann: > word{parent}\nword{at + 1}", at + 1))
  }

  board
}

// The thread's posts once the text has been added to them, or none if it's refused.
pub fn after_adding(known: [Post], text: Str, now: Moment) -> List<Post>? {
  paste = read_paste(text, now, known: known)
  if paste.problem() is none { paste.merged().posts } else { none }
}

// What a moderator might do. The numbers are wrapped to fit the board.
pub type Step =
  | add(quotes: u8, also_quotes: u8?)
  | place(at: u8, parent: u8)
  | detach(at: u8)
  | reset(at: u8)
  | lift(at: u8)
  | move(at: u8, beside: u8)
  | merge(at: u8)

pub fn board_after(steps: [Step]) -> Board {
  var board = board_of([0, 1, 0, 1, 3, 2])
  for step in steps { try_step(edit board, step) }
  board
}

// A step that the board refuses does nothing.
pub fn try_step(edit board: Board, step: Step) {
  take_step(edit board, step) catch Refusal(_) {}
}

fn take_step(edit board: Board, step: Step) {
  size = board.size()
  match step {
    :add(first, second) => {
      more = if second is some(other) { "\n> word{other % size}" } else { "" }
      post = post_of("Bob: > word{first % size}\nword{size}{more}", size)
      board.add(Post { ..post, moment: board.post(size - 1).moment + 1m })
    }
    :place(at, parent) => board.place_beneath(at % size, parent % size)
    :detach(at) => board.reparent(at % size, :unattached)
    :reset(at) => board.reparent(at % size, :inferred)
    :lift(at) => _ = board.lift_out(at % size, "Tangent {board.titles.size}")
    :move(at, beside) => board.move_branch(at % size, board.homes[beside % size])
    :merge(at) => if board.homes[at % size] != 0 { board.merge(board.homes[at % size], 0) }
  }
}

// The ways in which forums print a post's time. All but the last two change as the post gets older.
pub type Forum = weekdays | this_year | ages | no_years | in_full

pub fn Forum.prints(self, moment: Moment, now: Moment) -> Text {
  (date, age) = (time.date(moment), now - moment)
  days = Int(time.date(now).day_number()) - Int(date.day_number())
  day = "{time.month_names[date.month - 1]} {date.day}"
  clock = Text(time.format(moment)[11..16])
  match self {
    :no_years => "{day} {clock}"
    :in_full => "{day}, {date.year} {clock}"
    _ if age < 1h => "{age.ms() / 1m.ms()} minutes ago"
    :ages | :this_year if age < 24h => "{age.ms() / 1h.ms()} hours ago"
    :ages if age < 720h => "{age.ms() / 24h.ms()} days ago"
    :ages => "{age.ms() / 720h.ms()} months ago"
    :this_year if date.year == time.date(now).year => day
    :weekdays if days < 2 => "{["Today", "Yesterday"][days]} at {clock}"
    :weekdays if days < 7 =>
      "{["Mon", "Tue", "Wed", "Thu", "Fri", "Sat", "Sun"][date.weekday() - 1]} at {clock}"
    else => "{day}, {date.year}"
  }
}

pub type Gap = minutes(u8) | hours(u8) | days(u8)
pub type Gaps = List<Gap> where 2 <= it.size <= 7

// The moments of a thread's posts, oldest first, each of which is a gap before the next or `now`.
pub fn moments_before(now: Moment, gaps: [Gap]) -> List<Moment> {
  var moments = List<Moment>()
  for gap in gaps {
    length = match gap {
      :minutes(count) => 1m * Int(count)
      :hours(count) => 1h * Int(count % 48)
      :days(count) => 24h * Int(count % 50)
    }

    moments.insert(0, (moments.first() else now) - length)
  }

  moments
}

pub const top_page = """
  Kettle Pass
  Ann
  Posts: 312
  Post by Ann » Wed Jan 06, 2027 9:00 am

  Is Kettle Pass open to doubles today?
  Top
  Bob
  Joined: Tue Mar 03, 2015 8:10 am
  Re: Kettle Pass
  Post by Bob » Wed Jan 06, 2027 9:10 am

  Chains are required from mile 12.
  Top
  Cy
  Re: Kettle Pass
  Post by Cy » Wed Jan 06, 2027 9:20 am

  Ann wrote: ↑Wed Jan 06, 2027 9:00 am
  Is Kettle Pass open to doubles today?
  No, singles only.
  Top
  """

pub const page_1 = """
  Kettle Pass
  Page 1 of 2

  Ann
  Light Load Member
  Messages: 312
  Jan 6, 2027
  #1
  Is Kettle Pass open to doubles today?
  Like Reply

  Bob
  Road Train Member
  Joined: Mar 3, 2015
  Jan 6, 2027
  #2
  Chains are required from mile 12.

  The plows quit at dusk.
  Reactions: Ann
  Like Reply
  """

pub const page_2 = """
  Kettle Pass
  Page 2 of 2

  Cy
  Bobtail Member
  Jan 6, 2027
  #3
  The diner has pie again.
  Like Reply

  Dee
  Road Train Member
  Jan 6, 2027
  #4
  Bob said: ↑
  Chains are required from mile 12.

  The plows quit at dusk.
  Click to expand...
  On the trailer too?
  Like Reply

  Ed
  Bobtail Member
  Jan 7, 2027
  #5
  "The plows quit at dusk" is out of date.
  Like Reply
  """

const authors = ["Ann", "Bob", "Cy", "Dee"]

const remarks = [
  "Is Kettle Pass open to doubles today?",
  "Chains are required from mile 12.",
  "The diner has pie again.",
  "Bob said: ↑\nChains are required from mile 12.\nClick to expand...\nOn the trailer too?",
]

pub const weekday_times = [
  "Monday at 9:00 AM",
  "Tuesday at 9:10 AM",
  "Wednesday at 8:00 AM",
  "Thursday at 1:00 PM",
]

// Some of the posts #1 to #4, with their profiles. `times` has the times of all four.
pub fn profiles(numbers: [Int], times: [Str] = weekday_times) -> Text {
  numbers
    .map(it => "{authors[it - 1]}\nRoad Train Member\n{times[it - 1]}\n#{it}\n{remarks[it - 1]}")
    .join("\n\n")
}

// Some of those posts, with no profiles or numbers. They're ten minutes apart.
pub fn plain_posts(numbers: [Int]) -> Text {
  numbers.map(it => "{authors[it - 1]} - 9:{it - 1}0 am\n{remarks[it - 1]}").join("\n\n")
}

// It's 1 pm on January 9, 2027.
pub fn saturday() -> Moment {
  time.parse("2027-01-09T13:00:00Z") else panic("not a moment")
}

const pass_words = [
  "Is Kettle Pass open?",
  "Chains are required from mile 12.",
  "> Chains are required from mile 12.\nOn the trailer too?",
]

pub const pass_times = ["Jan 6, 2027 9:00 am", "Jan 6, 2027 9:10 am", "Jan 6, 2027 9:20 am"]

// Ann's question, Bob's answer and Cy's quotation of it, or as many of them as there are times.
pub fn pass_posts(times: [Str] = pass_times, is_numbered: Bool = true) -> List<Text> {
  List.filled_by(
    times.size,
    at => "{if is_numbered { "#{at + 1} " } else { "" }}{authors[at]} - {times[at]}\n{pass_words[at]}",
  )
}

pub fn pass_page(times: [Str] = pass_times, is_numbered: Bool = true) -> Text {
  pass_posts(times: times, is_numbered: is_numbered).join("\n\n")
}

// Such as "#1 Ann, #2 Bob, #3 Cy quotes #2". Only an exact quotation is given.
pub fn labels_and_quotations(posts: [Post]) -> Text {
  thread = Thread.of_posts(posts)
  labels = List.filled_by(posts.size, at => match thread.evidence[at].guess {
    some(guess) if guess.basis is :exact =>
      "{posts[at].label()} quotes #{posts[guess.source].mark()}"
    else => posts[at].label()
  })

  labels.join(", ")
}

pub const pass_thread = "#1 Ann, #2 Bob, #3 Cy quotes #2"
