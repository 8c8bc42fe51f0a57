import ./board { Board }
import ./helpers { Speaker, Step, after_adding, next_friday, page, thread_after, try_step }
import ./paste { read_paste }

// The posts are all of one day, and have no time of day.
fn tied(posts: Str) -> Text { page(posts, when: "Jan 6, 2027") }

// Each post's words and then its number or letter, as in "a1 bA".
fn labels_after(first: Str, second: Str) -> Text {
  thread_after([first, second]).map(post => "{post.body}{post.mark()}").join(" ")
}

test "ties go by the forum's numbers, then by the paste's order, and then the thread's come first" {
  (first, second, labels) = each(
    ("c#3; a#1", "d#4; b#2", "a1 b2 c3 d4"),
    ("a#1; c#3", "a#1; c#3; b#2", "a1 b2 c3"),
    ("a#1; d#4", "b; c#3; e", "a1 bA c3 d4 eB"),
    ("a#1; x; d#4", "c#3", "a1 xA c3 d4"),
    ("a#1; b#2; c#3", "x#2", "a1 b2 c3 xA"),
    ("a; c; e", "a; b; c; d; e; f", "a1 bA c2 dB e3 f4"),
    ("a; b; c", "c; x; b", "a1 b2 c3 x4"),
    ("a; b", "x; y", "a1 b2 x3 y4"),
    ("a; b", "x#1; y#7", "a1 b2 xA y7"),
  )
  expect labels_after(tied(first), tied(second)) == labels
}

test "a time comes before any number, unless it can be read to fit" {
  (day, labels) = each(("Jan 6, 2027", "a2 b9 c3"), ("Jan 6", "a2 c3 b9"))
  expect labels_after("#2 A - {day} 9:00\na\n#3 C - {day} 9:20\nc", "#9 B - {day} 9:10\nb")
    == labels
}

test "words before the first heading go in before the paste's earliest post" {
  first = "A - Jan 6 9:00\na\nB - Jan 6 9:10\nb"
  expect labels_after(first, "Title\nx\n{first}\nC - Jan 6 9:20\nc") == "xA a1 b2 c3"
  expect labels_after(first, "Title\nx\nC - Jan 6 9:05\nc") == "a1 xA cB b2"
}

test "with nothing to place it by, a time of day is read on from the thread's last post" {
  expect labels_after("A - 9:00\na\nC - 9:20\nc", "B - 9:10\nb") == "a1 c2 b3"
}

test "ties in an older save go by its numbers, if they're plainly the forum's" {
  saved = read_paste(tied("a#41; c#43"), next_friday()).posts
    .map(post => Post { ..post, numbering: :counted })
  posts = after_adding(saved, tied("b#42"), next_friday()) else panic("it's refused")
  expect posts.map(post => post.number) == [41, 42, 43]
}

type Remark = yes | no | quotes(u8)

// With so few authors, words and days, many posts differ only in their numbers.
data Posted { speaker: Speaker, remark: Remark, is_next_day: Bool, skips_number: Bool }
type Posts = List<Posted> where 2 <= it.size <= 9

// A page has some of the posts, and is followed by something that the moderator does.
data Copied { from: u8, size: u8, is_newest_first: Bool, step: Step }
type Copies = List<Copied> where 1 <= it.size <= 6

fn written(posts: [Posted], has_profiles: Bool) -> List<Text> {
  var texts = List<Text>(), day = 1, number = 0
  for at, post in posts {
    day += if post.is_next_day { 1 } else { 0 }
    number += if post.skips_number { 2 } else { 1 }
    words: Text = match post.remark {
      :quotes(other) => "> road{Int(other) % (at + 1)} open\nIs road{at} open?"
      else => if post.remark is :yes { "Yes." } else { "No." }
    }

    texts.push(
      if has_profiles {
        "{post.speaker.name}\nMember\nJan {day}, 2027\n#{number}\n{words}\nLike Reply"
      } else {
        "#{number} {post.speaker.name} - Jan {day}, 2027\n{words}"
      }
    )
  }

  texts
}

// What the moderator has made of each post, by its label.
fn work_on(board: Board) -> List<Text> {
  board.positions().map(at => {
    choice: Text = match board.choices[at] {
      :beneath(parent) => board.post(parent).label()
      :unattached => "none"
      :inferred => "guess"
    }

    "{board.post(at).label()} in {board.homes[at]} under {choice}"
  })
}

test "numbered pages give one thread in any order, and adding one undoes no work" (
  posts: Posts,
  copies: Copies,
) {
  set_time_limit(120s)
  texts = written(posts, each(true, false))
  var board = Board("Main"), is_copied = List.filled(texts.size, false)
  for copied in copies {
    from = Int(copied.from) % texts.size
    to = min(from + 1 + copied.size % 4, texts.size)
    is_copied[from..to].fill(true)
    sheet = if copied.is_newest_first { texts[from..to].reversed() } else { texts[from..to].list() }
    text = "Title\nPage 1 of 9\n\n{sheet.join("\n\n")}"
    (merged, before) =
      (read_paste(text, next_friday(), known: board.thread.posts()).merged(), work_on(board))
    board.revise(merged.posts, merged.places)
    expect work_on(board).filter(it => before.has(it)) == before
    if copied.step is not :add(_, _) { try_step(edit board, copied.step) }
  }

  all = List.filled_by(texts.size, at => at).filter(at => is_copied[at]).map(at => texts[at])
  var at_once = Board("Main")
  at_once.add_all(read_paste(all.join("\n\n"), next_friday()).posts)
  expect board.size() == all.size and board.thread == at_once.thread
}

test "whichever posts were missed, pasting the whole thread puts it in the paste's order" (
  posts: List<(Speaker, Bool, Bool)>,
) {
  var all = List<Text>(), first = List<Text>(), minute = 10
  for at, (speaker, is_later, was_missed) in posts.first_items(12) {
    minute += if is_later { 1 } else { 0 }
    all.push("{speaker.name} - Jan 6, 2027 9:{minute}\n{at}")
    if not was_missed { first.push(all[at]) }
  }

  known = read_paste(first.join("\n"), next_friday()).posts
  thread = read_paste(all.join("\n"), next_friday(), known: known).merged().posts
  expect thread.map(post => post.body) == List.filled_by(all.size, at => Text("{at}"))
  expect thread.filter(post => known.has(post)) == known
}
