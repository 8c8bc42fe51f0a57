import ./helpers { after_adding }
import ./paste { read_paste }

const now = Moment.from_ms(1_800_000_000_000)

// Each word is a post of one day, such as "b" or "b#2". The letter is its author and its words.
fn page(posts: Str) -> Text {
  posts.words()
    .list()
    .map(post => "{post[1..]} {post[..1]} - Jan 6, 2027\n{post[..1]}")
    .join("\n\n")
}

fn labels_after(first: Str, second: Str) -> Text {
  posts = after_adding(read_paste(first, now).posts, second, now) else panic("it's refused")
  posts.map(post => "{post.body}{post.mark()}").join(" ")
}

test "ties go by the forum's numbers, then by the paste's order, and then the thread's come first" {
  (first, second, labels) = each(
    ("c#3 a#1", "d#4 b#2", "a1 b2 c3 d4"),
    ("a#1 c#3", "a#1 c#3 b#2", "a1 b2 c3"),
    ("a#1 d#4", "b c#3 e", "a1 bA c3 d4 eB"),
    ("a#1 x d#4", "c#3", "a1 xA c3 d4"),
    ("a#1 b#2 c#3", "x#2", "a1 b2 xA c3"),
    ("a c e", "a b c d e f", "a1 bA c2 dB e3 f4"),
    ("a b c", "c x b", "a1 b2 c3 x4"),
    ("a b", "x y", "a1 b2 x3 y4"),
    ("a b", "x#1 y#7", "a1 b2 xA y7"),
  )
  expect labels_after(page(first), page(second)) == labels
}

test "a time comes before any number" {
  expect labels_after("#2 A - Jan 6 9:00\na\n#3 C - Jan 6 9:20\nc", "#9 B - Jan 6 9:10\nb")
    == "a2 b9 c3"
}

test "words before the first heading go in before the paste's earliest post" {
  first = "A - Jan 6 9:00\na\nB - Jan 6 9:10\nb"
  expect labels_after(first, "Title\nx\n{first}\nC - Jan 6 9:20\nc") == "xA a1 b2 c3"
  expect labels_after(first, "Title\nx\nC - Jan 6 9:05\nc") == "a1 xA cB b2"
}

test "a time of day with no date is still read on from the thread's last post" {
  expect labels_after("A - 9:00\na\nC - 9:20\nc", "B - 9:10\nb") == "a1 c2 b3"
}

test "ties in an older save go by its numbers, if they're plainly the forum's" {
  saved = read_paste(page("a#41 c#43"), now).posts.map(post => Post { ..post, numbering: :counted })
  posts = after_adding(saved, page("b#42"), now) else panic("it's refused")
  expect posts.map(post => post.number) == [41, 42, 43]
}
