import ./helpers {
  Remark, RepeatedForm, Speaker, after_adding, next_friday, page, saturday, words_after,
}
import ./paste { read_paste }

test "an edit has the author, the time and the place of a post that the paste doesn't repeat" {
  (second, words) = each(
    ("A - 9:00\na\nB - 9:10\nx\nC - 9:20\ny", "a x y"),
    ("A - 9:00\nx\nB - 9:10\ny\nC - 9:20\nc", "x y c"),
    ("A - 9:00\nx\nB - 9:10\nb\nC - 9:20\ny", "x b y"),
    ("B - 9:10\nb\nD - 9:20\nx", "a b c x"),
    ("B - 9:10\nb\nC - 9:21\nx", "a b c x"),
    ("A - 9:00\na\nC - 9:20\nx", "a b c x"),
    ("A - 9:00\na\nB - 9:10\nb\nC - 9:20\nx\nC - 9:20\nc", "a b x c"),
  )
  expect words_after(["A - 9:00\na\nB - 9:10\nb\nC - 9:20\nc", second]) == words
}

test "a paste with no repeats has no edits" {
  first = "A - Jan 6 9:00\na\nB - Jan 6 9:10\nb"
  expect words_after([first, "A - Jan 6 9:00\nx\nB - Jan 6 9:10\ny"]) == "a x b y"
  expect words_after([first, "B - Jan 6 9:10\ny"]) == "a b y"
}

test "of posts that are alike, a repeat is of the one that lines up, or else of the latest" {
  (first, second, words) = each(
    ("B: Yes\nA: a\nB: Yes", "B: No\nA: a\nB: Yes", "No a Yes"),
    ("B: No\nA: a\nB: Yes", "B: Yes\nA: a\nB: Yes", "Yes a Yes"),
    ("B: Yes\nA: a\nB: Yes", "B: Yes\nA: x", "Yes a Yes x"),
    ("B: Yes\nA: a\nB: Yes\nC: c", "B: Yes\nA: x", "Yes x Yes c"),
  )
  expect words_after([first, second]) == words
}

test "a post's place is in the order of time, however the paste has its pages" {
  first = "C - Jan 9 7:00\nc\nA - Jan 8 7:00\na\nB - Jan 8 8:00\nb"
  expect words_after([first, first.replace("\nc", "\nx")]) == "a b x"
}

test "words before the first heading can be edited, and can be the repeat that an edit follows" {
  first = "Title\nPart1/1\nA - 9:00\na"
  expect words_after([first, "Title\nPart1/2\nA - 9:00\na"]) == "Part1/2 a"
  expect words_after([first, "Title\nPart1/1\nA - 9:00\nx"]) == "Part1/1 x"
  expect words_after([first, "Title\nPart2/2\nB - 9:10\nb"]) == "Part1/1 a Part2/2 b"
}

test "of posts that are alike and could be of one time, a repeat is of the closest" {
  first = "B - 24 days ago\nYes\nB - 21 days ago\nYes"
  expect words_after([first, "B - 24 days ago\nYes\nB - 21 days ago\nNo"]) == "Yes No"
}

test "a repeat isn't of the closest post if that would leave one before the thread's first" {
  expect words_after(
    ["B - 32 hours ago\nYes", "B - Jan 13\nYes\nB - Jan 14\nYes"],
    now: next_friday(),
  ) == "Yes Yes"
}

test "repeats are found wherever the paste overlaps the thread" {
  time = each("Jan _, 2027", "Jan _, 2027 9:00")
  (first, second, words) = each(
    ("a 1; c 3; e 5", "b 2; c 3; d 4", "a b c d e"),
    ("b 6; c 6; d 6", "a 6; b 6", "a b c d"),
    ("b 6; d 6", "a 6; b 6; c 6", "a b d c"),
    ("a 6; c 6; d 6", "b 6; c 6", "a b c d"),
    ("a 4; c 6; e 6", "b 5; c 6; d 6", "a b c e d"),
  )
  expect words_after([page(first, when: time), page(second, when: time)]) == words
}

test "a paste with no dates overlaps if it runs into the thread's start, or has an older post" {
  expect words_after(["B: b\nC: c\nD: d", "A: a\nB: b\nC: c"]) == "a b c d"
  expect words_after([page("a 1; c 3; e 5", when: "_:00"), page("x 2; c 3; y 4", when: "_:00")])
    == "a x c y e"
}

test "the next page of a day may say something again, unless its time of day is the same too" {
  (time, words) = each(("Jan _, 2027", "a b c x b y"), ("Jan _, 2027 9:00", "a x b c y"))
  expect words_after([page("a 6; b 6; c 6", when: time), page("x 6; b 6; y 6", when: time)])
    == words
}

test "an edit is found in the middle of a paste that begins with a missed post" {
  first = "B - Jan 6 9:10\nb\nC - Jan 6 9:20\nc\nD - Jan 6 9:30\nd"
  expect words_after([first, "A - Jan 6 9:00\na\nB - Jan 6 9:10\nx\nC - Jan 6 9:20\nc"])
    == "a x c d"
}

test "a post with the number, author and time of one in the thread is that post, even alone" {
  first = "#1 A - Jan 6\na\n#2 B - Jan 6\nb\n#3 B - Jan 6\nc"
  (second, words) = each(
    ("#2 B - Jan 6\nx", "a x c"),
    ("#2 B - Jan 6 9:00\nc", "a c c"),
    ("#2 B - Jan 6\nb", "refused"),
    ("#1 A - Jan 6\nx\n#3 B - Jan 6\ny", "x b y"),
    ("#2 B - Jan 6\nx\n#2 B - Jan 6\nb", "a x b c"),
    ("#2 C - Jan 6\nx", "a b c x"),
    ("#2 B - Jan 7\nx", "a b c x"),
  )
  expect words_after([first, second]) == words
}

test "a number that the page counted isn't the forum's, but one in an older save may be" {
  (number, words) = each((1, "a x"), (41, "x"))
  saved = [Post { ..read_paste("A - Jan 6\na", next_friday()).posts[0], number }]
  posts = after_adding(saved, "#{number} A - Jan 6\nx", next_friday()) else panic("it's refused")
  expect posts.map(post => post.body).join(" ") == words
}

test "posts with different numbers are neither repeats nor edits of each other" {
  first = "#1 A - Jan 6\nYes\n#3 A - Jan 6\nNo"
  expect words_after([first, "#4 A - Jan 6\nNo"]) == "Yes No No"
  expect words_after([first, "#1 A - Jan 6\nYes\n#2 A - Jan 6\nx"]) == "Yes x No"
}

test "posts with different numbers can be repeats if the forum has renumbered them" {
  first = "#1 A - Jan 6\na\n#2 B - Jan 6\nb\n#3 C - Jan 6\nc"
  expect words_after([first, "#1 A - Jan 6\na\n#2 C - Jan 6\nc\n#3 D - Jan 7\nd"]) == "a b c d"
}

test "a copy with no number is a repeat, even if other posts in its paste have numbers" {
  first = "#1 A - Jan 6\na\n#2 B - Jan 6\nb\n#3 B - Jan 6\nc"
  (second, words) = each(
    ("B - Jan 6\nb\n#4 D - Jan 7\nd", "a b c d"),
    ("#2 B - Jan 6\nx\nB - Jan 6\nc", "a x c"),
    ("#2 B - Jan 6\nx\nB - Jan 6\nb", "a x b c"),
    ("#2 B - Jan 6\nx\nB - Jan 6\nb\nD - Jan 6\nd", "a x b c d"),
  )
  posts = after_adding(read_paste(first, next_friday()).posts, second, next_friday())
    else panic("it's refused")
  expect posts.map(post => post.body).join(" ") == words
  expect posts.all(post => post.body != "b" or post.mark() == "2")
}

test "a post that was given a letter doesn't take the place of the one that has its number" {
  expect words_after(["#2 B - Jan 6\nb\n\n#2 B - Jan 6\nx", "#2 B - Jan 6\nx"]) == "refused"
}

// With so few numbers, many are given to several posts. All but one of those get a letter.
data Clashing { number: u8, is_by_ann: Bool, day: u8, says_yes: Bool }
type Sheet = List<Clashing> where 1 <= it.size <= 8

test "no run of a numbered paste goes in again, even if its numbers clash" (
  sheet: Sheet,
  from: u8,
  size: u8,
  form: RepeatedForm,
) {
  posts = sheet.map(it => {
    number = 1 + Int(it.number % 4)
    time = form.prints(saturday() - 24h * Int(it.day % 2), saturday())
    "#{number} {if it.is_by_ann { "Ann" } else { "Bob" }} - {time}\nI'm #{number} of day {it.day % 2}: {it.says_yes}"
  })

  known = read_paste(posts.join("\n\n"), saturday()).posts
  again = posts[Int(from) % posts.size..].first_items(1 + size % 8)
  expect read_paste(again.join("\n\n"), saturday(), known: known).problem() == :nothing_new
}

test "a later paste leaves out the posts that the thread has, and carries on its clock" {
  known = read_paste("A - 23:50\nThanks", next_friday()).posts
  more = read_paste("A - 23:50\nThanks\nA - 0:10\nThanks", next_friday(), known: known)
  expect more.repeats == 1 and more.posts.map(post => post.number) == [2]
  expect more.posts[0].moment - known[0].moment == 20m
}

test "a new post isn't left out because its author has said the same thing before" {
  (before, again) = each(
    ("Rita: Yes.\nHank: Sure?", "Rita: Yes."),
    ("Rita - 6:12\nYes.\nHank - 6:12\nSure?", "Rita - 6:12\nYes."),
  )
  more =
    read_paste("{before}\n{again}", next_friday(), known: read_paste(before, next_friday()).posts)
  expect more.posts.map(post => "{post.label()}: {post.body}") == ["#3 Rita: Yes."]
  expect more.repeats == 2
}

test "words before the first heading are counted if they're left out as a repeat" {
  known = read_paste("Rita - 6:10\nOpen?", next_friday()).posts
  more = read_paste("Kettle Pass\nOpen?\nHank - 6:20\nYes.", next_friday(), known: known)
  expect more.posts.map(post => post.body) == ["Yes."] and more.repeats == 1
}

test "a paste of only new posts keeps one that's the same as an old post" {
  known = read_paste("Rita: Open?\nHank: Yes.\nDan: Icy.", next_friday()).posts
  more = read_paste("Rita: Chains?\nHank: Yes.", next_friday(), known: known)
  expect more.posts.map(post => post.body) == ["Chains?", "Yes."] and more.repeats == 0
}

test "a paste still has its repeats if the thread's first or last post has been edited" {
  known = read_paste("Rita: Open?\nHank: Yes.\nDan: Icy.", next_friday()).posts
  text = each("Rita: Open now?\nHank: Yes.\nDan: Icy.", "Rita: Open?\nHank: Yes.\nDan: Very icy.")
  expect read_paste(text, next_friday(), known: known).repeats == 2
}

test "pasting a thread again as it grows gives the posts that one paste would" (
  remarks: List<(Speaker, Remark)>,
  cut: u8,
) {
  // With so few words and one time, many of the posts are alike.
  posts = remarks.map(((speaker, remark)) => "{speaker.name} - 6:12\n{remark.name}")
  known = read_paste(posts[..cut % (posts.size + 1)].join("\n"), next_friday()).posts
  more = read_paste(posts.join("\n"), next_friday(), known: known)
  expect known + more.posts == read_paste(posts.join("\n"), next_friday()).posts
  expect more.repeats == known.size
}

test "a paste that picks up where the thread ends loses none of its posts" (
  before: List<(Speaker, Remark)>,
  after: List<(Speaker, Remark)>,
) {
  time = each(":", " - 6:12")
  (old_posts, new_posts) =
    (said(before, time) + ["Al{time}\nBye"], ["Al{time}\nHi"] + said(after, time))
  known = read_paste(old_posts.join("\n"), next_friday()).posts
  more = read_paste((new_posts + ["Al{time}\nOh"]).join("\n"), next_friday(), known: known)
  expect more.posts.size == after.size + 2 and more.repeats == 0
}

fn said(remarks: [(Speaker, Remark)], time: Str) -> List<Text> {
  remarks.map(((speaker, remark)) => "{speaker.name}{time}\n{remark.name}")
}
