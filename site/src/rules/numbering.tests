import ./helpers { after_adding, next_friday, post_of, summary }

// Each of a page's words is a post, with that number or with none.
fn marks_after(known: [Post], pages: [Str]) -> Text {
  var thread = known.list()
  for number, page in pages {
    marks = page.words().list().map(word => word.trim_prefix("-"))
    posts = List.filled_by(marks.size, at => "{marks[at]} Al{number} - 9:00\nPage {number}, {at}")
    thread = after_adding(thread, posts.join("\n"), next_friday()) else panic("it's refused")
  }

  thread.map(post => post.mark()).join(" ")
}

test "posts are counted until the forum's numbers come, and lettered from then on" {
  expect marks_after([], ["- -", "-", "#2", "#7 -", "-", "#8"]) == "1 2 3 4 7 A B 8"
  expect marks_after([], ["#1 #2", "-", "#3"]) == "1 2 A 3"
}

test "an added number that's taken gives way, and moves no other" {
  expect marks_after([], ["#41 #43", "#43 #44 #44 #45"]) == "41 43 A 44 B 45"
}

test "a thread that was saved with the forum's numbers goes on with them" {
  saved = [Post { ..post_of("Ann: Open?", 0), number: 41 }]
  expect marks_after(saved, ["-", "#42"]) == "41 A 42"
}

test "the letters don't run out" {
  expect marks_after([], ["#1{" -".repeat(28)}"]).ends_with(" Y Z A2 B2")
}

test "the forum's numbers are kept unless they clash" {
  expect summary("#41 A · 7:00\na\nB · 7:05 · #43\nb") == ["#41 A: a", "#43 B: b"]
  expect summary("#41 A · 7:00\na\n#41 B · 7:05\nb") == ["#41 A: a", "#A B: b"]
  expect summary("#43 A · 7:00\na\n#41 B · 7:05\nb") == ["#43 A: a", "#41 B: b"]
}

// A post's number is this much more than the one before it, and it may not have been copied.
data Numbered { step: u8, is_shown: Bool }
data Sheet { has_unsigned: Bool, posts: List<Numbered> } where 1 <= posts.size <= 4
type Sheets = List<Sheet> where 1 <= it.size <= 4

test "the forum's numbers are kept from page to page, and no two posts share a label" (
  sheets: Sheets,
  first: u8,
) {
  // A post says its own number, if it's shown. The first page shows at least one.
  var thread = List<Post>(), number = Int(first % 3) - 1
  for page, sheet in sheets {
    var text = if sheet.has_unsigned { Text("Title\nPage {page}\n") } else { "" }
    for at, post in sheet.posts {
      number += 1 + post.step % 2
      is_shown = post.is_shown or (page == 0 and at == sheet.posts.size - 1)
      mark = if is_shown { Text("#{number}") } else { "" }
      text.add("{mark} Al - Jan 6, 2027 9:{10 + number}\n{mark}\n")
    }

    longer = after_adding(thread, text, next_friday()) else panic("it's refused")
    expect longer.starts_with(thread)
    thread = longer
  }

  expect thread.all(post => not post.body.starts_with("#") or post.label() == "{post.body} Al")
  expect Set.of(thread.map(post => Text(post.label().cut(' ').0))).size == thread.size
}
