import ./helpers { after_adding, next_friday, post_of }

// Each of a page's words is a post, with that number or with none.
fn marks_after(known: [Post], pages: [Str]) -> Text {
  var thread = known.list()
  for number, page in pages {
    marks = page.words().list().map(word => word.trim_prefix("-"))
    posts = List.filled_by(marks.size, at => "{marks[at]} Al{number} - 9:00\nPage {number}, {at}")
    thread = after_adding(thread, posts.join("\n"), next_friday()) else panic("it's refused")
  }

  thread.map(post => post.mark()).join(" ")
}

test "posts are counted until the forum's numbers come, and lettered from then on" {
  expect marks_after([], ["- -", "-", "#2", "#7 -", "-", "#8"]) == "1 2 3 4 7 A B 8"
  expect marks_after([], ["#1 #2", "-", "#3"]) == "1 2 A 3"
}

test "an added number that's taken gives way, and moves no other" {
  expect marks_after([], ["#41 #43", "#43 #44 #44 #45"]) == "41 43 A 44 B 45"
}

test "a thread that was saved with the forum's numbers goes on with them" {
  saved = [Post { ..post_of("Ann: Open?", 0), number: 41 }]
  expect marks_after(saved, ["-", "#42"]) == "41 A 42"
}

test "the letters don't run out" {
  expect marks_after([], ["#1{" -".repeat(28)}"]).ends_with(" Y Z A2 B2")
}
