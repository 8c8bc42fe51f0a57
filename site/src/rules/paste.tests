import ./helpers { next_friday, summary }

test "posts are put in order of time, and ties keep their order" {
  expect summary("C - Jan 9 7:00\nc\nA - Jan 8 7:00\na\nB - Jan 8 7:00\nb")
    == ["#1 A: a", "#2 B: b", "#3 C: c"]
  expect summary("[9:04] E: e\n[9:03] D: d\n[9:03] C: c\n[9:02] B: b\n[9:01] A: a")
    == ["#1 A: a", "#2 B: b", "#3 C: c", "#4 D: d", "#5 E: e"]
}

test "posts that are added from a newest-first page are put in order, however few are new" {
  before = "[9:04] D: d\n[9:03] C: c\n[9:02] B: b\n[9:01] A: a"
  known = read_paste(before, next_friday()).posts
  more = read_paste("[9:06] F: f\n[9:05] E: e\n{before}", next_friday(), known: known)
  expect more.posts.map(post => (post.body, post.moment - known[0].moment))
    == [("e", 4m), ("f", 5m)]
}

test "no text makes the reading of a paste panic" (text: Text) {
  _ = read_paste("{text}\nA - 7:00\n{text}", next_friday())
}
