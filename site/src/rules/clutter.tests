import ./paste { read_paste }

const now = Moment.from_ms(1_800_000_000_000)

// The title, each post, and the lines that are set aside.
fn parts(text: Str, is_plain: Bool = false) -> (Text, List<Text>, List<Text>) {
  paste = read_paste(text, now, is_plain: is_plain)
  (paste.title, paste.posts.map(post => "{post.label()}: {post.body}"), paste.set_aside)
}

test "a page's number is set aside anywhere before the first heading" {
  page: Text = each("Page 3 of 3", " page\u{a0}12 of 1,204 ")
  opening = each(
    "{page}\nTitle\nIs it\nopen?",
    "Title\n{page}\nIs it\nopen?",
    "Title\nIs it\n{page}\nopen?",
  )
  expect parts("{opening}\nAl - 9:00\nPage 1 of 2")
    == ("Title", ["#1 Unknown: Is it\nopen?", "#2 Al: Page 1 of 2"], [page])
}

test "other words about pages are kept, and so is everything in plain text" {
  line = each("Page 3 of the manual", "See page 3 of 3", "Page 3")
  expect parts("Title\n{line}\nAl - 9:00\nYes.")
    == ("Title", ["#1 Unknown: {line}", "#2 Al: Yes."], [])
  expect parts("Title\nPage 3 of 3\nAl - 9:00\nYes.", is_plain: true)
    == ("Title", ["#1 Unknown: Page 3 of 3", "#2 Al: Yes."], [])
}
