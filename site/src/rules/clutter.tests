import ./helpers { top_page }
import ./paste { read_paste }

const now = Moment.from_ms(1_800_000_000_000)

// The title, each post, and the lines that are set aside.
fn parts(text: Str, is_plain: Bool = false) -> (Text, List<Text>, List<Text>) {
  paste = read_paste(text, now, is_plain: is_plain)
  (paste.title, paste.posts.map(post => "{post.label()}: {post.body}"), paste.set_aside)
}

test "a page's number is set aside anywhere before the first heading" {
  page: Text = each("Page 3 of 3", " page\u{a0}12 of 1,204 ")
  opening = each(
    "{page}\nTitle\nIs it\nopen?",
    "Title\n{page}\nIs it\nopen?",
    "Title\nIs it\n{page}\nopen?",
  )
  expect parts("{opening}\nAl - 9:00\nPage 1 of 2")
    == ("Title", ["#1 Unknown: Is it\nopen?", "#2 Al: Page 1 of 2"], [page])
}

test "other words about pages are kept, and so is everything in plain text" {
  line = each("Page 3 of the manual", "See page 3 of 3", "Page 3")
  expect parts("Title\n{line}\nAl - 9:00\nYes.")
    == ("Title", ["#1 Unknown: {line}", "#2 Al: Yes."], [])
  expect parts("Title\nPage 3 of 3\nAl - 9:00\nYes.", is_plain: true)
    == ("Title", ["#1 Unknown: Page 3 of 3", "#2 Al: Yes."], [])
}

const chains = "Chains are required from mile 12."

test "on a Top page, all is set aside from each post's last “Top” to the next heading" {
  words: Text = each(chains, "Which bunk?\nTop", "News:\n\nClosed - 6:15\n-- \nBob's Hauling")
  (title, posts, aside) = parts(top_page.replace(chains, words).replace(" » ", each(" » ", " on ")))
  expect title == "Kettle Pass"
    and posts == [
      "#1 Ann: Is Kettle Pass open to doubles today?",
      "#2 Bob: {words}",
      "#3 Cy: Ann wrote: ↑Wed Jan 06, 2027 9:00 am\nIs Kettle Pass open to doubles today?\nNo, singles only.",
    ]
  expect aside.join("|")
    == "Ann|Posts: 312|Top|Bob|Joined: Tue Mar 03, 2015 8:10 am|Re: Kettle Pass|Top|Cy|Re: Kettle Pass|Top"
}

test "a Top page's headings are found, however many lines of its profiles have a colon" {
  profile = "Posts: 312\nLocation: Boise\nTruck: Kenworth"
  expect parts("Title\n{profile}\nPost by Al on Jan 6, 2027\nYes.\nTop")
    == ("Title", ["#1 Al: Yes."], ["Posts: 312", "Location: Boise", "Truck: Kenworth", "Top"])
}

test "a Top page's first line is its title, unless it's the first author or heading" {
  post = "Post by Al » 9:00\nYes.\nTop"
  expect parts(post) == ("", ["#1 Al: Yes."], ["Top"])
  expect parts("Al\nPosts: 3\n{post}") == ("", ["#1 Al: Yes."], ["Al", "Posts: 3", "Top"])
  long = "Open? ".repeat(30).trim()
  expect parts("{long}\n{post}") == (long, ["#1 Al: Yes."], ["Top"])
}

test "Top applies only if most of the posts are in it, and the others are still posts" {
  (al, bo) = ("Post by Al » 9:00\nYes.\nTop", "Post by Bo » 9:10\nNo.\nTop")
  other = each("Cy - 9:20\nIcy.", "Post by Cy » 9:20\nIcy.")
  expect parts("{al}\n{bo}\n{other}")
    == ("", ["#1 Al: Yes.", "#2 Bo: No.", "#3 Cy: Icy."], ["Top", "Top"])
  expect parts("{al}\n{other}") == ("", ["#1 Al: Yes.\nTop", "#2 Cy: Icy."], [])
}
