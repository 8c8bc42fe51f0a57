import ./helpers { next_friday, page_1, top_page }
import ./paste { read_paste }
import ./words { words_of }

// The title, each post, and the lines that are set aside.
fn parts(text: Str, is_plain: Bool = false) -> (Text, List<Text>, List<Text>) {
  paste = read_paste(text, next_friday(), is_plain: is_plain)
  (paste.title, paste.posts.map(post => "{post.label()}: {post.body}"), paste.set_aside)
}

test "a page's number is set aside anywhere before the first heading" {
  page: Text = each("Page 3 of 3", " page\u{a0}12 of 1,204 ")
  opening = each(
    "{page}\nTitle\nIs it\nopen?",
    "Title\n{page}\nIs it\nopen?",
    "Title\nIs it\n{page}\nopen?",
  )
  expect parts("{opening}\nAl - 9:00\nPage 1 of 2")
    == ("Title", ["#1 Unknown: Is it\nopen?", "#2 Al: Page 1 of 2"], [page])
}

test "words that only resemble a page's number are kept, and so is everything in plain text" {
  line = each("Page 3 of the manual", "See page 3 of 3", "Page 3")
  expect parts("Title\n{line}\nAl - 9:00\nYes.")
    == ("Title", ["#1 Unknown: {line}", "#2 Al: Yes."], [])
  expect parts("Title\nPage 3 of 3\nAl - 9:00\nYes.", is_plain: true)
    == ("Title", ["#1 Unknown: Page 3 of 3", "#2 Al: Yes."], [])
}

const chains = "Chains are required from mile 12."

test "on a Top page, all is set aside from each post's last “Top” to the next heading" {
  words: Text = each(chains, "Which bunk?\nTop", "News:\n\nClosed - 6:15\n-- \nBob's Hauling")
  (title, posts, aside) = parts(top_page.replace(chains, words).replace(" » ", each(" » ", " on ")))
  expect title == "Kettle Pass"
    and posts == [
      "#1 Ann: Is Kettle Pass open to doubles today?",
      "#2 Bob: {words}",
      "#3 Cy: Ann wrote: ↑Wed Jan 06, 2027 9:00 am\nIs Kettle Pass open to doubles today?\nNo, singles only.",
    ]
  expect aside.join("|")
    == "Ann|Posts: 312|Top|Bob|Joined: Tue Mar 03, 2015 8:10 am|Re: Kettle Pass|Top|Cy|Re: Kettle Pass|Top"
}

test "a Top page's headings are found, however many lines of its profiles have a colon" {
  profile = "Posts: 312\nLocation: Boise\nTruck: Kenworth"
  expect parts("Title\n{profile}\nPost by Al on Jan 6, 2027\nYes.\nTop")
    == ("Title", ["#1 Al: Yes."], ["Posts: 312", "Location: Boise", "Truck: Kenworth", "Top"])
}

test "a Top page's first line is its title, unless it's the first author or heading" {
  post = "Post by Al » 9:00\nYes.\nTop"
  expect parts(post) == ("", ["#1 Al: Yes."], ["Top"])
  expect parts("Al\nPosts: 3\n{post}") == ("", ["#1 Al: Yes."], ["Al", "Posts: 3", "Top"])
  long = "Open? ".repeat(30).trim()
  expect parts("{long}\n{post}") == (long, ["#1 Al: Yes."], ["Top"])
}

test "Top applies only if most of the posts are in it, and the others are still posts" {
  (al, bo) = ("Post by Al » 9:00\nYes.\nTop", "Post by Bo » 9:10\nNo.\nTop")
  other = each("Cy - 9:20\nIcy.", "Post by Cy » 9:20\nIcy.")
  expect parts("{al}\n{bo}\n{other}")
    == ("", ["#1 Al: Yes.", "#2 Bo: No.", "#3 Cy: Icy."], ["Top", "Top"])
  expect parts("{al}\n{other}") == ("", ["#1 Al: Yes.\nTop", "#2 Cy: Icy."], [])
}

test "a profile gives the author, and the rest of it is set aside with the buttons" {
  (title, posts, aside) = parts(page_1)
  expect title == "Kettle Pass"
    and posts == [
      "#1 Ann: Is Kettle Pass open to doubles today?",
      "#2 Bob: {chains}\n\nThe plows quit at dusk.",
    ]
  expect aside.join("|")
    == "Page 1 of 2|Light Load Member|Messages: 312|Like Reply|Road Train Member|Joined: Mar 3, 2015|Reactions: Ann|Like Reply"
  expect read_paste(page_1, next_friday(), is_plain: true).posts.map(post => post.author)
    == ["Unknown", "Messages", "Joined", "Reactions"]
}

test "the first profile may begin the paste, or follow the page's number" {
  post = "Al\nJoined\nMar 3, 2015\nToday at 9:00 (edited)\n#1,204\nYes."
  expect parts(post) == ("", ["#1204 Al: Yes."], ["Joined", "Mar 3, 2015"])
  expect parts("Title\nLog in\nPage 2 of 2\n{post}")
    == ("Title", ["#1204 Al: Yes."], ["Log in", "Page 2 of 2", "Joined", "Mar 3, 2015"])
}

test "with no blank line above a profile, or no name, its lines stay in the post before" {
  between = each("\nBo\nMember", "\n\nGot chains?\nMember", "\n\nBo\nMember\n")
  expect parts("Al\nJan 6\n#1\nOpen?{between}\nJan 6 (edited)\n#2\nYes.")
    == ("", ["#1 Al: Open?{between.trim_end()}", "#2 Unknown: Yes."], [])
}

test "only a post's closing lines are set aside, and never its first" {
  (words, closing) = each(
    ("Like", "Like Reply"),
    ("Reactions: mixed.", "Reactions: Bo and Cy\n\nLike · Quote · Share\nReport"),
    ("Yes.\nLike Reply\n-- \nAl's Hauling", "Reply"),
    ("Yes.\nReply soon", "Share"),
    ("Yes.\nReport!", "Share"),
    ("[quote]\nOpen?\n[/quote]", "Share"),
    ("Roads: icy\nWind: strong\nClosed - 6:15\nOpen - 9:15", "Share"),
  )
  (_, posts, aside) = parts("Al\nJan 6\n#1\n\n{words}\n{closing}\n")
  expect posts == ["#1 Al: {words}"] and aside.join("\n") == closing.replace("\n\n", "\n")
}

test "Profiles applies only if most of the posts are in it" {
  text = each(
    "Al - 9:00\nThe bus:\n\nExpress\n6:15\n#12\nReply",
    "Title\nAl - 9:00\nOpen?\nBo - 9:10\nThe bus:\n\nExpress\n6:15\n#12\nReply",
    "Al\nJan 6\n#1\nOpen?\nReply\n\nBo\nJan 6\nYes.",
    "Al\nMember\nJan 6\n#1\nOpen?\nReply\n\nBo - Jan 6\nYes.",
    "Al: Open?\nBo: The bus:\n6:15\n#12\nReply",
  )
  expect parts(text) == parts(text, is_plain: true)
}

type Drawn =
  | name
  | detail
  | words
  | blank
  | page
  | buttons
  | reactions
  | top
  | post_by
  | numbered_time
  | ruled

// Every word that ends in "x" is used just once.
fn Drawn.written(self, at: Int) -> Text {
  match self {
    :name => "Al{at}x"
    :detail => "Joined: year{at}x"
    :words => "Is road{at}x open?"
    :blank => " "
    :page => "Page {at} of 99"
    :buttons => "Like Reply"
    :reactions => "Reactions: Al{at}x"
    :top => "Top"
    :post_by => "Post by Al{at}x » Jan 6, 2027"
    :numbered_time => "Jan 6, 2027\n#{at}"
    :ruled => "Al{at}x - Jan 6, 2027"
  }
}

// The words that no heading has, apart from its name.
fn counted_words(text: Str) -> List<Text> {
  words_of(text)
    .map(word => word.key)
    .filter(it => it.ends_with("x") or it is "top" | "like" | "page")
    .sorted()
}

test "each line is in the title, a heading, one post or the lines that are set aside" (
  lines: List<Drawn>,
) {
  // Without one kind of heading or the other, a forum's layout applies more often.
  left_out = each(Drawn.post_by, :numbered_time, :ruled)
  text = List
    .filled_by(lines.size, at => if lines[at] == left_out {
      Text("Top")
    } else {
      lines[at].written(at)
    })
    .join("\n")
  paste = read_paste(text, next_friday())
  if paste.posts.is_empty() { return }
  found = [paste.title] + paste.posts.map(post => "{post.author} {post.body}") + paste.set_aside
  expect counted_words(found.join(" ")) == counted_words(text)
  expect paste.posts.all(post => post.is_unsigned() or text.contains(post.body))
}
