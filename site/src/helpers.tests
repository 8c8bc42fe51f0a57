import test_tabs { BrowserTab, css }

// The open topic's posts as they're drawn, with a dash for each step in, as in "1 -2 --4 -3".
pub fn shape(tab: BrowserTab) -> Text {
  numbers = tab.texts(css(".post-number"))
  List
    .filled_by(numbers.size, place => {
      level = tab.attribute(css(".outline > li:nth-of-type({place + 1})"), "aria-level")?.to_int()
      "{"-".repeat((level else 0) - 1)}{numbers[place].trim_prefix("#")}"
    })
    .join(" ")
}

// The card of one of the sample's posts.
pub fn card(number: Int, part: Str = "") -> Text { css("#post-{number - 1} {part}") }

// The label is such as "#7 Marisol".
pub fn select(tab: BrowserTab, label: Str) { tab.click("Select {label}") }

pub fn link(tab: BrowserTab, number: Int) -> Text {
  tab.texts(card(number, ".reply-link")).join("")
}

pub fn topics(tab: BrowserTab) -> List<Text> { tab.texts(css(".topic")) }
pub fn open_topic(tab: BrowserTab, title: Str) { tab.click(css(".topic strong", text: title)) }

pub const main_title = "Kettle Pass westbound: open tonight?"

pub fn paste_thread(tab: BrowserTab, text: Str) {
  tab.click("Paste a thread")
  tab.paste("Posts", text)
  tab.click("Untangle it")
}

pub fn begin_adding(tab: BrowserTab, text: Str) {
  tab.click("Paste a thread")
  tab.click("Add to this one")
  tab.paste("Posts", text)
}

// Each line is "Author: words". The posts are five minutes apart, and there are at most ten.
pub fn paste_posts(tab: BrowserTab, lines: [Str]) {
  posts = List.filled_by(lines.size, at => {
    (author, words) = lines[at].cut_text(": ")
    "{author} — Jan 6, 2027 1:{10 + 5 * at} pm\n{words else ""}"
  })

  paste_thread(tab, posts.join("\n\n"))
}

pub const kettle_pass = """
  Ann - Jan 6, 2027 9:00 am
  Is Kettle Pass open to doubles today?

  Bob - Jan 6, 2027 9:10 am
  Chains are required from mile 12.

  Cy - Jan 6, 2027 9:20 am
  The diner has pie again.
  """

// That thread with a fourth post.
pub fn with_dee(thread: Str, words: Str) -> Text {
  "{thread}\n\nDee - Jan 6, 2027 9:30 am\n{words}"
}
