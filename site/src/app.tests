import random
import test_tabs { BrowserTab, css, open_tab }
import ./helpers { card, kettle_pass, link, paste_thread, topics, with_dee }
import ./rules/sample { sample_text }

with test_tabs

test "the sample opens as an outline, with its doubtful links marked" {
  tab = open_tab("/")
  expect tab.texts(css(".post-number")).join(" ")
    == "#1 #2 #4 #5 #8 #11 #17 #18 #10 #14 #24 #3 #6 #7 #9 #12 #13 #15 #16 #23 #19 #22 #20 #21"
  expect tab.texts(css(".reply-link.doubtful")) == [
    "maybe to #7 · by timing",
    "maybe to #15 · by timing",
    "maybe to #16 · quotes shared words",
    "maybe to #15 · loosely quotes it",
  ]
  expect tab.attribute(css("li:has(#post-3)"), "aria-level") == "3"
  rails = ".through + .through + .elbow + #post-4, .through + .elbow + #post-9, .tee + #post-2"
  expect tab.count(css(rails)) == 3
}

test "a post shows its quotation, with the credit, and then its own words" {
  tab = open_tab("/")
  expect tab.texts(card(10, "h3")) == ["#10 BigRigRita"]
  expect tab.texts(card(10, ".stamp")) == ["Jan 6, 2027 2:37 pm"]
  expect tab.texts(css("#post-9 cite, #post-9 .words p")) == [
    "Old Hank wrote:",
    "Pick your gear at the summit and stay in it.",
    "Which gear? I've got a ten-speed and a weak jake.",
  ]
}

test "posts can be shown one line each" {
  tab = open_tab("/")
  tab.click("One line each")
  expect tab.count(css(".words")) == 0 and tab.count(css(".gist")) == 24
  expect tab.texts(card(10, ".gist")) == ["Which gear? I've got a ten-speed and a weak jake."]
}

test "only the sample is called a sample" {
  tab = open_tab("/")
  expect tab.is_visible("This is a sample.")
  paste_thread(tab, "Ann - 9:00\nAnyone there?")
  expect not tab.is_visible("This is a sample.")
}

test "the page fits a phone, and the details don't hide the selected post" {
  tab = open_tab("/")
  tab.resize(360, 740)
  tab.click("Review 4 doubts")
  expect not tab.overflows_horizontally(css("html"))
  expect not tab.bounding_box(card(9)).overlaps(tab.bounding_box(css("aside")))
}

// Each post has forty words, and a code word of its own. Every third quotes the one at half its
// number, and the rest leave the page to guess.
fn long_thread(size: Int) -> Text {
  vocabulary = sample_text.words().list().filter(word => word.bytes.all(c => c is 'a'..='z'))
  var text = "A long thread\n\n", rng = random.new(1)
  for number in 1..=size {
    time = Moment.from_ms(1_700_000_000_000) + 7m * number
    text.add("Driver{number % 60} — {time}\n")
    if number % 3 == 0 { text.add("> code{number / 2}\n") }
    words = List.filled_by(40, _ => vocabulary[rng.below(vocabulary.size)])
    text.add("code{number} {words.join(" ")}\n\n")
  }

  text
}

test "a thread of a thousand posts can be worked on" {
  set_time_limit(180s)
  tab = open_tab("/")
  paste_thread(tab, long_thread(1000))
  expect topics(tab) == ["A long thread 1,000 posts"]
  tab.click("Show #999 Driver39")
  expect link(tab, 999) == "to #499 · quotes it"
  expect is_in_window(tab, card(999))
  tab.click("Show #30 Driver30")
  expect link(tab, 30) == "to #15 · quotes it"
  tab.click("To a new topic")
  expect topics(tab).size == 2
  tab.press("n")
  expect tab.is_visible("Yes, keep this link")
  tab.press("y")
  expect tab.is_visible("Reset to the guess")
  tab.click("Show #999 Driver39")
  tab.click("Correct its time")
  tab.type("Date and time", "Jan 1, 2024 9:00 am")
  tab.press("enter")
  expect link(tab, 1000) == "to #499 · quotes it" and is_in_window(tab, card(1000))
  tab.reload()
  expect topics(tab).size == 2
}

fn is_in_window(tab: BrowserTab, target: Str) -> Bool {
  box = tab.bounding_box(target)
  box.y >= tab.bounding_box(css("#reader")).y and box.y + box.height <= 800.0
}

test "a long list of doubts is cut short until it's asked for" {
  tab = open_tab("/")
  paste_thread(tab, "Ann - 9:00\nYes.\nBob - 9:00\nNo.\n".repeat(5))
  expect tab.is_visible("8 doubtful links") and tab.count(css(".post-button")) == 6
  tab.click("Show 2 more")
  expect tab.count(css(".post-button")) == 8
}

test "clicking and typing at random breaks nothing, and loses no post" {
  set_time_limit(240s)
  tab = open_tab("/")
  tab.click("Lift out Parking")
  tab.run_random_steps(80)
  tab.reload()
  counts = tab.texts(css(".topic small")).map(text => text.cut(' ').0.to_int() else 0)
  expect counts.sum() == 24 and tab.count(css(".dot")) == 24
}

test "an exact quotation is found through tags, apostrophes, single marks and an unclosed tag" {
  words = each(
    "> Chains are required from mile 12.\n\nOn the trailer too?",
    `"dont stop" is easy to say.`,
    "What does 'from mile 12' mean for a bobtail?",
    "Use the [quote] button, folks.\n[quote]Don't stop on the grade.[/quote] Agreed.",
  )
  chains = "Chains are [b]required[/b] from mile 12. Don't stop on the grade."
  tab = open_tab("/")
  paste_thread(
    tab,
    with_dee(kettle_pass.replace("Chains are required from mile 12.", chains), words),
  )
  expect link(tab, 4) == "to #2 · quotes it"
  tab.click("Export")
  expect tab.has_text(css("pre"), chains)
}

test "apostrophes that only look like quotation marks quote nothing" {
  tab = open_tab("/")
  paste_thread(tab, with_dee(kettle_pass, "Hang 'em before mile 12, I'm haulin' doubles."))
  expect link(tab, 4).ends_with(" · by timing") and not tab.has_text(card(4), "Also answers")
}

test "a heading that's quoted between tags stays in its post" {
  tab = open_tab("/")
  quotation = "Ann - Jan 6, 2027 9:00 am\nIs Kettle Pass open to doubles today?"
  words = "[quote]\n{quotation}\n[/quote]\nNo, singles only."
  paste_thread(tab, with_dee(kettle_pass, words))
  expect topics(tab) == ["Untitled thread 4 posts"] and link(tab, 4) == "to #1 · quotes it"
  tab.click("Export")
  tab.click("Copy this topic")
  expect tab.copied()?.contains("#4 Dee · Jan 6, 2027 9:30 am · replying to #1 Ann\n{words}\n")
    == true
}

test "“Originally Posted by” leads to the post that's quoted, and stays in the words" {
  tab = open_tab("/")
  words = "Originally Posted by Bob\nChains are required from mile 12.\nOn the trailer too?"
  paste_thread(tab, with_dee(kettle_pass, words))
  expect link(tab, 4) == "to #2 · quotes it"
  expect tab.texts(css("#post-3 cite, #post-3 .words p")).join("\n") == words
  tab.click("Export")
  tab.click("Copy this topic")
  expect tab.copied()?.contains("\n{words}\n") == true
}

const readme: Str = embed "../../README.md"

test "README.md's example gives the export that it shows" {
  blocks = readme.split_text("```text\n").list()[1..].map(it => Text(it.cut_text("```").0))
  [thread, exported] = blocks else panic("it has a thread and an export")
  tab = open_tab("/")
  tab.click("Paste a thread")
  tab.paste("Posts", thread)
  expect tab.is_visible("5 posts by 4 people")
  tab.click("Untangle it")
  expect helpers.shape(tab) == "1 -2 --3 ---4 --5"
  helpers.select(tab, "#3 Cy")
  tab.click("To a new topic")
  tab.click("Export")
  tab.click("Download all")
  file = tab.downloads()[0]
  expect file.name == "kettle-pass.txt" and file.text() == exported
}
