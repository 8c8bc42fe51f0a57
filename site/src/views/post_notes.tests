import test_tabs { BrowserTab, css, open_tab }
import ../helpers { card, main_title, open_topic, paste_posts, select, topics }

with test_tabs

test "a tangent and the post that it left point at each other, and a pointer can be followed" {
  tab = open_tab("/")
  expect tab.count(css(".pointer")) == 0
  tab.click("Lift out Tire chains")
  expect tab.texts(card(2, ".pointer")) == [
    "Answered by #4 Tuck77 in Tire chains: Speaking of tire chains, are cables legal up there? My company only…",
  ]
  tab.click(card(2, ".pointer"))
  expect tab.texts(css(".selected .post-number")) == ["#4"]
  expect tab.texts(card(4, ".pointer")) == [
    "Answers #2 Old Hank in {main_title}: Seven percent for six miles. Pick your gear at the summit and stay in…",
  ]
}

test "the posts that answer several topics are found" {
  tab = open_tab("/")
  expect tab.texts(card(21, ".notes")) == ["Also answers #7 Flatbed Joe, #15 Priya"]
  for title in ["Tire chains", "Diner and pie", "Parking"] { tab.click("Lift out {title}") }
  expect tab.texts(css(".bridges strong")) == ["#17 Tuck77", "#21 BigRigRita"]
  expect tab.texts(card(21, ".notes")) == ["Answers 3 topics"]
  expect tab.texts(card(21, ".pointer strong")) == ["Diner and pie", "Parking"]
  open_topic(tab, "Parking")
  expect tab.texts(card(15, ".pointer strong")) == ["Tire chains", main_title]
}

const pie = [
  "Ann: Is Kettle Pass open?",
  "Bob: The diner has pie again.",
  "Cy: Bob said:\nThe diner has pie again.\nClick to expand...\nWhat kind of pie?",
  "Dee: Cy said:\nWhat kind of pie?\nClick to expand...\nCherry, mostly.",
  "Eve: Dee said:\nCherry, mostly.\nClick to expand...\nMy favorite.",
]

fn lift_out_of_pie(label: Str) -> BrowserTab {
  tab = open_tab("/")
  paste_posts(tab, pie)
  select(tab, label)
  tab.click("To a new topic")
  tab
}

test "“Click to expand” is in no pointer's extract, and stays in the words" {
  tab = lift_out_of_pie("#3 Cy")
  expect tab.texts(card(2, ".pointer q")) == ["What kind of pie?"]
  tab.click("Export")
  expect tab.has_text(css("pre"), "[Answered by #3 Cy in “From #3 Cy”: What kind of pie?]")
  tab.press("escape")
  open_topic(tab, "From #3 Cy")
  expect tab.texts(css(".words")).count(it => it.contains("Click to expand...")) == 3
  tab.click("Export")
  tab.click("Copy this topic")
  for post in pie[2..] {
    expect tab.copied()?.contains(post.cut_text(": ").1 else post) == true
  }
}

test "“Click to expand” is in no topic's title" {
  expect topics(lift_out_of_pie("#2 Bob")) == ["Untitled thread 1 post", "Pie 4 posts"]
}

test "a post that only quotes has its quotation for an extract, without “Click to expand”" {
  words = "Ann said:\nIs Kettle Pass open?\nClick to expand..."
  tab = open_tab("/")
  paste_posts(tab, ["Ann: Is Kettle Pass open?", "Bob: {words}"])
  select(tab, "#2 Bob")
  tab.click("To a new topic")
  expect tab.texts(card(1, ".pointer q")) == ["Ann said: Is Kettle Pass open?"]
  open_topic(tab, "From #2 Bob")
  tab.click("Export")
  tab.click("Copy this topic")
  expect tab.copied()?.ends_with("\n{words}\n") == true
}
