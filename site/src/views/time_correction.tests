import clock { FakeClock }
import test_tabs { BrowserTab, css, open_tab }
import ../helpers { begin_adding, card, link, open_topic, paste_thread, select, shape, topics }
import ../rules/helpers as pages { pass_page, saturday }

with test_tabs
with Clock = FakeClock { ms: saturday().ms() }

const night = """
  #1 Ann - Nov 1, 2026 1:40 am EDT
  Is Kettle Pass open to doubles today?

  #2 Bob - Nov 1, 2026 1:50 am EDT
  Chains are required from mile 12.

  #3 Cy - Nov 1, 2026 1:10 am EST
  > Chains are required from mile 12.
  On the trailer too?

  #4 Dee - Nov 1, 2026 2:30 am EST
  The diner has pie again.
  """

const corrected = "Nov 1, 2026 2:10 am (corrected)"

fn open_with(text: Str) -> BrowserTab {
  tab = open_tab("/")
  paste_thread(tab, text)
  tab
}

// The whole thread, as the map has it.
fn order(tab: BrowserTab) -> Text { tab.texts(css(".dot")).join(" ") }

fn correct(tab: BrowserTab, label: Str, time: Str) {
  select(tab, label)
  tab.click("Correct its time")
  tab.type("Date and time", time)
  tab.click("Correct it")
}

fn open_with_cy_corrected() -> BrowserTab {
  tab = open_with(night)
  expect order(tab) == "3 1 2 4"
  correct(tab, "#3 Cy", "Nov 1, 2026 2:10 am")
  tab
}

fn expect_cy_in_place(tab: BrowserTab) {
  expect order(tab) == "1 2 3 4" and tab.texts(card(3, ".stamp")) == [corrected]
  expect [1, 3, 4].map(it => link(tab, it))
    == ["opens the thread", "to #2 · quotes it", "maybe to #3 · by timing"]
}

test "a corrected post goes to its place, stays selected, and is exported so after a reload too" {
  tab = open_with_cy_corrected()
  expect tab.texts(css(".post.selected h3, .inspector h2")) == ["#3 Cy", "#3 Cy"]
  expect tab.is_visible("Correct its time")
  if each(false, true) { tab.reload() }
  expect_cy_in_place(tab)
  tab.click("Export")
  for format in ["Plain text", "Markdown", "BBCode"] {
    tab.click(format)
    expect tab.has_text(css("pre"), "#3 Cy · {corrected} · replying to #2 Bob")
  }
}

test "one Undo takes a correction back, and Redo makes it again" {
  tab = open_with_cy_corrected()
  tab.click("Undo")
  expect order(tab) == "3 1 2 4" and tab.texts(card(1, ".stamp")) == ["Nov 1, 2026 1:10 am EST"]
  tab.click("Redo")
  expect_cy_in_place(tab)
}

test "a corrected post goes after one that has that very time, and its time is shown as typed" {
  tab = open_with(night)
  correct(tab, "#3 Cy", "2026-11-01 01:50")
  expect order(tab) == "1 2 3 4"
    and tab.texts(card(3, ".stamp")) == ["2026-11-01 01:50 (corrected)"]
}

test "a corrected post stays in its topic, and its pointers are made afresh" {
  tab = open_with_cy_corrected()
  select(tab, "#4 Dee")
  tab.click("To a new topic")
  open_topic(tab, "From #4 Dee")
  correct(tab, "#4 Dee", "Nov 1, 2026 1:45 am")
  expect order(tab) == "1 4 2 3" and shape(tab) == "4"
  expect link(tab, 2) == "to #1 · by timing"
  expect tab.has_text(card(2, ".pointer"), "Answers #1 Ann")
  open_topic(tab, "Untitled thread")
  expect tab.has_text(card(1, ".pointer"), "Answered by #4 Dee")
}

test "a later paste has a corrected post as a repeat, and leaves its time" {
  tab = open_with_cy_corrected()
  begin_adding(tab, "{night}\n\n#5 Eve - Nov 1, 2026 3:00 am EST\nThe lot is full.")
  expect tab.is_visible("1 post by 1 person, not counting 4 that the thread has")
  tab.click("Add the posts")
  expect order(tab) == "1 2 3 4 5" and tab.texts(card(3, ".stamp")) == [corrected]
}

test "a later paste with no numbers repeats or edits a corrected post, and leaves its time" {
  text = night.lines().map(line => if line.starts_with("#") { line[3..] } else { line }).join("\n")
  tab = open_with(text)
  correct(tab, "#1 Cy", "Nov 1, 2026 2:10 am")
  expect tab.texts(css(".post h3")) == ["#2 Ann", "#3 Bob", "#1 Cy", "#4 Dee"]
  tab.reload()
  begin_adding(tab, text)
  expect tab.is_visible("The thread has all of these posts already.")
  tab.type("Posts", text.replace("trailer", "dolly"))
  expect tab.is_visible("1 edit, not counting 3 that the thread has")
  tab.click("Add the posts")
  expect order(tab) == "2 3 1 4" and tab.texts(card(3, ".stamp")) == [corrected]
  expect tab.has_text(card(3), "On the dolly too?")
}

fn expect_refusal(tab: BrowserTab, label: Str, time: Str, reason: Str) {
  before = (order(tab), topics(tab))
  correct(tab, label, time)
  expect tab.texts(css(".inspector [role=alert]")) == [reason]
    and tab.value("Date and time") == time
  expect (order(tab), topics(tab)) == before and not tab.screen().contains("(corrected)")
}

test "a time that can't be taken is refused, with the reason" {
  (time, reason) = each(
    ("soon", "The page can't read that as a date and a time of day."),
    ("2:10 am", "That needs a date, with its year."),
    ("Nov 1, 2026", "That needs a time of day."),
    ("Nov 31, 2026 2:10 am", "That month has no such day."),
    ("", "Type a date with its year, and a time of day."),
  )
  tab = open_with(night)
  expect_refusal(tab, "#3 Cy", time, reason)
  tab.type("Date and time", "Nov 1, 2026 2:10 am")
  expect tab.count(css(".inspector [role=alert]")) == 0
  tab.press("enter")
  expect_cy_in_place(tab)
}

test "a time is refused if it would put a reply before its chosen parent" {
  tab = open_with(night)
  select(tab, "#4 Dee")
  tab.click("Yes, keep this link")
  (label, time) = each(("#4 Dee", "Nov 1, 2026 1:45 am"), ("#2 Bob", "Nov 1, 2026 2:30 am"))
  reason =
    "That would put #4 Dee before #2 Bob, which you chose as its parent. Change that link first."
  expect_refusal(tab, label, time, reason)
}

test "a time is refused if it would have a tangent's post open the thread" {
  tab = open_with(night)
  select(tab, "#1 Ann")
  tab.click("To a new topic")
  reason =
    "That would make #1 Ann the opening post, which stays in the main topic. Move it there first."
  expect_refusal(tab, "#3 Cy", "Nov 1, 2026 2:10 am", reason)
}

test "the field starts with the time in full, and it can be canceled or corrected again" {
  tab = open_with("Ann - Jan 6, 2027 9:00\nOpen?\n\nBob - 13:05\nYes.")
  select(tab, "#2 Bob")
  tab.click("Correct its time")
  expect tab.value("Date and time") == "Jan 6, 2027 1:05 pm" and tab.is_focused("Date and time")
  tab.type("Date and time", "2027-01-06 08:00")
  if each(true, false) { tab.click("Cancel") } else { tab.press("escape") }
  expect tab.texts(css(".stamp")) == ["Jan 6, 2027 9:00", "13:05"]
  expect tab.is_focused("Correct its time")

  correct(tab, "#2 Bob", "2027-01-06 08:00")
  tab.click("Correct its time")
  expect order(tab) == "2 1" and tab.value("Date and time") == "Jan 6, 2027 8:00 am"
  tab.type("Date and time", " Jan 7, 2027 8:00 ")
  tab.press("enter")
  expect tab.texts(css(".stamp")) == ["Jan 6, 2027 9:00", "Jan 7, 2027 8:00 (corrected)"]
}

test "a half-typed time doesn't go to the post that Undo puts in its place" {
  tab = open_with(night)
  paste_thread(tab, "#3 Al - 9:00\nOpen?")
  select(tab, "#3 Al")
  tab.click("Correct its time")
  tab.click("Undo")
  expect tab.texts(css(".inspector h2")) == ["#3 Cy"] and tab.is_visible("Correct its time")
}

test "the sample is still called one when its opening post is corrected" {
  tab = open_tab("/")
  correct(tab, "#1 BigRigRita", "Jan 6, 2027 2:00 pm")
  tab.click("Close")
  expect tab.is_visible("This is a sample.")
}

test "a typed date that can be read both ways is read again with the thread's own" {
  (time, marks) = each(("12/4/2026 9:05", "1 3 2 4"), ("12/4/2026 9:20", "1 2 3 4"))
  first = pass_page(times: ["12/4/2026 9:00", "12/4/2026 9:10"])
  tab = open_with("{first}\n\n#3 Dee - 12/4/2026 8:05\nThe diner has pie again.")
  correct(tab, "#3 Dee", time)
  begin_adding(
    tab,
    "#4 Cy - 13/4/2026 9:00\n> Chains are required from mile 12.\nOn the trailer too?",
  )
  tab.click("Add the posts")
  for _ in 0..2 {
    expect order(tab) == marks and link(tab, 4) == "to #2 · quotes it"
    expect tab.texts(css(".stamp")).has("{time} (corrected)")
    tab.reload()
  }
}

// The mistyped #2 is corrected, and then the dialog has an edit of it, a date that shows that days
// come first, and an extra copy.
fn begin_adding_to_corrected_thread() -> BrowserTab {
  tab = open_with(pass_page(times: ["12/4/2026 9:00", "12/4/2026 8:10"]))
  correct(tab, "#2 Bob", "12/4/2026 9:10")
  cy = "#3 Cy - 13/4/2026 9:20\n> Chains are required from mile 14.\nOn the trailer too?"
  begin_adding(tab, "#2 Bob - 12/4/2026 9:10\nChains are required from mile 14.\n\n{cy}\n\n{cy}")
  tab
}

test "one paste can edit a corrected post, put days first and have an extra copy" {
  tab = begin_adding_to_corrected_thread()
  expect tab.is_visible("1 post by 1 person and 1 edit, not counting 1 that the thread has")
  tab.click("Add the posts")
  if each(false, true) { tab.reload() }
  expect order(tab) == "1 2 3" and link(tab, 3) == "to #2 · quotes it"
  expect tab.texts(card(2, ".words")) == ["Chains are required from mile 14."]
  expect tab.texts(card(2, ".stamp")) == ["12/4/2026 9:10 (corrected)"]
}

test "posts that are said to be new leave a corrected post alone, and keep their extra copies" {
  tab = begin_adding_to_corrected_thread()
  tab.click("These are all new posts")
  expect tab.is_visible("3 posts by 2 people")
  tab.click("Add the posts")
  expect [1, 2, 3, 4, 5].flat_map(it => tab.texts(card(it, "h3")))
    == ["#1 Ann", "#2 Bob", "#A Bob", "#3 Cy", "#B Cy"]
  expect order(tab) == "1 2 A 3 B"
  expect tab.texts(card(2, ".words")) == ["Chains are required from mile 12."]
  expect link(tab, 4) == "to #A · quotes it" and link(tab, 5) == "to #A · quotes it"
}

test "words with no heading can be corrected and then edited, and keep their corrected time" {
  text = "Kettle Pass\nIs it open?\n\nBob - Jan 6, 2027 9:10 am\nChains are required from mile 12."
  tab = open_with(text)
  correct(tab, "#1 Unknown", "Jan 6, 2027 9:00 am")
  cy = "Cy - Jan 6, 2027 9:20 am\n> Chains are required from mile 12."
  begin_adding(tab, "{text.replace("open?", "open today?")}\n\n{cy}")
  expect tab.texts(css(".preview h3, .preview .title")) == [
    "1 post by 1 person and 1 edit, not counting 1 that the thread has",
    "Left out as a title: Kettle Pass",
  ]
  tab.click("Add the posts")
  expect tab.texts(css(".post h3")) == ["#1 Unknown", "#2 Bob", "#3 Cy"] and order(tab) == "1 2 3"
  expect tab.texts(card(1, ".words")) == ["Is it open today?"]
  expect tab.texts(card(1, ".stamp")) == ["Jan 6, 2027 9:00 am (corrected)"]
}
