import test_tabs { BrowserTab, becomes_true, css, open_tab, role }
import ../helpers {
  begin_adding, card, kettle_pass, link, main_title, open_topic, paste_thread, select, shape,
  topics, with_dee,
}
import ../rules/helpers as pages {
  page_1, page_2, pass_page, pass_times, plain_posts, profiles, top_page,
}

with test_tabs

const bread = """
  Flat loaves

  Ann - Jan 6, 2027 9:00
  My starter smells of acetone.

  Bob - Jan 6, 2027 9:10
  Which flour?

  Ann - Jan 6, 2027 9:20
  > smells of acetone
  Fixed it. <b>Fed it twice</b>.
  """

test "a thread is previewed and untangled, and Undo brings back the last one" {
  tab = open_tab("/")
  select(tab, "#24 BigRigRita")
  tab.click("Paste a thread")
  expect tab.is_disabled("Untangle it")
  tab.paste("Posts", bread)
  expect tab.texts(css(".preview h3, .preview .title, .preview strong"))
    == ["3 posts by 2 people", "Title: Flat loaves", "#1 Ann", "#2 Bob", "#3 Ann"]
  tab.click("Untangle it")
  expect topics(tab) == ["Flat loaves 3 posts"] and shape(tab) == "1 -2 -3"
  expect tab.is_visible("Fixed it. <b>Fed it twice</b>.")
  tab.click("Undo")
  expect topics(tab) == ["{main_title} 24 posts"]
}

test "a thread of one post has a title and nothing to do" {
  tab = open_tab("/")
  paste_thread(tab, "Ann - 9:00\nAnyone there?")
  expect topics(tab) == ["Untitled thread 1 post"] and tab.is_visible("No doubtful links")
}

test "text with no posts is explained, and is kept if the dialog is closed" {
  tab = open_tab("/")
  tab.click("Paste a thread")
  tab.paste("Posts", "Just some words.")
  expect tab.texts(role(:alert)) == ["No posts were found in this text."]
  expect tab.is_disabled("Untangle it")
  tab.press("escape")
  tab.click("Paste a thread")
  expect tab.value("Posts") == "Just some words."
}

test "added posts join their parents' topics, and choices stay" {
  tab = open_tab("/")
  select(tab, "#17 Tuck77")
  tab.click("Put it under #15 Priya")
  tab.click("Lift out Parking")
  begin_adding(tab, "{sample_text}\nZed — Jan 8, 2027 7:00\n> Plowed gravel\nIt's paved now.")
  expect tab.texts(css(".preview h3"))
    == ["1 post by 1 person, not counting 24 that the thread has"]
  tab.click("Add the posts")
  expect tab.value("Topic title") == "Parking" and shape(tab).ends_with("--19 --25")
  expect link(tab, 17) == "to #15 · your choice" and link(tab, 25) == "to #15 · quotes it"
}

test "posts that the thread has can't be added" {
  tab = open_tab("/")
  begin_adding(tab, sample_text)
  expect tab.texts(role(:alert)) == ["The thread has all of these posts already."]
  expect tab.is_disabled("Add the posts")
}

test "a text file can be dropped in, and another kind is refused" {
  tab = open_tab("/")
  tab.add_file("bread.txt", "text/plain", bread.bytes)
  tab.add_file("loaf.png", "image/png", [0x89, 0xff, 0xfe])
  tab.click("Paste a thread")
  tab.drop_files("Posts", ["bread.txt"])
  tab.drop_files("Posts", ["loaf.png"])
  expect tab.is_visible("loaf.png isn't a text file.") and tab.value("Posts") == bread
}

test "pasting on the page opens the dialog" {
  tab = open_tab("/")
  tab.paste(css("h1"), bread)
  expect tab.value("Posts") == bread
}

test "text that's waiting in the dialog is kept, however more is brought in" {
  tab = open_tab("/")
  tab.add_file("two.txt", "text/plain", "Bob - 9:05\nTwo".bytes)
  tab.add_file("three.txt", "text/plain", "Cy - 9:10\nThree".bytes)
  tab.click("Paste a thread")
  tab.type("Posts", "Ann - 9:00\nOne")
  match each("one drop", "two drops", "pastes") {
    "one drop" => tab.drop_files("Posts", ["two.txt", "three.txt"])
    "two drops" => for name in ["two.txt", "three.txt"] { tab.drop_files("Posts", [name]) }
    else => for text in ["Bob - 9:05\nTwo", "Cy - 9:10\nThree"] {
      tab.press("escape")
      tab.paste(css("h1"), text)
    }
  }

  expect becomes_true(
    5s,
    () => tab.value("Posts") == "Ann - 9:00\nOne\n\nBob - 9:05\nTwo\n\nCy - 9:10\nThree",
  )
}

fn words_shown(tab: BrowserTab) -> List<Text> { tab.texts(css(".words")) }

test "posts that were edited on the forum take their new words, and the work on them is kept" {
  tab = open_tab("/")
  paste_thread(tab, kettle_pass)
  select(tab, "#3 Cy")
  tab.type("Find an earlier post", "#1")
  tab.press("enter")
  tab.click("To a new topic")
  edited = "{kettle_pass.replace("mile 12", "mile 14")} Edit: sold out."
  begin_adding(tab, with_dee(edited, "Thanks, Bob."))
  expect tab.texts(role(:alert)).is_empty()
  expect tab.texts(css(".preview h3"))
    == ["1 post by 1 person and 2 edits, not counting 1 that the thread has"]
  expect tab.texts(css(".preview strong")) == ["#2 Bob", "#3 Cy", "#4 Dee"]
  expect tab.texts(css(".preview dd")) == [
    "Chains are required from mile 12.",
    "Chains are required from mile 14.",
    "The diner has pie again.",
    "The diner has pie again. Edit: sold out.",
  ]

  tab.click("Add the posts")
  expect shape(tab) == "1 -2 --4" and words_shown(tab)[1] == "Chains are required from mile 14."
  open_topic(tab, "From #3 Cy")
  expect words_shown(tab) == ["The diner has pie again. Edit: sold out."]
  expect link(tab, 3) == "to #1 · your choice"

  tab.click("Undo")
  expect words_shown(tab) == ["The diner has pie again."] and link(tab, 3) == "to #1 · your choice"
  open_topic(tab, "Untitled thread")
  expect shape(tab) == "1 -2" and words_shown(tab)[1] == "Chains are required from mile 12."
}

test "an edit is accepted by itself, is previewed whole, and changes the guesses" {
  tab = open_tab("/")
  paste_thread(tab, kettle_pass)
  words = "{"The diner has pie again. ".repeat(9)}And it's “open to doubles”."
  begin_adding(tab, kettle_pass.replace("The diner has pie again.", words))
  expect tab.texts(css(".preview h3")) == ["1 edit, not counting 2 that the thread has"]
  expect tab.texts(css(".preview dd")) == ["The diner has pie again.", words]
  tab.click("Add the posts")
  tab.reload()
  expect shape(tab) == "1 -2 -3" and words_shown(tab)[2] == words
  expect link(tab, 3) == "to #1 · quotes it"
}

const all_new = "These are all new posts"
const plain = "Read it as plain text"

test "a new “Yes.” that looks like a repeat is kept if the posts are said to be new" {
  tab = open_tab("/")
  paste_thread(tab, "Ann: Open?\n\nBob: Yes.\n\nAnn: Chains?")
  begin_adding(tab, "Bob: Yes.\n\nAnn: Thanks.")
  expect tab.texts(css(".preview h3")) == ["1 edit, not counting 1 that the thread has"]
  expect tab.texts(css(".preview dd")) == ["Chains?", "Thanks."]
  expect not tab.is_checked(all_new)
  tab.click(all_new)
  expect tab.texts(css(".preview h3, .preview dd")) == ["2 posts by 2 people"]
  tab.click("Add the posts")
  expect tab.count(css(".dot")) == 5 and tab.texts(card(3, ".words")) == ["Chains?"]
  expect tab.texts(card(4, ".words")) == ["Yes."] and tab.texts(card(5, ".words")) == ["Thanks."]
}

test "whichever posts look like repeats, all of a paste can be added, and no old post changes" {
  posts: List<Text> = ["Ann - 9:00\nOpen?", "Bob - 9:00\nYes.", "Cy - 9:00\nIcy."]
  from = each(0..3)
  (before, after) = each(("", ""), ("Title\nPage 1\n", ""), ("", "\nCy - 9:00\nThanks."))
  tab = open_tab("/")
  paste_thread(tab, "Title\nPage 1\n{posts.join("\n")}")
  begin_adding(tab, "{before}{posts[from..=max(from, 1)].join("\n")}{after}")
  tab.click(all_new)
  tab.click("Add the posts")

  var words: List<Text> = ["Page 1", "Open?", "Yes.", "Icy."]
  if not before.is_empty() { words.push("Page 1") }
  for post in posts[from..=max(from, 1)] { words.push(post.lines()[1]) }
  if not after.is_empty() { words.push("Thanks.") }
  expect tab.count(css(".dot")) == words.size
  for at, said in words { expect tab.texts(card(at + 1, ".words")) == [said] }
}

test "the checkbox comes with repeats, is for one paste, and lets in older posts too" {
  tab = open_tab("/")
  paste_thread(tab, kettle_pass)
  begin_adding(tab, with_dee("", "Thanks."))
  expect not tab.is_visible(all_new)
  tab.type("Posts", with_dee(kettle_pass, "Thanks."))
  tab.click(all_new)
  expect tab.texts(css(".preview strong")) == ["#A Ann", "#B Bob", "#4 Cy", "#5 Dee"]
  expect not tab.is_disabled("Add the posts")
  tab.type("Posts", "Cy - Jan 6, 2027 9:20 am\nThe diner has pie again.")
  expect not tab.is_checked(all_new) and tab.is_disabled("Add the posts")
  tab.click(all_new)
  tab.click("Add the posts")
  begin_adding(tab, kettle_pass)
  expect not tab.is_checked(all_new) and tab.count(css(".dot")) == 4
}

test "the forum's numbers are kept when a page's own line is an unsigned post" {
  tab = open_tab("/")
  numbered = kettle_pass
    .replace("Ann -", "#41 Ann -")
    .replace("Bob -", "#42 Bob -")
    .replace("Cy -", "#43 Cy -")
  tab.click("Paste a thread")
  tab.paste("Posts", "Kettle Pass\nPage 3 of 3\n\n{numbered}")
  tab.click(plain)
  tab.click("Untangle it")
  expect tab.texts(css(".post h3")) == ["#A Unknown", "#41 Ann", "#42 Bob", "#43 Cy"]
  begin_adding(tab, "Kettle Pass\nPage 4 of 4\n\n#44 Dee - Jan 6, 2027 9:30 am\nSo it says.")
  tab.click(plain)
  expect tab.texts(css(".preview strong")) == ["#B Unknown", "#44 Dee"]
  tab.click("Add the posts")
  tab.reload()
  expect tab.texts(css(".dot")) == ["A", "41", "42", "43", "B", "44"]
  expect tab.texts(card(6, "h3")) == ["#44 Dee"] and link(tab, 6) == "maybe to #B · by timing"
  select(tab, "#44 Dee")
  tab.type("Find an earlier post", "#A")
  tab.press("enter")
  tab.click("Export")
  expect tab.has_text(css("pre"), "#44 Dee · Jan 6, 2027 9:30 am · replying to #A Unknown")
}

test "a thread that puts days first takes a post of the 13th" {
  tab = open_tab("/")
  first = "Ann - 3/4/2027 9:00\nOpen?\n\nBob - 12/4/2027 9:00\nYes."
  paste_thread(tab, first)
  begin_adding(tab, "{each("", first)}\n\nCy - 13/4/2027 9:00\nIcy.")
  expect tab.texts(role(:alert)).is_empty()
  tab.click("Add the posts")
  tab.reload()
  expect tab.texts(css(".post h3")) == ["#1 Ann", "#2 Bob", "#3 Cy"]
}

test "lines that are set aside are counted and shown, unless that text is read as plain" {
  tab = open_tab("/")
  tab.click("Paste a thread")
  tab.paste("Posts", "Kettle Pass\nPage 3 of 3\n\n{kettle_pass}")
  expect tab.texts(css(".preview strong")) == ["#1 Ann", "#2 Bob", "#3 Cy"]
  tab.click(css("summary", text: "1 line set aside"))
  expect tab.is_visible("Page 3 of 3") and not tab.is_checked(plain)
  tab.click(plain)
  expect tab.texts(css(".preview strong")) == ["#1 Unknown", "#2 Ann", "#3 Bob", "#4 Cy"]
  expect tab.count(css("summary")) == 0
  tab.type("Posts", "Page 2 of 3\n{kettle_pass}")
  expect not tab.is_checked(plain) and tab.is_visible("1 line set aside")
  tab.type("Posts", kettle_pass)
  expect not tab.is_visible(plain) and tab.count(css("summary")) == 0
}

test "a Top page is cut at its headings, or else as plain text" {
  tab = open_tab("/")
  tab.click("Paste a thread")
  tab.paste("Posts", top_page)
  expect tab.texts(css("summary, .preview strong"))
    == ["10 lines set aside", "#1 Ann", "#2 Bob", "#3 Cy"]
  tab.click(plain)
  expect tab.texts(css("summary, .preview strong")) == ["#1 Unknown", "#2 Ann", "#3 Bob", "#4 Cy"]
  tab.click(plain)
  tab.click("Untangle it")
  expect tab.texts(card(2, ".words")) == ["Chains are required from mile 12."]
  expect link(tab, 3) == "to #1 · quotes it"
}

test "“Top” and “Like Reply” stay in the posts of any other layout" {
  tab = open_tab("/")
  tab.click("Paste a thread")
  tab.paste("Posts", kettle_pass.replace("today?", "today?\nTop").replace("12.", "12.\nLike Reply"))
  expect not tab.is_visible(plain) and tab.count(css("summary")) == 0
  tab.click("Untangle it")
  expect words_shown(tab)[..2]
    == ["Is Kettle Pass open to doubles today? Top", "Chains are required from mile 12. Like Reply"]
}

test "pages of profiles become a thread with none of the forum's own lines" {
  tab = open_tab("/")
  tab.click("Paste a thread")
  tab.paste("Posts", page_1)
  expect tab.texts(css("summary, .preview .title, .preview strong"))
    == ["8 lines set aside", "Title: Kettle Pass", "#1 Ann", "#2 Bob"]
  tab.click("Untangle it")
  begin_adding(tab, page_2)
  tab.click("Add the posts")
  expect tab.texts(css(".post h3")) == ["#1 Ann", "#2 Bob", "#3 Cy", "#4 Dee", "#5 Ed"]
  expect link(tab, 4) == "to #2 · quotes it" and link(tab, 5) == "to #2 · quotes it"
  tab.click("Export")
  tab.click("Copy this topic")
  export = tab.copied() else panic("nothing was copied")
  dee = "Bob said: ↑\nChains are required from mile 12.\n\nThe plows quit at dusk.\nClick to expand...\nOn the trailer too?"
  expect export.contains("replying to #2 Bob\n{dee}\n\n")
  expect not export.contains("Member") and not export.contains("Like Reply")
}

fn expect_both_pages(tab: BrowserTab) {
  expect topics(tab).map(it => it.ends_with(" 3 posts")) == [true, false]
    and shape(tab) == "1 -2 --3"
  expect link(tab, 1) == "opens the thread"
  expect tab.texts(card(2, ".pointer")).any(it => it.starts_with("Answered by #5 Ed"))
  tab.click(css("nav [role=tab]:nth-of-type(2)"))
  expect shape(tab) == "4 5" and link(tab, 4) == "to #3 · your choice"
  expect link(tab, 5) == "to #2 · quotes it"
  expect tab.texts(card(5, ".pointer")).any(it => it.starts_with("Answers #2 Bob"))
}

test "a missed first page opens the thread, and leaves the work on the second alone" {
  tab = open_tab("/")
  paste_thread(tab, page_2)
  expect shape(tab) == "3 -4 --5" and link(tab, 1) == "opens the thread"
  select(tab, "#4 Dee")
  tab.press("y")
  tab.click("To a new topic")
  before = topics(tab)
  begin_adding(tab, page_1)
  expect tab.texts(css(".preview strong, .preview .badge"))
    == ["#1 Ann", "opens the thread", "#2 Bob", "goes after #1"]
  tab.click("Add the posts")
  expect_both_pages(tab)
  if each(true, false) {
    tab.reload()
    return expect_both_pages(tab)
  }

  // The selection follows its post, which has another position.
  select(tab, "#4 Dee")
  tab.click("Undo")
  expect topics(tab) == before and shape(tab) == "4 -5" and link(tab, 2) == "to #3 · your choice"
  expect tab.texts(css(".post.selected h3")) == ["#4 Dee"]
}

test "a missed post gets a letter, and the count goes on after it" {
  tab = open_tab("/")
  [ann, bob, cy] = kettle_pass.split_text("\n\n") else panic("not three posts")
  paste_thread(tab, "{ann}\n\n{cy}")
  begin_adding(tab, bob)
  expect tab.texts(css(".preview strong, .preview .badge")) == ["#A Bob", "goes after #1"]
  tab.click("Add the posts")
  expect tab.texts(css(".dot")) == ["1", "A", "2"]
    and tab.texts(css(".post.selected h3")) == ["#A Bob"]
  begin_adding(tab, with_dee(kettle_pass, "Thanks, Bob."))
  expect tab.texts(css(".preview h3, .preview strong, .preview .badge"))
    == ["1 post by 1 person, not counting 3 that the thread has", "#3 Dee"]
  tab.click("Add the posts")
  expect link(tab, 4).starts_with("to #A")
}

test "a post that ties with the thread's first opens it, if the paste has it first" {
  tab = open_tab("/")
  [ann, bob, cy] = kettle_pass.split_text("\n\n") else panic("not three posts")
  paste_thread(tab, "{bob}\n\n{cy}")
  begin_adding(tab, "{ann.replace("9:00", "9:10")}\n\n{bob}")
  expect tab.texts(css(".preview h3")) == ["1 post by 1 person, not counting 1 that the thread has"]
  tab.click("Add the posts")
  expect tab.texts(css(".post h3")) == ["#A Ann", "#1 Bob", "#2 Cy"]
    and link(tab, 1) == "opens the thread"
}

test "a numbered post that's pasted alone is an edit, unless it's said to be new" {
  tab = open_tab("/")
  paste_thread(tab, page_1)
  begin_adding(tab, page_2)
  tab.click("Add the posts")
  begin_adding(tab, "Bob{page_1.cut_text("Bob").1 else ""}".replace("mile 12", "mile 14"))
  expect tab.texts(css(".preview h3, .preview strong")) == ["1 edit", "#2 Bob"]
  tab.click(all_new)
  expect tab.texts(css(".preview h3, .preview strong")) == ["1 post by 1 person", "#A Bob"]
  tab.click(all_new)
  tab.click("Add the posts")
  expect tab.count(css(".dot")) == 5 and tab.has_text(card(2, ".words"), "mile 14")
}

test "a missed page of weekdays goes where its numbers put it, and is linked to its answers" {
  tab = open_tab("/")
  paste_thread(tab, profiles([3, 4]))
  begin_adding(tab, profiles([1, 2]))
  expect tab.texts(css(".preview strong, .preview .badge"))
    == ["#1 Ann", "opens the thread", "#2 Bob", "goes after #1"]
  tab.click("Add the posts")
  if each(false, true) { tab.reload() }
  expect tab.texts(css(".dot")) == ["1", "2", "3", "4"] and link(tab, 4) == "to #2 · quotes it"
  expect tab.has_text(card(1), "Monday at 9:00 AM") and link(tab, 1) == "opens the thread"
}

test "a missed post of a weekday joins the main topic, and leaves a tangent alone" {
  tab = open_tab("/")
  paste_thread(tab, profiles([1, 3, 4]))
  select(tab, "#4 Dee")
  tab.type("Find an earlier post", "#3")
  tab.press("enter")
  select(tab, "#3 Cy")
  tab.click("To a new topic")
  begin_adding(tab, profiles([2]))
  tab.click("Add the posts")
  expect tab.texts(css(".dot")) == ["1", "2", "3", "4"] and shape(tab) == "1 -2"
  tab.click(css("nav [role=tab]:nth-of-type(2)"))
  expect shape(tab) == "3 -4" and link(tab, 4) == "to #3 · your choice"
}

test "a missed post with no number keeps its place among the repeats" {
  (added, repeats) = each((plain_posts([1, 2, 3, 4]), 3), (plain_posts([1, 2]), 1))
  tab = open_tab("/")
  paste_thread(tab, plain_posts([1, 3, 4]))
  begin_adding(tab, added)
  expect tab.texts(css(".preview h3, .preview .badge"))
    == ["1 post by 1 person, not counting {repeats} that the thread has", "goes after #1"]
  tab.click("Add the posts")
  expect authors_in_order(tab) == ["#1 Ann", "#A Bob", "#2 Cy", "#3 Dee"]
    and link(tab, 4) == "to #A · quotes it"
}

test "missed posts with no numbers open the thread, if the paste has them before its repeats" {
  tab = open_tab("/")
  paste_thread(tab, plain_posts([3, 4]))
  begin_adding(tab, plain_posts([1, 2, 3, 4]))
  expect tab.is_visible("2 posts by 2 people, not counting 2 that the thread has")
  tab.click("Add the posts")
  expect authors_in_order(tab) == ["#A Ann", "#B Bob", "#1 Cy", "#2 Dee"]
    and link(tab, 4) == "to #B · quotes it"
}

test "missed posts with neither numbers nor repeats come last" {
  tab = open_tab("/")
  paste_thread(tab, plain_posts([3, 4]))
  begin_adding(tab, plain_posts([1, 2]))
  tab.click("Add the posts")
  expect authors_in_order(tab) == ["#1 Cy", "#2 Dee", "#3 Ann", "#4 Bob"]
}

fn authors_in_order(tab: BrowserTab) -> List<Text> {
  List.filled_by(tab.count(css(".dot")), at => tab.texts(card(at + 1, "h3")).join(""))
}

fn paste_on_page(tab: BrowserTab, text: Str) {
  tab.paste(css("h1"), text)
  tab.click("Add to this one")
}

test "a paste that was given up doesn't double the next one" {
  (first, second) = (pass_page(times: pass_times[..2]), pass_page())
  tab = open_tab("/")
  paste_thread(tab, first)
  paste_on_page(tab, first)
  is_canceled = each(true, false)
  if is_canceled { tab.click("Cancel") } else { tab.press("escape") }
  paste_on_page(tab, second)
  expect tab.value("Posts") == if is_canceled { second } else { "{first}\n\n{second}" }
  tab.click("Add the posts")
  tab.reload()
  expect authors_in_order(tab) == ["#1 Ann", "#2 Bob", "#3 Cy"]
}

test "a new thread from overlapping pages has each numbered post once, unless they're called new" {
  [ann, bob, cy] = pages.pass_posts() else panic("not three posts")
  tab = open_tab("/")
  tab.click("Paste a thread")
  tab.paste("Posts", [ann, bob, bob, cy].join("\n\n"))
  expect tab.texts(css(".preview h3"))
    == ["3 posts by 3 people, not counting 1 that the thread has"]
  tab.click(all_new)
  expect tab.texts(css(".preview strong")) == ["#1 Ann", "#2 Bob", "#A Bob", "#3 Cy"]
  tab.click(all_new)
  tab.click("Untangle it")
  expect authors_in_order(tab) == ["#1 Ann", "#2 Bob", "#3 Cy"]
}

test "with no numbers, a post that's there twice stays twice" {
  [ann, bob, cy] = pages.pass_posts(is_numbered: false) else panic("not three posts")
  tab = open_tab("/")
  paste_thread(tab, [ann, bob, bob, cy].join("\n\n"))
  expect authors_in_order(tab) == ["#1 Ann", "#2 Bob", "#3 Bob", "#4 Cy"]
}

test "the dialog holds a text once, and Cancel empties it but keeps what it was for" {
  posts = pass_page(times: pass_times[..2])
  tab = open_tab("/")
  paste_on_page(tab, posts)
  tab.press("escape")
  paste_on_page(tab, posts)
  expect tab.value("Posts") == posts
  tab.click("Cancel")
  tab.click("Paste a thread")
  expect tab.value("Posts") == "" and tab.attribute("Add to this one", "aria-pressed") == "true"
}

test "an empty dialog offers the sample" {
  tab = open_tab("/")
  tab.click("Paste a thread")
  tab.click("Use the sample")
  expect tab.texts(css(".preview h3, .preview .title"))
    == ["24 posts by 8 people", "Title: {main_title}"]
  expect not tab.is_visible("Use the sample")
}
