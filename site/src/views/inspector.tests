import test_tabs { css, open_tab }
import ../helpers { link, select, shape }

with test_tabs

test "the inspector marks the quoted words in the parent" {
  tab = open_tab("/")
  select(tab, "#10 BigRigRita")
  expect tab.texts(css(".parent strong")) == ["#2 Old Hank"]
  expect tab.texts(css("mark")) == ["Pick your gear at the summit and stay in it"]
  expect tab.is_visible("It quotes this post word for word, and no other post fits.")
}

test "doubts are settled one after another" {
  tab = open_tab("/")
  expect tab.texts(css(".doubts strong"))
    == ["#9 Priya", "#16 NightOwlPete", "#19 Flatbed Joe", "#23 Old Hank"]
  tab.click(css(".doubts button", showing: "#9 Priya"))
  for _ in 0..3 {
    tab.click("Yes, keep this link")
    tab.click("Next doubt")
  }

  tab.click("Yes, keep this link")
  expect link(tab, 9) == "to #7 · your choice" and link(tab, 23) == "to #16 · your choice"
  tab.click("Close")
  expect tab.is_visible("No doubtful links")
}

test "a wrong guess is corrected by search, and its replies go along" {
  tab = open_tab("/")
  select(tab, "#16 NightOwlPete")
  tab.type("Find an earlier post", "hank")
  expect tab.texts(css(".option strong")) == ["#14 Old Hank", "#2 Old Hank"]
  tab.press("enter")
  expect shape(tab).contains(" --10 ---14 ----16 -----23 ----24 -3 ")
  tab.click("Reset to the guess")
  expect link(tab, 16) == "maybe to #15 · by timing"
}

test "a later post is never offered as a parent" {
  tab = open_tab("/")
  select(tab, "#9 Priya")
  tab.type("Find an earlier post", each("#9", "12", "runaway"))
  expect tab.count(css(".option")) == 0
}

test "another clue's post can be chosen, and that can be undone" {
  tab = open_tab("/")
  select(tab, "#17 Tuck77")
  tab.click("Put it under #15 Priya")
  expect link(tab, 17) == "to #15 · your choice"
  tab.click("Undo")
  expect link(tab, 17) == "to #11 · quotes it" and tab.is_disabled("Undo")
  tab.click("Redo")
  expect link(tab, 17) == "to #15 · your choice"
}

test "a post that isn't a reply starts a branch of its own" {
  tab = open_tab("/")
  select(tab, "#20 Marisol")
  tab.click("It isn't a reply")
  expect shape(tab).ends_with(" 20 -21") and link(tab, 20) == "not a reply"
}

test "the other parents on offer are those with a clue, the strongest first" {
  tab = open_tab("/")
  select(tab, "#21 BigRigRita")
  expect tab.texts(css(".candidate strong"))
    == ["#7 Flatbed Joe · quotes it", "#15 Priya · names the author", "#19 Flatbed Joe · by timing"]
}

test "keeping a link between topics moves nothing, even by a double click" {
  tab = open_tab("/")
  select(tab, "#16 NightOwlPete")
  tab.click("To a new topic")
  tab.click("Show #16 NightOwlPete")
  tab.double_click("Yes, keep this link")
  expect link(tab, 16) == "to #15 · your choice" and shape(tab) == "16 -23"
}
