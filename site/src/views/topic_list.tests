import test_tabs { css, open_tab, role }
import ../helpers { link, main_title, open_topic, select, shape, topics }

with test_tabs

test "the suggested tangents are lifted out, with their answers" {
  tab = open_tab("/")
  expect tab.texts(css(".suggestion .plain")) == [
    "Tire chains 6 posts, from #4",
    "Diner and pie 9 posts, from #7",
    "Parking 5 posts, from #13",
  ]
  for title in ["Tire chains", "Diner and pie", "Parking"] { tab.click("Lift out {title}") }
  expect tab.is_visible("Moved 5 posts to “Parking”.")
  expect topics(tab)
    == ["{main_title} 9 posts", "Tire chains 6 posts", "Diner and pie 4 posts", "Parking 5 posts"]
  expect shape(tab) == "1 -2 --10 ---14 ----24 -3 --6 -20 --21"
  open_topic(tab, "Diner and pie")
  expect shape(tab) == "7 -9 --12 -22" and link(tab, 7) == "to #6 · quotes it"
}

test "a double click lifts out one tangent" {
  tab = open_tab("/")
  tab.double_click("Lift out Tire chains")
  expect topics(tab).size == 2
}

test "a branch is moved to a new topic, and another joins it" {
  tab = open_tab("/")
  select(tab, "#13 Flatbed Joe")
  expect tab.is_visible("Move it and its 4 replies")
  tab.click("To a new topic")
  select(tab, "#20 Marisol")
  tab.click("To another topic")
  tab.click(role(:menuitem, "Parking"))
  open_topic(tab, "Parking")
  expect shape(tab) == "13 -15 --16 ---23 --19 20 -21"
}

test "a topic that's merged back or undone goes, and the main one shows" {
  tab = open_tab("/")
  before = shape(tab)
  tab.click("Lift out Parking")
  open_topic(tab, "Parking")
  tab.click(each("Merge back", "Undo"))
  expect topics(tab) == ["{main_title} 24 posts"] and shape(tab) == before
  tab.click("Lift out Tire chains")
  expect tab.value("Topic title") == main_title
}

test "a tangent of a tangent is merged back into that one" {
  tab = open_tab("/")
  for title in ["Diner and pie", "Parking"] { tab.click("Lift out {title}") }
  open_topic(tab, "Parking")
  tab.click("Merge back")
  expect topics(tab) == ["{main_title} 15 posts", "Diner and pie 9 posts"]
  expect tab.value("Topic title") == "Diner and pie"
}

test "a topic is renamed, but not to nothing" {
  tab = open_tab("/")
  tab.type("Topic title", " The pass ")
  tab.press("enter")
  expect topics(tab) == ["The pass 24 posts"] and tab.is_focused("Topic title")
  tab.type("Topic title", " ")
  tab.press("enter")
  expect tab.value("Topic title") == "The pass"
  tab.click("Undo")
  expect tab.value("Topic title") == main_title
}

test "a half-typed title goes to the topic that it was typed for" {
  tab = open_tab("/")
  tab.click("Lift out Parking")
  tab.type("Topic title", "The pass")
  open_topic(tab, "Parking")
  expect topics(tab) == ["The pass 19 posts", "Parking 5 posts"]
}
