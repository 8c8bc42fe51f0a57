import test_tabs { BrowserTab, css, open_tab, wait }
import ./helpers { card, link, main_title, open_topic, shape, topics }

with test_tabs

// A window that's tall enough to show all of the sample.
fn open_tall() -> BrowserTab {
  tab = open_tab("/")
  tab.resize(1280, 4200)
  tab
}

fn hold_over(tab: BrowserTab, number: Int, target: Str) {
  tab.hover(card(number, ".grip"))
  tab.pointer_down()
  tab.point_at(target, 30.0, 20.0)
}

fn tag(tab: BrowserTab) -> List<Text> { tab.texts(css(".carried > *")) }

test "a tangent is dragged out as a new topic, and another branch is dragged into it" {
  tab = open_tall()
  hold_over(tab, 4, css(".new-topic"))
  expect tag(tab) == ["#4 Tuck77 and 5 replies", "Lift out as a new topic"]
  tab.pointer_up()
  expect topics(tab) == ["{main_title} 18 posts", "Tire chains 6 posts"]
  hold_over(tab, 14, css(".topic.topic-1"))
  tab.pointer_up()
  open_topic(tab, "Tire chains")
  expect shape(tab) == "4 -5 --8 ---11 ----17 -----18 14 -24"
}

test "a post that's dropped on an earlier one becomes its reply" {
  tab = open_tall()
  hold_over(tab, 16, card(14))
  expect tag(tab) == ["#16 NightOwlPete and 1 reply", "Put under #14 Old Hank"]
  tab.pointer_up()
  expect link(tab, 16) == "to #14 · your choice" and shape(tab).contains("---14 ----16 -----23")
  expect tab.texts(css(".selected .post-number")) == ["#16"]
}

test "a drop on a later post is refused, and says why" {
  tab = open_tall()
  hold_over(tab, 3, card(10))
  expect tag(tab)[1] == "A reply can't go beneath a later post."
  tab.pointer_up()
  expect tab.texts(css(".toast")).any(text => text.starts_with("A reply can't go beneath"))
  expect tab.is_disabled("Undo") and tag(tab).is_empty()
}

test "a drag that's canceled, or that ends where it began, changes nothing" {
  tab = open_tall()
  hold_over(tab, 4, css(".new-topic"))
  tab.press("escape")
  expect tag(tab).is_empty()
  tab.pointer_up()
  hold_over(tab, 4, card(4, ".words"))
  tab.pointer_up()
  expect tab.is_disabled("Undo") and tab.count(css(".toast")) == 0
}

test "an undo in the middle of a drag ends the drag" {
  tab = open_tall()
  tab.click("Lift out Parking")
  hold_over(tab, 4, css(".topic.topic-1"))
  tab.press("ctrl+z")
  expect tag(tab).is_empty()
  tab.pointer_up()
  expect topics(tab) == ["{main_title} 24 posts"]
}

test "a finger drags by the grip, and an interruption drops nothing" {
  tab = open_tall()
  for is_interrupted in [true, false] {
    tab.finger_down(card(4, ".grip"), 8.0, 12.0)
    tab.finger_move(css(".new-topic"), 30.0, 20.0)
    if is_interrupted { tab.cancel_touch() } else { tab.finger_up() }
    expect topics(tab).size == (if is_interrupted { 1 } else { 2 }) and tag(tab).is_empty()
  }
}

test "the outline scrolls while a post is held at its edge" {
  tab = open_tab("/")
  top = tab.bounding_box(card(1)).y
  tab.hover(card(2, ".grip"))
  tab.pointer_down()
  tab.point_at(css("#reader"), 300.0, tab.bounding_box(css("#reader")).height - 6.0)
  wait(1s)
  expect tab.bounding_box(card(1)).y < top - 100.0
}
