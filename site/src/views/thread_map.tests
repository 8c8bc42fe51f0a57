import test_tabs { BoundingBox, css, open_tab, wait }
import ../helpers { link, main_title, topics }

with test_tabs

test "the map has each post in its topic's color, and a line to each post that it answers" {
  tab = open_tab("/")
  tab.click("Lift out Tire chains")
  expect tab.count(css(".dot")) == 24
  expect tab.texts(css(".dot.topic-1")) == ["4", "5", "8", "11", "17", "18"]
  expect tab.texts(css(".dot.in-doubt")) == ["9", "16", "19", "23"]
  expect ["sure", "doubtful", "aside"].map(kind => tab.count(css(".plot path.{kind}")))
    == [19, 4, 3]
  expect tab.count(css(`path.aside[data-link="16 14"]`)) == 1
}

test "a dot opens its post's topic" {
  tab = open_tab("/")
  tab.click("Lift out Parking")
  tab.click("Show #19 Flatbed Joe")
  expect tab.value("Topic title") == "Parking"
    and tab.texts(css(".selected .post-number")) == ["#19"]
}

test "a post is put under one in another topic by dragging its dot" {
  tab = open_tab("/")
  tab.click("Lift out Parking")
  wait(1s)
  tab.drag("Show #16 NightOwlPete", "Show #14 Old Hank")
  expect link(tab, 16) == "to #14 · your choice"
  expect topics(tab) == ["{main_title} 21 posts", "Parking 3 posts"]
}

test "a line that crosses between lanes ends at its two dots" {
  tab = open_tab("/")
  tab.click("Lift out Parking")
  tab.reload()
  line = tab.bounding_box(css(`path[data-link="12 11"]`))
  (parent, reply) = (tab.bounding_box(css("#dot-11")), tab.bounding_box(css("#dot-12")))
  expect (reply.y - parent.y - 57.0).abs() < 1.0
  expect is_at(parent, line.x, line.y) and is_at(reply, line.x + line.width, line.y + line.height)
}

fn is_at(dot: BoundingBox, x: F64, y: F64) -> Bool {
  (dot.x + dot.width / 2.0 - x).abs() < 1.0 and (dot.y + dot.height / 2.0 - y).abs() < 1.0
}
