import test_tabs { css, open_tab, wait }
import ../helpers { link, main_title, topics }

with test_tabs

test "the map has each post in its topic's color, and a line to each post that it answers" {
  tab = open_tab("/")
  tab.click("Lift out Tire chains")
  expect tab.count(css(".dot")) == 24
  expect tab.texts(css(".dot.topic-1")) == ["4", "5", "8", "11", "17", "18"]
  expect tab.texts(css(".dot.in-doubt")) == ["9", "16", "19", "23"]
  expect ["sure", "doubtful", "aside"].map(kind => tab.count(css(".plot path.{kind}")))
    == [19, 4, 3]
  expect tab.count(css(`path.aside[data-link="16 14"]`)) == 1
}

test "a dot opens its post's topic" {
  tab = open_tab("/")
  tab.click("Lift out Parking")
  tab.click("Show #19 Flatbed Joe")
  expect tab.value("Topic title") == "Parking"
    and tab.texts(css(".selected .post-number")) == ["#19"]
}

test "a post is put under one in another topic by dragging its dot" {
  tab = open_tab("/")
  tab.click("Lift out Parking")
  wait(1s)
  tab.drag("Show #16 NightOwlPete", "Show #14 Old Hank")
  expect link(tab, 16) == "to #14 · your choice"
  expect topics(tab) == ["{main_title} 21 posts", "Parking 3 posts"]
}
