import test_tabs { css, open_blank_tab, open_tab }
import ./helpers { link, main_title, paste_thread }

with test_tabs

test "topics and choices outlast a reload, and what was undone stays undone" {
  tab = open_tab("/")
  helpers.select(tab, 21)
  tab.click("Put it under #7 Flatbed Joe")
  tab.click("Lift out Tire chains")
  tab.click("Lift out Parking")
  tab.click("Undo")
  tab.reload()
  expect helpers.topics(tab) == ["{main_title} 18 posts", "Tire chains 6 posts"]
  expect link(tab, 21) == "to #7 · your choice"
}

test "two tabs build on each other's work, and neither can undo the other's" {
  (first, second) = (open_tab("/"), open_tab("/"))
  first.click("Lift out Tire chains")
  second.click("Lift out Parking")
  expect helpers.topics(first)
    == ["{main_title} 13 posts", "Tire chains 6 posts", "Parking 5 posts"]
  expect first.is_disabled("Undo")
}

test "another tab's shorter thread replaces this one, with its selection" {
  (first, second) = (open_tab("/"), open_tab("/"))
  helpers.select(first, 24)
  paste_thread(second, "Ann - 9:00\nAnyone there?")
  expect helpers.topics(first) == ["Untitled thread 1 post"]
    and first.is_visible("No doubtful links")
}

test "a damaged save is reported, and the sample opens" {
  tab = open_blank_tab()
  tab.store(:local, "untangle", `{"posts": 7}`)
  tab.visit("/")
  expect helpers.topics(tab) == ["{main_title} 24 posts"]
  expect tab.has_text(css(".toast"), "couldn't be read")
}

test "work goes on when storage is full, with a warning" {
  tab = open_tab("/")
  tab.set_storage_full(true)
  tab.click("Lift out Parking")
  expect helpers.topics(tab).size == 2
  expect tab.is_visible("This browser couldn't save your changes. Export them before you leave.")
}
