import test_tabs { BrowserTab, css, open_tab }
import ../helpers { link, main_title, topics }

with test_tabs

// Presses the keys, and gives the number of the post that's then selected.
fn after_keys(tab: BrowserTab, keys: Str) -> Text {
  for key in keys.words() { tab.press(key) }
  tab.texts(css(".selected .post-number")).join("")
}

test "the keys walk the outline, lift a tangent out and undo that" {
  tab = open_tab("/")
  expect after_keys(tab, "y t k k j j j k") == "#4" and tab.is_focused("Select #4 Tuck77")
  expect after_keys(tab, "t") == "" and topics(tab)[1] == "Tire chains 6 posts"
  expect after_keys(tab, "ctrl+z") == "" and topics(tab).size == 1
}

test "the keys go round the doubts and settle them" {
  tab = open_tab("/")
  expect after_keys(tab, "n y n n n n") == "#16" and link(tab, 9) == "to #7 · your choice"
  expect after_keys(tab, "p") == "#15"
  expect after_keys(tab, "escape") == ""
}

test "the opening post can't be lifted out, and typing a title runs no shortcut" {
  tab = open_tab("/")
  expect after_keys(tab, "j t") == "#1"
    and tab.is_visible("The opening post stays in the main topic.")
  tab.type("Topic title", "jet")
  expect after_keys(tab, "escape") == "#1" and tab.is_disabled("Undo")
}

test "the shortcuts are listed" {
  tab = open_tab("/")
  tab.press("?")
  expect tab.is_visible("Lift out as a new topic")
}

test "the keys undo and redo a tangent that a button lifted out" {
  tab = open_tab("/")
  tab.click("Lift out Parking")
  tab.press("ctrl+z")
  expect topics(tab) == ["{main_title} 24 posts"]
  tab.press("ctrl+shift+z")
  expect topics(tab) == ["{main_title} 19 posts", "Parking 5 posts"]
}
