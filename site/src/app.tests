import test_tabs { css, open_tab }
import ./helpers { card, paste_thread }

with test_tabs

test "the sample opens as an outline, with its doubtful links marked" {
  tab = open_tab("/")
  expect tab.texts(css(".post-number")).join(" ")
    == "#1 #2 #4 #5 #8 #11 #17 #18 #10 #14 #24 #3 #6 #7 #9 #12 #13 #15 #16 #23 #19 #22 #20 #21"
  expect tab.texts(css(".reply-link.doubtful")) == [
    "maybe to #7 · by timing",
    "maybe to #15 · by timing",
    "maybe to #16 · quotes shared words",
    "maybe to #15 · loosely quotes it",
  ]
  expect tab.attribute(css("li:has(#post-3)"), "aria-level") == "3"
}

test "a post shows its quotation, with the credit, and then its own words" {
  tab = open_tab("/")
  expect tab.texts(css("#post-9 cite, #post-9 .words p")) == [
    "Old Hank wrote:",
    "Pick your gear at the summit and stay in it.",
    "Which gear? I've got a ten-speed and a weak jake.",
  ]
}

test "posts can be shown one line each" {
  tab = open_tab("/")
  tab.click("One line each")
  expect tab.count(css(".words")) == 0 and tab.count(css(".gist")) == 24
  expect tab.texts(card(10, ".gist")) == ["Which gear? I've got a ten-speed and a weak jake."]
}

test "only the sample is called a sample" {
  tab = open_tab("/")
  expect tab.is_visible("This is a sample.")
  paste_thread(tab, "Ann - 9:00\nAnyone there?")
  expect not tab.is_visible("This is a sample.")
}

test "the page fits a phone, and the details don't hide the selected post" {
  tab = open_tab("/")
  tab.resize(360, 740)
  tab.click("Review 4 doubts")
  expect not tab.overflows_horizontally(css("html"))
  expect not tab.bounding_box(card(9)).overlaps(tab.bounding_box(css("aside")))
}
