import test_tabs { css, open_tab }

with test_tabs

test "the sample opens as an outline, with its doubtful links marked" {
  tab = open_tab("/")
  expect tab.texts(css(".post-number")).join(" ")
    == "#1 #2 #4 #5 #8 #11 #17 #18 #10 #14 #24 #3 #6 #7 #9 #12 #13 #15 #16 #23 #19 #22 #20 #21"
  expect tab.texts(css(".reply-link.doubtful")) == [
    "maybe to #7 · by timing",
    "maybe to #15 · by timing",
    "maybe to #16 · quotes shared words",
    "maybe to #15 · loosely quotes it",
  ]
  expect tab.attribute(css("li:has(#post-3)"), "aria-level") == "3"
}

test "a post shows its quotation, with the credit, and then its own words" {
  tab = open_tab("/")
  expect tab.texts(css("#post-9 cite, #post-9 .words p")) == [
    "Old Hank wrote:",
    "Pick your gear at the summit and stay in it.",
    "Which gear? I've got a ten-speed and a weak jake.",
  ]
}
