import test_tabs { css, open_tab }
import ../helpers { card, main_title, open_topic }

with test_tabs

test "a tangent and the post that it left point at each other, and a pointer can be followed" {
  tab = open_tab("/")
  expect tab.count(css(".pointer")) == 0
  tab.click("Lift out Tire chains")
  expect tab.texts(card(2, ".pointer")) == [
    "Answered by #4 Tuck77 in Tire chains: Speaking of tire chains, are cables legal up there? My company only…",
  ]
  tab.click(card(2, ".pointer"))
  expect tab.texts(css(".selected .post-number")) == ["#4"]
  expect tab.texts(card(4, ".pointer")) == [
    "Answers #2 Old Hank in {main_title}: Seven percent for six miles. Pick your gear at the summit and stay in…",
  ]
}

test "the posts that answer several topics are found" {
  tab = open_tab("/")
  expect tab.texts(card(21, ".notes")) == ["Also answers #7 Flatbed Joe, #15 Priya"]
  for title in ["Tire chains", "Diner and pie", "Parking"] { tab.click("Lift out {title}") }
  expect tab.texts(css(".bridges strong")) == ["#17 Tuck77", "#21 BigRigRita"]
  expect tab.texts(card(21, ".notes")) == ["Answers 3 topics"]
  expect tab.texts(card(21, ".pointer strong")) == ["Diner and pie", "Parking"]
  open_topic(tab, "Parking")
  expect tab.texts(card(15, ".pointer strong")) == ["Tire chains", main_title]
}
