import test_tabs { css, open_tab }
import ../helpers { card, link, open_topic, paste_posts, select, shape }

with test_tabs

test "whoever trims a quotation doesn't become its source" {
  tab = open_tab("/")
  paste_posts(tab, [
    "Rita: How bad is the grade? I have apples on. Is there any parking at the summit?",
    "Hank: > How bad is the grade? Is there any parking at the summit?\nSeven percent, and no.",
    "Dan: > Is there any parking at the summit?\nTwo spots.",
  ])
  expect link(tab, 3) == "to #1 · quotes it" and link(tab, 2) == "to #1 · quotes it"
  expect tab.is_visible("No doubtful links")
}

test "a block that quotes two people answers both, and a reply leaves with the one it quotes" {
  tab = open_tab("/")
  paste_posts(tab, [
    "Rita: Is the pass open?",
    "Hank: The Blue Moose has the best pie.",
    "Tuck: Are cables legal up there?",
    "Joe: > The Blue Moose has the best pie.\n> Are cables legal up there?\nAgreed, and yes.",
    "Dan: > Are cables legal up there?\nOnly on the trailer.",
  ])
  expect link(tab, 5) == "to #3 · quotes it" and link(tab, 4) == "to #2 · quotes it"
  expect tab.texts(card(4, ".notes")) == ["Also answers #3 Tuck"]
  select(tab, "#3 Tuck")
  tab.click("To a new topic")
  expect shape(tab) == "1 -2 --4"
  expect tab.texts(card(4, ".pointer"))
    == ["Answers #3 Tuck in From #3 Tuck: Are cables legal up there?"]
  open_topic(tab, "From #3 Tuck")
  expect shape(tab) == "3 -5"
  expect tab.texts(card(3, ".pointer"))
    .has("Answered by #4 Joe in Untitled thread: Agreed, and yes.")
}

test "whoever misquotes doesn't become the source of the words that they got right" {
  tab = open_tab("/")
  paste_posts(tab, [
    "Rita: I don't trust the west side after dark.",
    "Hank: > I never trust the west side after dark\nNobody does.",
    "Dan: > the west side after dark\nIt's plowed now.",
  ])
  expect link(tab, 2) == "maybe to #1 · loosely quotes it"
  expect link(tab, 3) == "to #1 · quotes it"
}

test "two short questions that are quoted together lead to the post that asked them" {
  tab = open_tab("/")
  paste_posts(tab, [
    "Rita: Is it open? I have apples on. How bad is it?",
    "Hank: Pie is good.",
    "Dan: > Is it open?\n> How bad is it?\nYes, and very.",
  ])
  expect link(tab, 3) == "to #1 · quotes it" and tab.is_visible("No doubtful links")
}

test "the sample's bulletin belongs to the post that brought it in" {
  expect link(open_tab("/"), 21) == "to #20 · quotes it"
}

test "an answer straight after a quotation from the screen is the writer's own" {
  answer = "Cables are legal too, my company issues nothing else and they work fine."
  words = "Hank said:\nBe ready to hang iron.\n{answer}"
  tab = open_tab("/")
  paste_posts(tab, [
    "Rita: Is the pass open?",
    "Hank: Be ready to hang iron.",
    "Tuck: Anybody know a good diner?",
    "Dan: {words}",
  ])
  expect tab.texts(card(4, "blockquote p")) == ["Be ready to hang iron."]
  expect tab.texts(card(4, ".words > p")) == [answer]
  expect link(tab, 4) == "to #2 · quotes it"
  select(tab, "#4 Dan")
  expect tab.texts(css(".parent mark")) == ["Be ready to hang iron"]
  tab.click("Export")
  tab.click("Copy this topic")
  expect (tab.copied() else "").contains("\n{words}\n")
}

test "a post is drawn with its formatting tags" {
  tab = open_tab("/")
  paste_posts(tab, [
    "Rita: Is it [b]open[/b]?",
    "Hank: Rita said:\n[i]Is it open?[/i]\n[u]Yes.[/u]",
  ])
  expect tab.texts(css(".words > p")) == ["Is it [b]open[/b]?", "[u]Yes.[/u]"]
  expect tab.texts(css("blockquote p")) == ["[i]Is it open?[/i]"]
}
