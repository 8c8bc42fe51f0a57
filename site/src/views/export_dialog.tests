import test_tabs { css, open_tab }
import ../rules/sample { sample_board }

with test_tabs

test "the topic that's shown is the one that's copied" {
  tab = open_tab("/")
  tab.click("Lift out Parking")
  tab.click("Export")
  expect tab.is_visible("4 links are still in doubt, and marked “probably”.")
  tab.click(css("dialog [role=tab]", text: "Parking"))
  tab.click("Copy this topic")
  copied = tab.copied() else ""
  expect copied.lines().filter_map(line => line.strip_prefix("--- ")?.cut(' ').0)
    == ["#13", "#15", "#16", "#23", "#19"]
  expect tab.texts(css("pre")) == [copied.words().list().join(" ")]
}

test "the download has every post once, with its words unchanged" {
  tab = open_tab("/")
  for title in ["Tire chains", "Diner and pie", "Parking"] { tab.click("Lift out {title}") }
  tab.click("Export")
  tab.click("Markdown")
  expect tab.has_text(css("pre"), "**#1 BigRigRita · Jan 6, 2027 1:42 pm**")
  tab.click("Download all")
  file = tab.downloads()[0]
  expect file.name == "kettle-pass-westbound-open-tonight.md"
  expect file.text().lines().count(line => line.starts_with("# ")) == 4
  for post in sample_board().thread.posts() { expect file.text().count("\n{post.body}\n") == 1 }
}

test "the download is called “thread” if the main topic's title has no words" {
  tab = open_tab("/")
  tab.click("Lift out Parking")
  tab.type("Topic title", "???")
  tab.press("enter")
  tab.click("Export")
  tab.click("BBCode")
  tab.click("Download all")
  file = tab.downloads()[0]
  expect file.name == "thread.txt" and file.text().lines()[0] == "[size=150][b]???[/b][/size]"
}
