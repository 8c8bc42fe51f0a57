import test_tabs { css, open_blank_tab, open_tab }
import ./helpers { link, main_title, paste_thread }

with test_tabs

test "topics and choices outlast a reload, and what was undone stays undone" {
  tab = open_tab("/")
  helpers.select(tab, "#21 BigRigRita")
  tab.click("Put it under #7 Flatbed Joe")
  tab.click("Lift out Tire chains")
  tab.click("Lift out Parking")
  tab.click("Undo")
  tab.reload()
  expect helpers.topics(tab) == ["{main_title} 18 posts", "Tire chains 6 posts"]
  expect link(tab, 21) == "to #7 · your choice"
}

test "two tabs build on each other's work, and neither can undo the other's" {
  (first, second) = (open_tab("/"), open_tab("/"))
  first.click("Lift out Tire chains")
  second.click("Lift out Parking")
  expect helpers.topics(first)
    == ["{main_title} 13 posts", "Tire chains 6 posts", "Parking 5 posts"]
  expect first.is_disabled("Undo")
}

test "another tab's shorter thread replaces this one, with its selection" {
  (first, second) = (open_tab("/"), open_tab("/"))
  helpers.select(first, "#24 BigRigRita")
  paste_thread(second, "Ann - 9:00\nAnyone there?")
  expect helpers.topics(first) == ["Untitled thread 1 post"]
    and first.is_visible("No doubtful links")
}

// When this was saved, #3 and #4 were guessed to answer #2, and Tuck's heading wasn't recognized.
const older_save = [
  `{"posts":[`,
  `{"number":1,"author":"Rita","stamp":"1:10 pm","moment":"2027-01-06T13:10:00.000Z",`,
  `"body":"How bad is the grade? I have apples on. Is there any parking at the summit?"},`,
  `{"number":2,"author":"Hank","stamp":"1:15 pm","moment":"2027-01-06T13:15:00.000Z",`,
  `"body":"> How bad is the grade? Is there any parking at the summit?\nSeven percent, and no."},`,
  `{"number":3,"author":"Dan","stamp":"1:20 pm","moment":"2027-01-06T13:20:00.000Z",`,
  `"body":"> Is there any parking at the summit?\nTwo spots."},`,
  `{"number":4,"author":"Al","stamp":"1:25 pm","moment":"2027-01-06T13:25:00.000Z",`,
  `"body":"> How bad is the grade?\nSteep.\nTuck — 1:30 pm MDT\nClosed now."}],`,
  `"choices":["inferred","inferred","inferred",{"beneath":1}],`,
  `"homes":[0,0,1,0],"titles":["The pass","Parking"]}`,
].join("")

test "a save keeps its posts, topics and choices, even where the guesses have changed" {
  tab = open_blank_tab()
  tab.store(:local, "untangle", older_save)
  tab.visit("/")
  expect helpers.topics(tab) == ["The pass 3 posts", "Parking 1 post"]
  expect helpers.shape(tab) == "1 -2 --4" and link(tab, 4) == "to #2 · your choice"
  expect tab.texts(helpers.card(4, ".words > p")) == ["Steep. Tuck — 1:30 pm MDT Closed now."]
  expect tab.texts(helpers.card(1, ".pointer")) == ["Answered by #3 Dan in Parking: Two spots."]
}

test "a damaged save is reported, and the sample opens" {
  tab = open_blank_tab()
  tab.store(:local, "untangle", `{"posts": 7}`)
  tab.visit("/")
  expect helpers.topics(tab) == ["{main_title} 24 posts"]
  expect tab.has_text(css(".toast"), "couldn't be read")
}

test "work goes on when storage is full, with a warning" {
  tab = open_tab("/")
  tab.set_storage_full(true)
  tab.click("Lift out Parking")
  expect helpers.topics(tab).size == 2
  expect tab.is_visible("This browser couldn't save your changes. Export them before you leave.")
}

test "a half-typed title doesn't go to a thread that another tab has pasted since" {
  (first, second) = (open_tab("/"), open_tab("/"))
  first.type("Topic title", "The pass")
  title = each("Flat loaves", main_title)
  paste_thread(second, "{title}\nAnn - 9:00\nAnyone there?")
  first.click("One line each")
  expect helpers.topics(second) == ["{title} 1 post"] and first.value("Topic title") == title
  second.click("Undo")
  expect helpers.topics(first) == ["{main_title} 24 posts"]
}
