import ./helpers { after_adding, moment, saturday }

test "a date with its year and a time of day is read as a heading's would be" {
  text = each(
    "Nov 1, 2026 2:10 am",
    "2026-11-01 02:10",
    " Sun 1 November 2026 at 2:10AM ",
    "Nov 1, 2026 2:10 am EST",
    "11/1/2026 2:10",
    "1.11.26 2:10",
    "2026-11-01T02:10:00Z",
  )
  expect read_typed_time(text, []) == moment("2026-11-01T02:10:00")
}

test "a time that leaves something open, or that doesn't exist, is refused" {
  (text, reason) = each(
    ("", BadTime.blank),
    ("  ", BadTime.blank),
    ("soon", BadTime.unreadable),
    ("Nov 1, 2026 25:10", BadTime.unreadable),
    ("2:10 am", BadTime.no_date),
    ("Yesterday 2:10 am", BadTime.no_date),
    ("Sun 2:10 am", BadTime.no_date),
    ("2 hours ago", BadTime.no_date),
    ("Nov 1 2:10 am", BadTime.no_year),
    ("Nov 1, 2026", BadTime.no_clock),
    ("Nov 31, 2026 2:10 am", BadTime.no_such_day),
    ("2027-02-29 02:10", BadTime.no_such_day),
    ("31/11/2026 2:10", BadTime.no_such_day),
  )
  _ = read_typed_time(text, []) catch found {
    expect found == reason
    return
  }

  panic("it's taken")
}

test "days come first if they do in the thread, or if they have to" {
  (dates, text, day) = each(
    (["#1 Al - Jan 6, 2026"], "3/4/2026", "03-04"),
    (["#1 Al - Jan 6, 2026"], "13/4/2026", "04-13"),
    (["#1 Al - 4/2/2026"], "3/4/2026", "03-04"),
    (["#1 Al - 13/4/2026"], "3/4/2026", "04-03"),
    (["#1 Al - 13/4/2026"], "3/14/2026", "03-14"),
    (["#2 Al - 4/2/2026", "#1 Al - 5/1/2026"], "3/4/2026", "04-03"),
    (["#2 Al - 4/2/2026", "#3 Al - 4/2/2026 9:00", "#1 Al - 5/1/2026"], "3/4/2026", "04-03"),
  )
  var posts = List<Post>()
  for heading in dates {
    posts = after_adding(posts, "{heading}\nYes.", saturday()) else panic("it's refused")
  }

  expect read_typed_time("{text} 9:00", posts) == moment("2026-{day}T09:00:00")
}

test "the time that's shown for a post that was dated by its age is that very time" {
  posts = after_adding([], "Al - 2 hours ago\nYes.", moment("2027-01-09T13:00:07.25"))
    else panic("it's refused")
  expect read_typed_time("Jan 9, 2027 11:00:07 am", posts) == posts[0].moment
  expect read_typed_time("Jan 9, 2027 11:00 am", posts) == moment("2027-01-09T11:00:00")
}

test "a time is written in full, with its seconds if it has any" {
  expect in_full(moment("2026-11-01T01:10:00")) == "Nov 1, 2026 1:10 am"
  expect in_full(moment("2026-06-30T00:05:00")) == "Jun 30, 2026 12:05 am"
  expect in_full(moment("2026-09-09T12:00:07.5")) == "Sep 9, 2026 12:00:07 pm"
}

test "a time that's written in full is read back" (seconds: u32, is_before_1970: Bool) {
  written = Moment.from_ms(0) + 1s * (if is_before_1970 { -Int(seconds / 2) } else { Int(seconds) })
  expect read_typed_time(in_full(written), []) == written
}

test "no text makes the reading of a typed time panic" (text: Text) {
  _ = read_typed_time(text, []) catch _ { return }
}

test "a thread whose days come first because of today's date has a typed date read so too" {
  (date, day) = each(("6/1/2027", "01-05"), ("1/6/2027", "05-01"))
  posts = after_adding([], "Al - {date}\nYes.", saturday()) else panic("it's refused")
  expect read_typed_time("5/1/2027 9:00", posts) == moment("2027-{day}T09:00:00")
}
