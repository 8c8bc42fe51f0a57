fn at(hour: Int, minute: Int) -> Int { hour * 3600 + minute * 60 }

test "dates are read as the common forums write them" {
  january_8: Day = :dated(2027, 1, 8)
  expect read_stamp("2027-01-08 06:12") == :written(january_8, at(6, 12))
  expect read_stamp("Fri Jan 08, 2027 6:12 pm") == :written(january_8, at(18, 12))
  expect read_stamp("8th January 2027 at 18:12:30") == :written(january_8, at(18, 12) + 30)
  expect read_stamp("8.1.2027") == :written(january_8, none)
  expect read_stamp("Jan 8") == :written(:dated(none, 1, 8), none)
  expect read_stamp("01-08-27, 06:12 AM") == :written(:numbered(1, 8, 2027), at(6, 12))
  expect read_stamp("Yesterday at 9:05pm") == :written(:days_ago(1), at(21, 5))
  expect read_stamp("3 hours ago") == :ago(3h)
  expect read_stamp("1970-01-01T01:00:00+01:00") == :exact(Moment.from_ms(0))
}

test "twelve in the morning is midnight" {
  expect read_stamp("12:05 am") == :written(none, at(0, 5))
  expect read_stamp("12:05 pm") == :written(none, at(12, 5))
}

test "a zone's name after a time of day is ignored, and the time is read as written" {
  zone = each("ET", "MDT", "ACWST", "est", "UTC+1", "GMT-0700", "UTC+05:30", "UTC −3")
  expect read_stamp("Jan 8, 2027 6:12 pm {zone}") == :written(:dated(2027, 1, 8), at(18, 12))
  expect read_stamp("18:12 {zone}, 8 Jan 2027") == :written(:dated(2027, 1, 8), at(18, 12))
  expect read_stamp("6:12PM {zone}") == :written(none, at(18, 12))
}

test "capitals after a time that mean something else aren't a zone" {
  expect read_stamp("6:12 PM") == :written(none, at(18, 12))
  expect read_stamp("6:12 PM JAN 8") == :written(:dated(none, 1, 8), at(18, 12))
  expect read_stamp("6:12 TODAY") == :written(:days_ago(0), at(6, 12))
}

test "only a zone's name straight after a time of day is taken for a zone" {
  ending = each("Z", "CLOSED", "Mdt", "mdt", "PM", "AM", "UTC+", "CET+1", "MDT +1", "NO WAY")
  expect read_stamp("18:12 {ending}") is none
  expect read_stamp(each("MDT 18:12", "Jan 8 MDT")) is none
}

test "text that's more or less than a time isn't read as one" {
  text = each("", "Monday", "25:00", "13:00 pm", "3:1", "closed at 6:12", "May", "13/13/2027")
  expect read_stamp(text) is none
}

test "no text makes the reading of a heading's time panic" (text: Text) { _ = read_stamp(text) }
