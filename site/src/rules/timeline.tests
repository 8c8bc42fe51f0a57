import ./stamp { read_stamp }

fn moment(text: Str) -> Moment { time.parse("{text}:00Z") else panic("not a moment") }
fn now() -> Moment { moment("2027-01-08T21:00") }

fn stamps(texts: [Str]) -> List<Stamp> {
  texts.map(text => read_stamp(text) else panic("not a stamp"))
}

fn placed(texts: [Str]) -> List<Text> {
  moments_of(stamps(texts), now()).map(it => Text(time.format(it).first_bytes(16)))
}

test "a clock that goes back has passed midnight" {
  expect placed(["Jan 5, 2027 23:50", "23:55", "00:10"])
    == ["2027-01-05T23:50", "2027-01-05T23:55", "2027-01-06T00:10"]
}

test "a clock with no day before it takes the first day that's named" {
  expect placed(["08:00", "Jan 5, 2027 09:00"]) == ["2027-01-05T08:00", "2027-01-05T09:00"]
}

test "dates with no year are in the past, and run over New Year" {
  expect placed(["Dec 30", "Jan 2"]) == ["2026-12-30T00:00", "2027-01-02T00:00"]
  expect placed(["Mar 3", "Nov 9"]) == ["2026-03-03T00:00", "2026-11-09T00:00"]
}

test "one date that can only be day first settles the others" {
  expect placed(["3/4/2026"]) == ["2026-03-04T00:00"]
  expect placed(["3/4/2026", "13/4/2026"]) == ["2026-04-03T00:00", "2026-04-13T00:00"]
}

test "ages count back from now" {
  expect placed(["Yesterday 7:00", "2 hours ago"]) == ["2027-01-07T07:00", "2027-01-08T19:00"]
}

test "a date with no clock stays after the posts above it on that day" {
  expect placed(["Jan 5 09:00", "Jan 5"]) == ["2027-01-05T09:00", "2027-01-05T09:00"]
}

test "a thread that runs backward is told from one that runs overnight" {
  expect is_newest_first(stamps(["11:00", "10:00", "09:30", "09:00"]), now())
  expect not is_newest_first(stamps(["22:00", "07:00"]), now())
  expect not is_newest_first(stamps(["09:00", "09:30", "23:00", "01:00"]), now())
}
