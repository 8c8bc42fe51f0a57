import ./days_first { calendar_of }
import ./helpers { moment, saturday }
import ./stamp { read_stamp }

fn shown(found: Moment?) -> Text {
  if found is some(it) { time.format(it)[..16] } else { "none" }
}

// The time as it's read by itself.
fn leeway(stamp: Str) -> Leeway {
  read = calendar_of([], saturday()).moments_of([read_stamp(stamp) else :written(none, none)])[0]
  leeway_of(Post { number: 1, author: "Al", stamp, moment: read, body: "" }, saturday())
}

test "each form of time has its nearest readings on each side of a moment" {
  (stamp, before, after) = each(
    ("9:00", "2026-06-10T09:00", "2026-06-11T09:00"),
    ("12:00", "2026-06-10T12:00", "2026-06-10T12:00"),
    ("Monday at 9:00 AM", "2026-06-08T09:00", "2026-06-15T09:00"),
    ("Dec 28", "2025-12-28T23:59", "2026-12-28T00:00"),
    ("Jun 10", "2026-06-10T12:00", "2026-06-10T12:00"),
    ("Jan 10 9:00", "2026-01-10T09:00", "2027-01-10T09:00"),
    ("Jan 11 9:00", "2026-01-11T09:00", "none"),
    ("Jun 9, 2026", "2026-06-09T23:59", "none"),
    ("Jun 11, 2026 9:00", "none", "2026-06-11T09:00"),
    ("2 days ago", "none", "2027-01-06T12:50"),
    ("undated", "2026-06-10T12:00", "2026-06-10T12:00"),
  )
  (open, noon) = (leeway(stamp), moment("2026-06-10T12:00"))
  expect (shown(open.latest(noon)), shown(open.earliest(noon))) == (before, after)
}

// A stamp that begins with "+" is new.
fn settled(stamps: [Str]) -> List<Text> {
  settle(stamps.map(it => leeway(it.trim_prefix("+"))), stamps.map(it => it.starts_with("+")))
    .map(it => shown(it))
}

test "an earlier time goes back, and a later one goes forward only if it must" {
  expect settled(["9:00", "+23:00", "10:00"])
    == ["2027-01-08T09:00", "2027-01-08T23:00", "2027-01-09T10:00"]
  expect settled(["Today 9:00", "+23:00", "10:00"])
    == ["2027-01-09T09:00", "2027-01-09T23:00", "2027-01-10T10:00"]
}

test "a new time that can't fit is left out, and moves no other" {
  expect settled(["9:00", "+Jan 8, 2027", "+Jan 6", "Jan 7, 2027 9:00"])
    == ["2027-01-05T09:00", "none", "2027-01-06T00:00", "2027-01-07T09:00"]
}
