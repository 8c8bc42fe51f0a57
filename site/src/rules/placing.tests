import time
import ./helpers { after_adding, profiles, weekday_times }
import ./paste { read_paste }
import ./post { Post }

fn saturday() -> Moment {
  time.parse("2027-01-09T13:00:00Z") else panic("not a moment")
}

// The thread that the pastes make, if each is added `pause` after the one before it.
fn thread_after(pastes: [Text], now: Moment = saturday(), pause: Duration = 0s) -> List<Post> {
  var thread = List<Post>()
  for at, text in pastes {
    thread = after_adding(thread, text, now + pause * at) else panic("it's refused")
  }

  thread
}

fn marks(thread: [Post]) -> Text { thread.map(post => post.mark()).join(" ") }

test "a missed first page goes first, whatever its times leave open, on any day of the week" {
  times = each(
    weekday_times,
    ["Dec 28", "Dec 30", "Jan 3", "Jan 5"],
    ["23:40", "23:50", "0:10", "0:20"],
    ["11/5/2026", "11/6/2026", "12/1/2026", "12/3/2026"],
  )
  now = saturday() + 24h * each(0..7)
  thread = thread_after([profiles([3, 4], times), profiles([1, 2], times)], now: now)
  expect marks(thread) == "1 2 3 4" and thread.map(post => post.stamp[..]) == times
}

test "ages don't mix pages that are added in the right order" {
  times = ["4 days ago", "2 days ago", "3 days ago", "5 hours ago"]
  expect marks(thread_after([profiles([1, 2], times), profiles([3, 4], times)], pause: 12h))
    == "1 2 3 4"
}

test "dates that rule out the order of the numbers still decide" {
  times = ["Jan 7, 2027", "Jan 8, 2027", "Jan 5, 2027", "Jan 6, 2027"]
  (first, second) = (profiles([1, 2], times), profiles([3, 4], times))
  expect marks(thread_after(each([first, second], [second, first]))) == "3 4 1 2"
}
