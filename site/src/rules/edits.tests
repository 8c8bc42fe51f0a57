import ./helpers { Remark, Speaker, after_adding, next_friday }
import ./paste { read_paste }

type Times = in_full | newest_first | of_day | aging | all_alike | missing

// Each post is a day after the one before it. `days_later` counts from the first paste.
fn Times.heading(self, speaker: Speaker, at: Int, days_later: Int) -> Text {
  match self {
    :in_full | :newest_first => "#{at + 1} {speaker.name} - Jan {at + 1}, 2027 6:12"
    :of_day => "{speaker.name} - 6:{10 + at}"
    :aging => "{speaker.name} - {3 * (10 - at) + days_later} days ago"
    :all_alike => "{speaker.name} - 6:12"
    :missing => "{speaker.name}:"
  }
}

fn Times.page(self, posts: [(Speaker, Text)], from: Int, days_later: Int) -> Text {
  written = List
    .filled_by(posts.size, at => "{@heading(posts[at].0, at, days_later)}\n{posts[at].1}")[from..]
    .list()
  (if self is :newest_first { written.reversed() } else { written }).join("\n\n")
}

data Posted { speaker: Speaker, remark: Remark, is_edited: Bool }
type Page = List<Posted> where 2 <= it.size <= 6

test "a thread that's pasted again says what the forum now says, and each post keeps its place" (
  page: Page,
  more: List<Speaker>,
  cut: u8,
) {
  times = each(Times.in_full, :newest_first, :of_day, :aging, :all_alike, :missing)

  // Posts that have the same time can only be told apart by their words.
  are_times_alike = times is :all_alike | :missing
  before = List.filled_by(page.size, at => {
    (page[at].speaker, Text(if are_times_alike { "Post {at}." } else { page[at].remark.name }))
  })

  from = Int(cut) % (page.size - 1)
  var after = copy before
  for at in from..page.size {
    if page[at].is_edited { after[at].1.add(" Or not.") }
  }

  for speaker in more.first_items(3) { after.push((speaker, "New {after.size}.")) }

  // Some post has to be the same, and if times can't show the overlap, one at its ends.
  ends = if are_times_alike {
    [page[from], page[page.size - 1]].list()
  } else {
    page[from..].list()
  }

  if after == before or ends.all(it => it.is_edited) { return }

  known = read_paste(times.page(before, 0, 0), next_friday()).posts
  thread =
    after_adding(known, times.page(after, from, 2), next_friday() + 48h) else panic("it's refused")
  expect thread.map(post => (post.author, post.body)) == after.map(it => (Text(it.0.name), it.1))
  for at, post in known { expect Post { ..thread[at], body: post.body } == post }
}
