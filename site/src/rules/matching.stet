// Tells whether a pasted post is the same post as another, whatever their words. There are three
// tests, with the strictest about times first. Each needs the two posts to have one author.
//
//   matches            No numbers that differ. The times agree as they're read, or as corrected.
//   matches_by_number  One number. Either time may also be read in any other way that it allows.
//   matches_as_copy    One number, in one paste. The first time may also have gone stale.
import ./leeway { could_be_in }
import ./post { Post }
import ./stamp { SecondOfDay }
import ./timeline { Period, period_of, stamp_of }

// A post with its time read once, since it's compared with many. `number` is the forum's.
pub data Entry { post: Post, number: Int?, written: When, corrected: Period? }

// When a post may have been written. A time of day with no date could be on any day.
pub type When = within(Period) | any_day_at(SecondOfDay) | unknown

// Which readings of two times are tried. Each has all those of the one before it.
type Readings = as_pasted | or_corrected | or_any_other

pub fn entry_of(post: Post, number: Int?, correction: Moment?) -> Entry {
  written: When = match stamp_of(post) {
    :written(none, some(clock)) => :any_day_at(clock)
    stamp => if period_of(stamp, post) is some(period) { :within(period) } else { :unknown }
  }

  Entry { post, number, written, corrected: correction.map(it => Period { from: it, to: it }) }
}

pub fn entries_of(posts: [Post], numbers: [Int?], corrected: Map<Int, Moment>) -> List<Entry> {
  proved require numbers.size == posts.size
  claim result.size == posts.size
  claim every at in 0..posts.size {
    result[at].post == posts[at] and result[at].number == numbers[at]
  }

  List.filled_by(posts.size, at => entry_of(posts[at], numbers[at], corrected.get(at)))
}

// This is enough for a repeat if the words are the same, and for an edit if it's beside a repeat.
pub fn Entry.matches(self, original: Entry) -> Bool {
  (@number is none or original.number is none or @number == original.number)
    and @has_byline_of(original, :or_corrected)
}

pub fn Entry.repeats(self, original: Entry) -> Bool {
  @matches(original) and @post.body == original.post.body
}

// The paste has a time that only the moderator had given this post.
pub fn Entry.has_only_corrected_time_of(self, original: Entry) -> Bool {
  @has_byline_of(original, :or_corrected) and not @has_byline_of(original, :as_pasted)
}

// This is enough for a repeat or an edit, even in a post that's pasted alone.
pub fn Entry.matches_by_number(self, original: Entry) -> Bool {
  claim if @number is not none and original.number is not none and @matches(original) { result }

  @number is not none and @number == original.number and @has_byline_of(original, :or_any_other)
}

// This is enough for an extra copy if the words are the same. `later` is further down the paste.
// `known` is the thread as it is now, where a corrected post has two times, and each copy may have
// either.
pub fn Entry.matches_as_copy(self, later: Entry, known: [Post]) -> Bool {
  proved require @number is not none, @number == later.number, @post.author == later.post.author
  claim never panics
  claim terminates
  claim if @matches_by_number(later) { result }

  @matches_by_number(later) or @could_age_into(later) or known.any(post => {
    if post.correction is none or post.number != @number { return false }
    original = entry_of(post.uncorrected(), post.number, post.moment)
    @matches_by_number(original) and later.matches_by_number(original)
  })
}

fn Entry.has_byline_of(self, other: Entry, readings: Readings) -> Bool {
  if @post.author != other.post.author { return false }

  // "Today" becomes "Yesterday", so the stamps needn't be written the same.
  if @post.stamp == other.post.stamp or @written.meets(other.written) { return true }
  if readings is :as_pasted { return false }
  if other.corrected is some(period) and @written.meets_period(period) { return true }
  readings is :or_any_other and (@could_be_read_as(other) or other.could_be_read_as(self))
}

// Whatever its time leaves open, such as a weekday's week, is read to fit either of the other's.
fn Entry.could_be_read_as(self, other: Entry) -> Bool {
  (other.written is :within(period) and could_be_in(@post, period))
    or (other.corrected is some(period) and could_be_in(@post, period))
}

// Text may have waited in the dialog, and then its "Today" or "5 minutes ago" is older than it
// says.
fn Entry.could_age_into(self, later: Entry) -> Bool {
  (:within(own), :within(period)) = (@written, later.written) else return false
  period.from <= own.to and match stamp_of(@post) {
    :ago(_) | :written(some(:days_ago(_)), none) => true
    :written(some(:days_ago(_)), some(clock)) => period.has_clock(clock)
    else => false
  }
}

pub fn When.is_exact(self) -> Bool { self is :within(period) and period.from == period.to }

fn When.meets(self, other: When) -> Bool {
  match self {
    :within(period) => other.meets_period(period)
    :any_day_at(_) if other is :within(period) => @meets_period(period)
    :any_day_at(_) => self == other
    :unknown => false
  }
}

fn When.meets_period(self, period: Period) -> Bool {
  match self {
    :within(own) => own.overlaps(period)
    :any_day_at(clock) => period.has_clock(clock)
    :unknown => false
  }
}
