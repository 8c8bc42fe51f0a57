// Places the posts that a thread lacks. A paste is placed in the thread as it is now, and if that
// has corrections, in the thread as it was pasted too. The steps are the same for both.
import ./incoming { Incoming }
import ./merging { Arrival, Landmarks, fit_among, in_order, slots_of }
import ./overlap { Overlap }
import ./placing { Placed, are_retimed, place_posts }
import ./post { Post, keep_corrections, unsigned_post }
import ./section { Section, posts_of }
import ./tally {
  are_the_new_posts, copies_among, copies_in, count_unsigned, new_copies, unsigned_copies,
}
import ./timeline { Calendar }

// A paste set against one of those threads. Every position here is one in `thread`.
pub data Lineup { thread: List<Post>, overlap: Overlap, landmarks: Landmarks, calendar: Calendar }
  where landmarks.numbers.size == thread.size and overlap.is_within(thread.size)

// `thread` has its times as they're now read, and `posts` has the new ones in order of time. For
// each of those, `turns` has its position in the paste, and `slots` how many of the thread's come
// first.
pub data Placement { thread: List<Post>, posts: List<Post>, turns: List<Int>, slots: List<Size> }
  where turns.size == slots.size == posts.size and every slot in slots { slot <= thread.size }

pub fn Lineup.place(self, incoming: Incoming) -> Placement {
  proved require @overlap.places.size == incoming.sections.size
  claim never panics
  claim terminates
  claim are_retimed(result.thread, @thread) and keep_corrections(result.thread, @thread)
  claim are_the_new_posts(result.posts, incoming, @overlap)
  claim result.posts.is_sorted_by(it => it.moment)
  claim if @thread.is_sorted_by(it => it.moment) {
    result.thread.is_sorted_by(it => it.moment)
      and fit_among(result.posts, result.slots, result.thread)
  }

  (placed, turns) = @read_new_posts(incoming.sections)
  unsigned = if @overlap.unsigned_place is none { incoming.unsigned[..] } else { "" }
  arrivals = with_unsigned(in_order(placed.added, turns), unsigned, @overlap.places, placed.thread)
  Placement {
    slots: slots_of(arrivals, placed.thread, @landmarks),
    posts: arrivals.map(it => it.post),
    turns: arrivals.map(it => it.turn),
    thread: placed.thread,
  }
}

// How many sections are repeats or edits, or go where the paste shows that they belong.
pub fn Lineup.count_placed(self, sections: [Section]) -> Int {
  proved require @overlap.places.size == sections.size

  (placed, _) = @read_new_posts(sections)
  sections.size - placed.added.size + placed.fitted
}

// Gives the posts that the thread lacks, and their positions in the paste. Unless that shows where
// they belong, their times are read on from the thread's last post.
fn Lineup.read_new_posts(self, sections: [Section]) -> (Placed, List<Size>) {
  proved require @overlap.places.size == sections.size
  claim never panics
  claim are_retimed(result.0.thread, @thread) and keep_corrections(result.0.thread, @thread)
  claim if @thread.is_sorted_by(it => it.moment) { result.0.thread.is_sorted_by(it => it.moment) }
  claim result.1.size == result.0.added.size
    and 0 <= result.0.fitted <= result.1.size <= sections.size
  claim if every place in @overlap.places { place is none } { result.0.added.size == sections.size }
  claim every sample: Post {
    copies_in(result.0.added, sample)
      == new_copies(sections, @overlap.places, sections.size, sample)
  }

  (fresh, turns) = new_sections(sections, @overlap.places)
  added = posts_of(fresh, @calendar, @thread.last()?.moment)
  placed = place_posts(added, turns, @thread, @landmarks, @calendar)
  (placed, turns)
}

// Gives the sections that the thread lacks, and their positions in the paste.
fn new_sections(sections: [Section], places: [Size?]) -> (List<Section>, List<Size>) {
  proved require places.size == sections.size
  claim result.1.size == result.0.size <= sections.size
  claim if every place in places { place is none } { result.0.size == sections.size }
  claim every sample: Post {
    copies_among(result.0, sample) == new_copies(sections, places, sections.size, sample)
  }

  var fresh = List<Section>(), turns = List<Size>()
  for at, section in sections {
    invariant every sample: Post {
      copies_among(fresh, sample) == new_copies(sections, places, at, sample)
    }

    if places[at] is not none { continue }
    fresh.push(section)
    turns.push(at)
  }

  (fresh, turns)
}

// Unsigned words have the time of the paste's earliest post, whether or not that's new.
fn with_unsigned(
  arrivals: [Arrival],
  unsigned: Str,
  places: [Size?],
  thread: [Post],
) -> List<Arrival> {
  proved require arrivals.size > 0 or places.any(it => it is not none)
  proved require every place in places {
    if place is some(it) { it < thread.size }
  }

  claim never panics
  claim if arrivals.is_sorted_by(it => it.post.moment) { result.is_sorted_by(it => it.post.moment) }
  claim result.size == arrivals.size + count_unsigned(unsigned)
  claim every sample: Post {
    copies_in(result.map(it => it.post), sample)
      == copies_in(arrivals.map(it => it.post), sample) + unsigned_copies(unsigned, sample)
  }

  if unsigned.is_empty() { return arrivals }
  moments = arrivals.map(it => it.post.moment) + places.filter_map(it => thread[try it].moment)
  earliest = moments.min() else panic("each section is new or thread")
  [Arrival { post: unsigned_post(earliest, unsigned), turn: -1, rank: -1 }] + arrivals
}
