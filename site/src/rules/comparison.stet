// Compares a paste with the thread as it was pasted, and carries what that shows over to the thread
// as it is now.
import ./as_pasted { AsPasted, as_pasted, is_order }
import ./days_first { calendar_for, follow_typed_times, redated }
import ./incoming { Incoming }
import ./lineup { Lineup, Placement }
import ./merging { Landmarks, landmarks_of }
import ./overlap { Overlap, has_corrected_time, is_sound, overlap_of }
import ./post { Post, are_noted, are_reread }
import ./section { are_posts_of, posts_of }
import ./tally { copies_in }
import ./timeline { Calendar }

// `pasted` has a post for each section. The positions in `overlap` and `landmarks` are
// `original`'s.
//
// If the paste has a post at its corrected time, the forum has the correction too, and so its page
// is in the order of the thread as it is now. That's `follows_corrections`.
pub type Comparison {
  pub readonly pasted: List<Post>,
  original: AsPasted,
  overlap: Overlap,
  landmarks: Landmarks,
  calendar: Calendar,
  follows_corrections: Bool,
}
  claim @landmarks.numbers.size == @original.posts.size and @overlap.places.size == @pasted.size
  claim @overlap.is_within(@original.posts.size)

pub fn compare(incoming: Incoming, known: [Post], now: Moment) -> Comparison {
  claim never panics
  claim terminates
  claim result.is_of(incoming, known)
  claim if incoming.are_all_new { result.overlap.is_empty() }

  // The repeats and edits are those of the thread as it was pasted, with its corrected times too.
  claim if not incoming.are_all_new
      and choose_calendar(incoming, known, now) returns calendar
      and AsPasted(known, calendar) returns original
      and posts_of(incoming.sections, calendar, none) returns pasted
      and has_corrected_time(pasted, original) returns follows_corrections
      and overlap_of(pasted, incoming.unsigned, original, follows_corrections) returns overlap {
    result.overlap == overlap and result.original.positions == original.positions
  }

  compare_by(choose_calendar(incoming, known, now), incoming, known)
}

fn compare_by(calendar: Calendar, incoming: Incoming, known: [Post]) -> Comparison {
  original = AsPasted(known, calendar)
  pasted = posts_of(incoming.sections, calendar, none)
  follows_corrections = has_corrected_time(pasted, original)
  overlap = if incoming.are_all_new {
    Overlap { places: List.filled(pasted.size, none) }
  } else {
    overlap_of(pasted, incoming.unsigned, original, follows_corrections)
  }

  landmarks = landmarks_of(pasted, original, overlap)
  Comparison { pasted, original, overlap, landmarks, calendar, follows_corrections }
}

// It has a post for each section, and takes each only for a post of this thread by the same author.
pub spec fn Comparison.is_of(self, incoming: Incoming, known: [Post]) -> Bool {
  are_posts_of(@pasted, incoming.sections)
    and @original.is_of(known)
    and is_sound(@overlap, @pasted, incoming.unsigned, @original.posts)
}

fn choose_calendar(incoming: Incoming, known: [Post], now: Moment) -> Calendar {
  stamps = incoming.sections.map(it => it.heading.stamp)
  calendar_for(stamps, as_pasted(known), now, calendar => {
    comparison = compare_by(calendar, incoming, known)
    lineup = if comparison.follows_corrections {
      comparison.lineup_now(known)
    } else {
      comparison.lineup_as_pasted()
    }

    lineup.count_placed(incoming.sections)
  })
}

// The same comparison, with each position turned into that post's in the thread as it is now.
pub fn Comparison.lineup_now(self, known: [Post]) -> Lineup {
  proved require @original.is_of(known)
  claim never panics
  claim terminates
  claim are_reread(result.thread, known) and follow_typed_times(result.thread, known)
  claim if known.is_sorted_by(it => it.moment) { result.thread.is_sorted_by(it => it.moment) }
  claim if overlap_now(@overlap, @original.positions) returns moved { result.overlap == moved }
  claim if @overlap.is_empty() { result.overlap.is_empty() }
  claim every unsigned: Text {
    if is_sound(@overlap, @pasted, unsigned, @original.posts) {
      is_sound(result.overlap, @pasted, unsigned, result.thread)
    }
  }

  positions = @original.positions
  Lineup {
    thread: redated(known, @calendar),
    overlap: overlap_now(@overlap, positions),
    landmarks: Landmarks {
      numbers: marks_now(@landmarks.numbers, positions, known),
      turns: marks_now(@landmarks.turns, positions, known),
    },
    calendar: @calendar,
  }
}

// A page that follows the corrections says nothing of where the corrected posts were as pasted.
fn Comparison.lineup_as_pasted(self) -> Lineup {
  turns = List.filled_by(@landmarks.turns.size, place => {
    if @follows_corrections and @original.corrected.has(place) {
      none
    } else {
      @landmarks.turns[place]
    }
  })

  Lineup {
    thread: @original.posts,
    overlap: @overlap,
    landmarks: Landmarks { numbers: @landmarks.numbers, turns },
    calendar: @calendar,
  }
}

// Notes in each post where it would be with no corrections. If there are none, it's there already.
pub fn Comparison.noted(self, take placement: Placement, incoming: Incoming) -> Placement {
  proved require placement.thread.size == @original.posts.size
  proved require incoming.sections.size == @pasted.size
  claim never panics
  claim terminates
  claim are_noted(result.thread, placement.thread) and are_noted(result.posts, placement.posts)
  claim result.slots == placement.slots
  claim every sample: Post {
    copies_in(result.posts, sample) == copies_in(placement.posts, sample)
  }

  if placement.thread.all(it => it.correction is none) { return placement }
  @original.noted(placement, @lineup_as_pasted().place(incoming))
}

fn overlap_now(overlap: Overlap, positions: [Size]) -> Overlap {
  require overlap.is_within(positions.size)

  Overlap {
    places: overlap.places.map(place => positions[try place]),
    unsigned_place: overlap.unsigned_place.map(place => positions[place]),
  }
}

// A corrected post that has gone past another with a mark keeps its own only if the marks then
// rise. Otherwise its mark says nothing of where it is, and would draw new posts out of place.
fn marks_now(marks: [Int?], positions: [Size], known: [Post]) -> List<Int?> {
  proved require is_order(positions, known.size), marks.size == known.size
  claim never panics
  claim result.size == known.size
  claim every place, at in positions {
    result[at] == marks[place] or (result[at] is none and known[at].correction is not none)
  }

  var now: List<Int?> = List.filled(positions.size, none), movers = List<Size>()
  for place, at in positions {
    invariant every mover in movers {
      mover < positions.size and known[positions[mover]].correction is not none
    }

    has_passed = known[at].correction is not none and any other in 0..positions.size {
      marks[other] is not none and (other < place) != (positions[other] < at)
    }

    if has_passed { movers.push(place) } else { now[at] = marks[place] }
  }

  for mover in movers {
    now[positions[mover]] = marks[mover]
    if not now.filter_map(it => it).is_sorted_by(it => it) { now[positions[mover]] = none }
  }

  now
}
