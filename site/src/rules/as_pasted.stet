// The forum knows nothing of corrections, so its pages are compared with the thread as it was
// pasted: with the forum's times, and in the order that they gave it. But a correction may be to
// the forum's own time, so a post is known by that too.
import ./merging { Arrival, Landmarks }
import ./overlap { Corrections, Overlap, has_corrected_time, is_sound }
import ./post { Pasted, Post, are_reread, is_retimed, keep_corrections }
import ./stamp { read_stamp }
import ./timeline { Calendar }

pub fn as_pasted(posts: [Post]) -> List<Post> {
  claim never panics
  claim if posts.all(it => it.correction is none and it.pasted is none) { result == posts }

  pasted_order(posts).map(at => posts[at].uncorrected())
}

// The posts' positions, in the order that they'd have if no time had been corrected.
pub fn pasted_order(posts: [Post]) -> List<Size> {
  claim never panics
  claim is_order(result, posts.size)
  claim if posts.all(it => it.pasted is none) {
    every at in 0..posts.size { result[at] == at }
  }

  turns = posts.sorted_indexes(
    (first, second) => (first.pasted?.place else -1) < (second.pasted?.place else -1)
  )

  // Only a save that was edited by hand has a place that's past the end.
  var order = List<Size>()
  for done, at in turns {
    invariant order.size == done
    invariant every it: Size { order.has(it) == turns[..done].has(it) }
    invariant every later in 0..done {
      every earlier in 0..later { order[earlier] != order[later] }
    }

    order.insert(min(posts[at].pasted?.place else done, done), at)
  }

  order
}

// What was typed is read as the paste's dates are, since it's compared with them.
pub fn corrections_of(posts: [Post], calendar: Calendar) -> Corrections {
  claim never panics

  var times = Map<Int, Moment>()
  positions = pasted_order(posts)
  for place, at in positions {
    if posts[at].correction is some(typed) and read_stamp(typed) is some(stamp) {
      times[place] = calendar.moment_of(stamp, posts[at].moment)
    }
  }

  Corrections { times, positions }
}

// It has each position once.
pub spec fn is_order(order: [Size], size: Int) -> Bool {
  order.size == size and (every at in 0..size { order.has(at) }) and every at in 0..size {
    order[at] < size and every other in 0..at { order[other] != order[at] }
  }
}

// The post at this position, with the time that the moderator typed as `text`.
pub fn corrected(posts: [Post], at: Size, text: Str, moment: Moment) -> Post {
  require at < posts.size
  claim never panics
  claim result == Post { ..posts[at], moment, correction: text, pasted: result.pasted }
  claim result.uncorrected() == posts[at].uncorrected()

  place = pasted_order(posts).find(at) else panic("each post has a place")
  Post { ..posts[at], moment, correction: text, pasted: posts[at].uncorrected().pasted_at(place) }
}

// Turns positions in the thread as it was pasted into those in the thread as it is.
pub fn overlap_now(overlap: Overlap, order: [Size]) -> Overlap {
  require if overlap.unsigned_place is some(at) { at < order.size }
  require every place in overlap.places {
    if place is some(at) { at < order.size }
  }

  Overlap {
    places: overlap.places.map(place => order[try place]),
    unsigned_place: overlap.unsigned_place.map(place => order[place]),
  }
}

pub proof fn stays_sound(
  overlap: Overlap,
  pasted: [Post],
  unsigned: Str,
  original: [Post],
  order: [Size],
  posts: [Post],
) {
  require is_sound(overlap, pasted, unsigned, original),
    is_order(order, posts.size),
    original.size <= posts.size
  require every at in 0..original.size { is_retimed(original[at], posts[order[at]].uncorrected()) }
  claim overlap_now(overlap, order) returns _
  claim if overlap_now(overlap, order) returns now { is_sound(now, pasted, unsigned, posts) }
}

// A page that has a corrected time says nothing of where the corrected posts were as pasted.
pub fn landmarks_as_pasted(
  landmarks: Landmarks,
  pasted: [Post],
  original: [Post],
  corrections: Corrections,
) -> Landmarks {
  claim never panics
  claim result.numbers == landmarks.numbers

  if not has_corrected_time(pasted, original, corrections) { return landmarks }
  turns = List.filled_by(landmarks.turns.size, at => if corrections.times.has(at) {
    none
  } else {
    landmarks.turns[at]
  })

  Landmarks { ..landmarks, turns }
}

pub fn landmarks_now(landmarks: Landmarks, order: [Size], posts: [Post]) -> Landmarks {
  proved require is_order(order, posts.size), landmarks.numbers.size == posts.size
  claim never panics
  claim result.numbers.size == posts.size

  Landmarks {
    numbers: marks_now(landmarks.numbers, order, posts),
    turns: marks_now(landmarks.turns, order, posts),
  }
}

// A corrected post that has gone past another with a mark keeps its own only if the marks then
// rise. Otherwise its mark says nothing of where it is, and would draw new posts out of place.
fn marks_now(marks: [Int?], order: [Size], posts: [Post]) -> List<Int?> {
  proved require is_order(order, posts.size), marks.size == posts.size
  claim never panics
  claim result.size == posts.size
  claim every place, at in order {
    result[at] == marks[place] or (result[at] is none and posts[at].correction is not none)
  }

  var now: List<Int?> = List.filled(order.size, none), movers = List<Size>()
  for place, at in order {
    invariant every mover in movers {
      mover < order.size and posts[order[mover]].correction is not none
    }

    has_passed = posts[at].correction is not none and any other in 0..order.size {
      marks[other] is not none and (other < place) != (order[other] < at)
    }

    if has_passed { movers.push(place) } else { now[at] = marks[place] }
  }

  for mover in movers {
    now[order[mover]] = marks[mover]
    if not now.filter_map(it => it).is_sorted_by(it => it) { now[order[mover]] = none }
  }

  now
}

// What a paste would have made of the thread as it was pasted, which is kept for the next paste.
// `known` is in that thread's order, and `added` goes by each new post's position in the paste.
pub data Notes { known: List<Pasted> = [], added: Map<Int, Pasted> = Map() }

// `slots` says how many of the thread's posts come before each new one.
pub fn notes_of(known: [Post], arrivals: [Arrival], slots: [Size]) -> Notes {
  proved require slots.size == arrivals.size, every slot in slots { slot <= known.size }
  claim never panics

  var notes = Notes {}
  for at, post in known {
    notes.known.push(post.pasted_at(at + slots.partition_point(it => it <= at)))
  }

  for at, it in arrivals { notes.added[it.turn] = it.post.pasted_at(slots[at] + at) }
  notes
}

pub fn Notes.on_thread(self, posts: [Post], order: [Size]) -> List<Post> {
  proved require is_order(order, posts.size)
  claim never panics
  claim are_reread(result, posts) and keep_corrections(result, posts)
  claim every at in 0..posts.size { result[at].moment == posts[at].moment }

  var noted = posts.list()
  for place, at in order { noted[at].pasted = @known.get(place) }
  noted
}

pub fn Notes.on_arrivals(self, arrivals: [Arrival]) -> List<Arrival> {
  claim never panics
  claim result.size == arrivals.size and every at in 0..arrivals.size {
    result[at].post == Post { ..arrivals[at].post, pasted: result[at].post.pasted }
  }

  arrivals.map(it => Arrival { ..it, post: Post { ..it.post, pasted: @added.get(it.turn) } })
}
