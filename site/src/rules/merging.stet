// Puts each new post in at its time. Ties go by the forum's numbers, then by the paste's order, and
// otherwise the thread's own come first. Those never change their order.
import ./as_pasted { AsPasted }
import ./board { are_places }
import ./numbering { forum_numbers }
import ./overlap { Overlap, shows_renumbering }
import ./post { Post }

// A new post. `turn` is its position in the paste. `rank` is its number on the forum, or else that
// of the tied post that it follows in the paste, or -1.
pub data Arrival { post: Post, turn: Int, rank: Int }

// What a paste can be placed by. For each of the thread's posts, `numbers` has its number on the
// forum, unless that has renumbered them, and `turns` has its position in the paste.
pub data Landmarks { numbers: List<Int?>, turns: List<Int?> } where numbers.size == turns.size

// `places` has the position in `posts` of each post that the thread had.
pub data Merged { posts: List<Post>, places: List<Size> }

pub fn in_order(posts: [Post], turns: [Size]) -> List<Arrival> {
  proved require turns.size == posts.size
  claim result.is_sorted_by(it => it.post.moment)
  claim is_permutation(result.map(it => it.post), posts)

  var arrivals = List<Arrival>(), ranks = Map<Moment, Int>()
  for at, post in posts {
    if post.numbering is :forum { ranks[post.moment] = post.number }
    arrivals.push(Arrival { post, turn: turns[at], rank: ranks.get(post.moment) else -1 })
  }

  arrivals.sort_by(it => (it.post.moment, it.rank))
  arrivals
}

pub fn landmarks_of(pasted: [Post], original: AsPasted, overlap: Overlap) -> Landmarks {
  proved require overlap.is_within(original.posts.size)
  claim result.numbers.size == original.posts.size

  var turns: List<Int?> = List.filled(original.posts.size, none)
  for turn, place in overlap.places {
    if place is some(at) { turns[at] = turn }
  }

  // Words before the first heading may only be what the forum puts at the top of each page, so they
  // aren't set against the other repeats.
  if overlap.unsigned_place is some(at) and turns[..=at].all(it => it is none) { turns[at] = -1 }

  is_renumbered = shows_renumbering(pasted, original)
  Landmarks {
    numbers: if is_renumbered {
      List.filled(original.posts.size, none)
    } else {
      forum_numbers(original.posts)
    },
    turns,
  }
}

// The least and the most of the thread's posts that can go before a new one, within the limits
// given. Each rule narrows down the room that the one before it left.
pub fn Landmarks.room_for(self, arrival: Arrival, least: Size, most: Size) -> (Size, Size) {
  proved require least <= most <= @numbers.size
  claim least <= result.0 <= result.1 <= most

  // It's after each lower number. If the numbers rise, it's before each higher one.
  claim every at in result.0..most { not (@numbers[at] is some(number) and number < arrival.rank) }
  claim if arrival.post.numbering is :forum and run_upward(@numbers) {
    every at in least..result.1 { not (@numbers[at] is some(number) and number > arrival.rank) }
  }

  // With no numbers, it's after the repeats and edits above it in the paste. If they're all in the
  // paste's order, it's before the rest.
  claim if @numbers.all(it => it is none) {
    (every at in result.0..most { not (@turns[at] is some(turn) and turn < arrival.turn) })
      and if run_upward(@turns) {
        every at in least..result.1 { not (@turns[at] is some(turn) and turn > arrival.turn) }
      }
  }

  var from = least, to = most
  from += (@numbers[from..to].find_last_where(it => it is some(number) and number < arrival.rank)
      else -1)
    + 1
  if arrival.post.numbering is :forum
      and @numbers[from..to].find_where(it => it is some(number) and number > arrival.rank)
        is some(higher) {
    to = from + higher
  }

  from += (@turns[from..to].find_last_where(it => it is some(turn) and turn < arrival.turn) else -1)
    + 1
  (from, from + (@turns[from..to].find_where(it => it is not none) else to - from))
}

spec fn run_upward(numbers: [Int?]) -> Bool {
  every later in 0..numbers.size {
    every at in 0..later {
      if numbers[at] is some(first) and numbers[later] is some(second) { first < second }
    }
  }
}

// For each new post, how many of the thread's come before it.
pub fn slots_of(arrivals: [Arrival], thread: [Post], landmarks: Landmarks) -> List<Size> {
  proved require landmarks.numbers.size == thread.size
  claim never panics
  claim result.size == arrivals.size and every slot in result { slot <= thread.size }
  claim if arrivals.is_sorted_by(it => it.post.moment) and thread.is_sorted_by(it => it.moment) {
    fit_among(arrivals.map(it => it.post), result, thread)
  }

  var slots = arrivals.map(it => latest_slot(it, thread, landmarks))
  for at in reverse 1..slots.size {
    invariant every later in at + 1..slots.size { slots[later - 1] <= slots[later] }
    invariant if arrivals.is_sorted_by(it => it.post.moment)
        and thread.is_sorted_by(it => it.moment) {
      every it in 0..slots.size { fits_at(arrivals[it].post, slots[it], thread) }
    }

    slots[at - 1] = min(slots[at - 1], slots[at])
  }

  slots
}

fn latest_slot(arrival: Arrival, thread: [Post], landmarks: Landmarks) -> Size {
  proved require landmarks.numbers.size == thread.size
  claim result <= thread.size
  claim if thread.is_sorted_by(it => it.moment) { fits_at(arrival.post, result, thread) }

  from = thread.partition_point(it => it.moment < arrival.post.moment)
  to = from + thread[from..].partition_point(it => it.moment <= arrival.post.moment)
  landmarks.room_for(arrival, from, to).1
}

// Each new post goes in at its time, and after the new posts before it.
pub spec fn fit_among(posts: [Post], slots: [Size], thread: [Post]) -> Bool {
  slots.size == posts.size and every at in 0..posts.size {
    fits_at(posts[at], slots[at], thread) and (at == 0 or slots[at - 1] <= slots[at])
  }
}

spec fn fits_at(post: Post, slot: Size, thread: [Post]) -> Bool {
  slot <= thread.size
    and (slot == 0 or thread[slot - 1].moment <= post.moment)
    and (slot == thread.size or post.moment <= thread[slot].moment)
}

pub fn merge(thread: [Post], added: [Post], slots: [Size]) -> Merged {
  require slots.size == added.size
  claim never panics
  claim terminates
  claim result.posts.size == thread.size + added.size
  claim result.places.size == thread.size and are_places(result.places, result.posts.size)
  claim every at in 0..thread.size { result.posts[result.places[at]] == thread[at] }
  claim if fit_among(added, slots, thread) {
    every at in 0..added.size {
      result.posts[slots[at] + at] == added[at] and not result.places.has(slots[at] + at)
    }
  }

  claim if fit_among(added, slots, thread)
      and thread.is_sorted_by(it => it.moment)
      and added.is_sorted_by(it => it.moment) {
    result.posts.is_sorted_by(it => it.moment)
  }

  var posts = List<Post>(), places = List<Size>()
  for at in 0..thread.size + added.size {
    invariant posts.size == at
      and places.size <= thread.size
      and 0 <= at - places.size <= added.size
    invariant are_places(places, at)
    invariant if fit_among(added, slots, thread) {
      (at - places.size == added.size or places.size <= slots[at - places.size])
        and every it in 0..at - places.size {
          slots[it] + it < at
            and posts[slots[it] + it] == added[it]
            and not places.has(slots[it] + it)
        }
    }

    invariant if fit_among(added, slots, thread)
        and thread.is_sorted_by(it => it.moment)
        and added.is_sorted_by(it => it.moment) {
      posts.is_sorted_by(it => it.moment)
        and if posts.last() is some(last) {
          (places.size == thread.size or last.moment <= thread[places.size].moment)
            and (at - places.size == added.size or last.moment <= added[at - places.size].moment)
        }
    }

    next = at - places.size
    if next < added.size and (slots[next] <= places.size or places.size == thread.size) {
      posts.push(added[next])
    } else {
      posts.push(thread[places.size])
      places.push(at)
    }
  }

  Merged { posts, places }
}
