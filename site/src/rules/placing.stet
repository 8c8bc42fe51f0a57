// Reads what the times leave open so that new posts go where the paste shows that they belong.
// That may take another reading of the thread's own times, but never another order for its posts.
import ./board { are_places }
import ./leeway { are_old_in_order, leeway_of, settle }
import ./merging { Arrival, Landmarks, Merged, merge }
import ./post { Post, is_retimed, keep_corrections }
import ./timeline { Calendar, midnight, stamp_of }

// The thread's posts and the new ones, with their times as they're now read. `fitted` counts
// the new ones that are where the paste shows.
pub data Placed { thread: List<Post>, added: List<Post>, fitted: Int = 0 }

// `at` is a new post's position among the new ones. At least `from` of the thread's posts go before
// it, and at most `to`.
data Room { at: Size, from: Size, to: Size } where from <= to

// `added` has the new posts in the paste's order, and `turns` their positions in it. One whose time
// can't be read to fit is left as it is, and so are all of them if the paste shows nothing.
pub fn place_posts(
  added: [Post],
  turns: [Size],
  thread: [Post],
  landmarks: Landmarks,
  calendar: Calendar,
) -> Placed {
  proved require turns.size == added.size, landmarks.numbers.size == thread.size
  claim never panics
  claim terminates
  claim are_retimed(result.thread, thread) and are_retimed(result.added, added)
  claim 0 <= result.fitted <= added.size
  claim if thread.is_sorted_by(it => it.moment) { result.thread.is_sorted_by(it => it.moment) }
  claim are_read_rightly(result.thread, thread, calendar.now)
  claim keep_corrections(result.thread, thread)
  claim if landmarks.turns.all(it => it is none)
      and (landmarks.numbers.all(it => it is none) or added.all(it => it.numbering is not :forum)) {
    result.thread == thread and result.added == added
  }

  has_numbers =
    landmarks.numbers.any(it => it is not none) and added.any(it => it.numbering is :forum)
  if not has_numbers and landmarks.turns.all(it => it is none) { return Placed { thread, added } }

  rooms = rooms_of(added, turns, landmarks, has_numbers)
  posts = read_in_rooms(added, rooms, thread, calendar)
  slots = slots_in(rooms, posts, thread)
  (reread, moments) = settle_among(thread, merge(thread, posts, slots), calendar.now)
  var placed = added.list(), fitted = 0
  for at, room in rooms {
    moment = moments[slots[at] + at] else continue
    placed[room.at] = posts[at].moved_to(moment)
    fitted += 1
  }

  Placed { thread: reread, added: placed, fitted }
}

// Gives the thread's posts as they're now read, and the moment of each merged post that fits.
fn settle_among(thread: [Post], merged: Merged, now: Moment) -> (List<Post>, List<Moment?>) {
  proved require merged.places.size == thread.size, are_places(merged.places, merged.posts.size)
  proved require every at in 0..thread.size { merged.posts[merged.places[at]] == thread[at] }
  claim never panics
  claim are_retimed(result.0, thread) and result.1.size == merged.posts.size
  claim if thread.is_sorted_by(it => it.moment) { result.0.is_sorted_by(it => it.moment) }
  claim are_read_rightly(result.0, thread, now)
  claim keep_corrections(result.0, thread)

  // Most pastes fit as they are, and then no time has to be read again.
  if merged.posts.is_sorted_by(it => it.moment) {
    return (thread, merged.posts.map(it => some(it.moment)))
  }

  times = merged.posts.map(post => leeway_of(post, now))
  is_new = List.filled_by(times.size, at => not merged.places.has(at))
  prove if thread.is_sorted_by(it => it.moment) { are_old_in_order(times, is_new) }
  moments = settle(times, is_new)
  reread = List.filled_by(thread.size, at => {
    if moments[merged.places[at]] is some(moment) {
      thread[at].moved_to(moment)
    } else {
      thread[at]
    }
  })

  (reread, moments)
}

// Each post's moment is one that its time could mean.
spec fn are_read_rightly(posts: [Post], were: [Post], now: Moment) -> Bool {
  posts.size == were.size and every at in 0..were.size {
    if leeway_of(were[at], now) returns leeway { leeway.allows(posts[at].moment) }
  }
}

pub spec fn are_retimed(posts: [Post], were: [Post]) -> Bool {
  posts.size == were.size and every at in 0..were.size { is_retimed(posts[at], were[at]) }
}

// The rooms are in the order that the paste shows. A post with no number follows the one before it.
fn rooms_of(added: [Post], turns: [Size], landmarks: Landmarks, has_numbers: Bool) -> List<Room> {
  proved require turns.size == added.size
  claim never panics
  claim result.size == added.size and are_rooms(result, added.size, landmarks.numbers.size)

  // A page may be too short for its times to show that it's newest first, as its repeats do.
  repeats = landmarks.turns.filter_map(it => it)
  is_backward = repeats.size > 1 and repeats.reversed().is_sorted_by(it => it)
  oldest_first = Landmarks {
    ..landmarks,
    turns: landmarks.turns.map(it => in_direction(try it, is_backward)),
  }

  var arrivals = List<(Size, Arrival)>(), rank = -1
  for step in 0..added.size {
    invariant every it in arrivals { it.0 < added.size }

    at: Size = if is_backward { added.size - 1 - step } else { step }
    if has_numbers and added[at].numbering is :forum { rank = added[at].number }
    arrivals.push(
      (at, Arrival { post: added[at], turn: in_direction(turns[at], is_backward), rank })
    )
  }

  var rooms = List<Room>()
  for (at, arrival) in arrivals.sorted_by(it => it.1.rank) {
    start = if has_numbers and arrival.post.numbering is :forum {
      0
    } else {
      rooms.last()?.from else 0
    }

    (from, to) = oldest_first.room_for(arrival, start, landmarks.numbers.size)
    rooms.push(Room { at, from, to })
  }

  rooms
}

spec fn are_rooms(rooms: [Room], added: Int, thread: Int) -> Bool {
  every room in rooms { room.at < added and room.to <= thread }
}

fn in_direction(turn: Int, is_backward: Bool) -> Int {
  if is_backward { -1 - turn } else { turn }
}

// Each room's post, with its time read on from the one before it, or else back from the one after.
fn read_in_rooms(added: [Post], rooms: [Room], thread: [Post], calendar: Calendar) -> List<Post> {
  proved require are_rooms(rooms, added.size, thread.size)
  claim never panics
  claim result.size == rooms.size
  claim every at in 0..rooms.size { is_retimed(result[at], added[rooms[at].at]) }

  var posts = rooms.map(room => added[room.at]), previous: Moment? = none, leading = 0
  for at, room in rooms {
    // Words with no heading have no time to read on from.
    is_next_room = room.from > 0 and (at == 0 or rooms[at - 1].from != room.from)
    if is_next_room and not thread[room.from - 1].is_unsigned() {
      previous = thread[room.from - 1].moment
    }

    if previous is some(moment) {
      posts[at].moment = calendar.moment_of(stamp_of(posts[at]), moment)
      previous = posts[at].moment
    } else {
      leading += 1
    }
  }

  for at in reverse 0..leading {
    after = [thread.get(rooms[at].to)?.moment, posts.get(at + 1)?.moment].filter_map(it => it)
    if after.min() is some(next) {
      posts[at].moment = read_back(posts[at], next, thread, calendar)
    }
  }

  posts
}

fn read_back(post: Post, next: Moment, thread: [Post], calendar: Calendar) -> Moment {
  stamp = stamp_of(post)
  if stamp is :ago(_) { return post.moment }
  latest = leeway_of(post, calendar.now).latest(next) else return post.moment
  if stamp is not :written(some(_), none) { return latest }

  // As ever, a date with no time of day takes that of a post before it on that day.
  start = midnight(latest)
  max(start, thread[..thread.partition_point(it => it.moment <= latest)].last()?.moment else start)
}

// Within its room, a post goes in at its time.
fn slots_in(rooms: [Room], posts: [Post], thread: [Post]) -> List<Size> {
  proved require posts.size == rooms.size, every room in rooms { room.to <= thread.size }
  claim never panics
  claim result.size == rooms.size and every slot in result { slot <= thread.size }

  var slots: List<Size> = List.filled_by(rooms.size, at => {
    thread.partition_point(it => it.moment <= posts[at].moment).clamp(rooms[at].from, rooms[at].to)
  })

  for at in reverse 1..slots.size { slots[at - 1] = min(slots[at - 1], slots[at]) }
  slots
}
