// Reads what the times leave open so that new posts go where the paste shows that they belong.
// That may take another reading of the thread's own times, but never another order for its posts.
import ./leeway { leeway_of, settle }
import ./merging { Arrival, Landmarks, merge }
import ./post { Post }
import ./timeline { Calendar, midnight, stamp_of }

// The thread's posts and the new ones, with their times as they're now read. `fitted` counts
// the new ones that are where the paste shows.
pub data Placed { known: List<Post>, added: List<Post>, fitted: Int = 0 }

// `at` is a new post's position among the new ones. At least `from` of the thread's posts go before
// it, and at most `to`.
data Room { at: Size, from: Size, to: Size }

// `added` has the new posts in the paste's order, and `turns` their positions in it. One whose time
// can't be read to fit is left as it is, and so are all of them if the paste shows nothing.
pub fn place_posts(
  added: [Post],
  turns: [Size],
  known: [Post],
  landmarks: Landmarks,
  calendar: Calendar,
) -> Placed {
  var placed = Placed { known, added }
  has_numbers =
    landmarks.numbers.any(it => it is not none) and added.any(it => it.numbering is :forum)
  if not has_numbers and landmarks.turns.all(it => it is none) { return placed }

  rooms = rooms_of(added, turns, landmarks, has_numbers)
  posts = read_in_rooms(added, rooms, known, calendar)
  slots = slots_in(rooms, posts, known)
  merged = merge(known, posts, slots)
  var is_new = List.filled(merged.posts.size, true)
  for at in merged.places { is_new[at] = false }

  moments = settle(merged.posts.map(post => leeway_of(post, calendar.now)), is_new)
  for at, edit post in placed.known {
    if moments[merged.places[at]] is some(moment) { post = post.moved_to(moment) }
  }

  for at, room in rooms {
    if moments[slots[at] + at] is some(moment) {
      placed.added[room.at] = posts[at].moved_to(moment)
      placed.fitted += 1
    }
  }

  placed
}

// The rooms are in the order that the paste shows. A post with no number follows the one before it.
fn rooms_of(added: [Post], turns: [Size], landmarks: Landmarks, has_numbers: Bool) -> List<Room> {
  // A page may be too short for its times to show that it's newest first, as its repeats do.
  repeats = landmarks.turns.filter_map(it => it)
  is_backward = repeats.size > 1 and repeats.reversed().is_sorted_by(it => it)
  oldest_first = Landmarks {
    ..landmarks,
    turns: landmarks.turns.map(it => in_direction(try it, is_backward)),
  }

  var arrivals = List<(Size, Arrival)>(), rank = -1
  for step in 0..added.size {
    at: Size = if is_backward { added.size - 1 - step } else { step }
    if has_numbers and added[at].numbering is :forum { rank = added[at].number }
    arrivals.push(
      (at, Arrival { post: added[at], turn: in_direction(turns[at], is_backward), rank })
    )
  }

  var rooms = List<Room>()
  for (at, arrival) in arrivals.sorted_by(it => it.1.rank) {
    start = if has_numbers and arrival.post.numbering is :forum {
      0
    } else {
      rooms.last()?.from else 0
    }

    (from, to) = oldest_first.room_for(arrival, start, landmarks.numbers.size)
    rooms.push(Room { at, from, to })
  }

  rooms
}

fn in_direction(turn: Int, is_backward: Bool) -> Int {
  if is_backward { -1 - turn } else { turn }
}

// Each room's post, with its time read on from the one before it, or else back from the one after.
fn read_in_rooms(added: [Post], rooms: [Room], known: [Post], calendar: Calendar) -> List<Post> {
  var posts = rooms.map(room => added[room.at]), previous: Moment? = none, leading = 0
  for at, room in rooms {
    // Words with no heading have no time to read on from.
    is_next_room = room.from > 0 and (at == 0 or rooms[at - 1].from != room.from)
    if is_next_room and not known[room.from - 1].is_unsigned() {
      previous = known[room.from - 1].moment
    }

    if previous is some(moment) {
      posts[at].moment = calendar.moment_of(stamp_of(posts[at]), moment)
      previous = posts[at].moment
    } else {
      leading += 1
    }
  }

  for at in reverse 0..leading {
    after = [known.get(rooms[at].to)?.moment, posts.get(at + 1)?.moment].filter_map(it => it)
    if after.min() is some(next) {
      posts[at].moment = read_back(posts[at], next, known, calendar)
    }
  }

  posts
}

fn read_back(post: Post, next: Moment, known: [Post], calendar: Calendar) -> Moment {
  stamp = stamp_of(post)
  if stamp is :ago(_) { return post.moment }
  latest = leeway_of(post, calendar.now).latest(next) else return post.moment
  if stamp is not :written(some(_), none) { return latest }

  // As ever, a date with no time of day takes that of a post before it on that day.
  start = midnight(latest)
  max(start, known[..known.partition_point(it => it.moment <= latest)].last()?.moment else start)
}

// Within its room, a post goes in at its time.
fn slots_in(rooms: [Room], posts: [Post], known: [Post]) -> List<Size> {
  var slots: List<Size> = List.filled_by(rooms.size, at => {
    known.partition_point(it => it.moment <= posts[at].moment).clamp(rooms[at].from, rooms[at].to)
  })

  for at in reverse 1..slots.size { slots[at - 1] = min(slots[at - 1], slots[at]) }
  slots
}
