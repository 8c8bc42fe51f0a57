// Finds which of a paste's posts the thread has already, with the same words or with older ones.
// The thread here is always the one as it was pasted, and its posts are the `originals`.
import ./as_pasted { AsPasted }
import ./matching { Entry, entries_of, entry_of }
import ./numbering { forum_numbers, has_forum_numbers }
import ./post { Post }

// `places` has the position of each pasted post that's a repeat or an edit, and `unsigned_place`
// has that of the words before the first heading. A Lineup keeps them with the thread they're in.
pub data Overlap { places: List<Size?>, unsigned_place: Size? = none }

pub fn Overlap.is_within(self, size: Size) -> Bool {
  (@unsigned_place else -1) < size and @places.all(place => (place else -1) < size)
}

// Some part of the paste is taken for the post at this position.
pub spec fn Overlap.takes(self, at: Int) -> Bool { @places.has(at) or @unsigned_place == at }

pub spec fn Overlap.is_empty(self) -> Bool {
  @unsigned_place is none and every place in @places { place is none }
}

pub fn overlap_of(
  pasted: [Post],
  unsigned: Str,
  original: AsPasted,
  follows_corrections: Bool,
) -> Overlap {
  claim never panics
  claim terminates
  claim is_sound(result, pasted, unsigned, original.posts)
  claim goes_by_numbers(result.places, pasted, original.posts, result.unsigned_place)
  claim misses_no_repeat(result.places, pasted, original.posts)
    or picks_up_at_end(result.places, pasted, original.posts)
  claim if original.posts.any(post => post.body == unsigned) and not unsigned.is_empty() {
    result.unsigned_place is some(place) and original.posts[place].body == unsigned
  }

  // A paste with no repeats has no edits, unless the forum's numbers show them.
  claim if not are_numbered(pasted, original.posts)
      and (every post in original.posts {
        post.body != unsigned and every it in pasted { it.body != post.body }
      }) {
    result.is_empty()
  }

  order = pasted.sorted_indexes((first, second) => first.moment < second.moment)
  opening: Size? = if unsigned.is_empty() {
    none
  } else {
    original.posts.find_where(it => it.body == unsigned)
  }

  places = places_of(pasted, original, follows_corrections, order, opening)
  if unsigned.is_empty() or opening is not none {
    return Overlap { places, unsigned_place: opening }
  }

  first = order.first() else return Overlap { places }
  before = Size.of((places[first] else 0) - 1) else return Overlap { places }
  is_edit = original.posts[before].is_unsigned() and not places.has(before)
  Overlap { places, unsigned_place: if is_edit { before } else { none } }
}

// `order` has the pasted posts' positions in order of time. `opening` is the post that the words
// before the first heading repeat.
fn places_of(
  pasted: [Post],
  original: AsPasted,
  follows_corrections: Bool,
  order: [Int],
  opening: Size?,
) -> List<Size?> {
  proved require order.size == pasted.size, every at in order { 0 <= at < pasted.size }
  claim are_paired(result, pasted.size, original.posts.size)
  claim every at in 0..pasted.size {
    if result[at] is some(place) {
      original.posts[place].author == pasted[at].author
        and (opening != place or original.posts[place].body == pasted[at].body)
    }
  }

  claim goes_by_numbers(result, pasted, original.posts, opening)
  claim misses_no_repeat(result, pasted, original.posts)
    or picks_up_at_end(result, pasted, original.posts)
  claim if opening is none
      and not are_numbered(pasted, original.posts)
      and (every post in original.posts {
        every it in pasted { it.body != post.body }
      }) {
    every place in result { place is none }
  }

  originals = entries_of(original.posts, forum_numbers(original.posts), original.corrected)
  var entries = entries_of(
    pasted,
    pasted.map(it => if it.numbering is :forum { it.number } else { none }),
    Map(),
  )
  var places = pair_by_number(entries, originals, opening)
  prove every place in 0..original.posts.size {
    has_unnumbered_copy(pasted, original.posts[place])
      or not repeat_without_number(entries, originals[place])
  }

  prove goes_by_numbers(places, pasted, original.posts, opening)
  prove leaves_copies(places, pasted, original.posts)
  prove if not are_numbered(pasted, original.posts) {
    every place in places { place is none }
  }

  spec by_number = places
  shares_number = entries.any(
    entry => entry.number is not none and originals.any(it => entry.matches_by_number(it))
  )
  prove shares_number or every place in places { place is none }
  if shows_renumbering(pasted, original) {
    entries = entries.map(it => Entry { ..it, number: none })
  }

  add_repeats(edit places, entries, originals, order)
  prove are_entries_of(entries, pasted) and are_entries_of(originals, original.posts)
  prove every at in 0..pasted.size {
    every place in 0..original.posts.size {
      if are_copies(pasted[at], original.posts[place])
          and not is_numbered_among(pasted[at], original.posts) {
        entries[at].repeats(originals[place])
      }
    }
  }

  proof copies_are_found(by_number, places, entries, originals, pasted, original.posts)

  // If the page follows the corrections, a post's neighbor may be the one that it has now.
  positions: [Size] = if follows_corrections { original.positions } else { [] }
  add_edits(edit places, entries, originals, positions, order, opening, 1)
  add_edits(edit places, entries, originals, positions, order.reversed(), opening, -1)
  prove every at in 0..pasted.size {
    if by_number[at] is not none { places[at] == by_number[at] }
  }

  prove misses_no_repeat(places, pasted, original.posts)
  if shares_number or goes_over_thread(places, entries, originals, order, opening) {
    places
  } else {
    List.filled(pasted.size, none)
  }
}

// The paste gives one of the thread's numbers to another author or time. Deleting a post may have
// moved the later ones up, and then numbers show nothing.
pub fn shows_renumbering(pasted: [Post], original: AsPasted) -> Bool {
  claim never panics
  claim terminates
  claim if result { are_numbered(pasted, original.posts) }

  numbers = forum_numbers(original.posts)
  pasted.any(
    post => post.numbering is :forum
      and numbers.find(post.number) is some(place)
      and (post.author != original.posts[place].author or post.stamp != original.posts[place].stamp)
      and not entry_of(post, post.number, none).matches_by_number(
        entry_of(original.posts[place], post.number, original.corrected.get(place))
      )
  )
}

// Some pasted post could be one of the thread's by its corrected time alone.
pub fn has_corrected_time(pasted: [Post], original: AsPasted) -> Bool {
  claim never panics
  claim terminates

  if original.corrected.is_empty() { return false }
  entries = pasted.map(it => entry_of(it, none, none))
  original.corrected.any((place, time) => {
    post = entry_of(original.posts.get(place) else return false, none, time)
    entries.any(it => it.has_only_corrected_time_of(post))
  })
}

spec fn are_numbered(pasted: [Post], originals: [Post]) -> Bool {
  pasted.any(it => it.numbering is :forum) and has_forum_numbers(originals)
}

// A post is taken for the one with its number, author and time, unless the words before the first
// heading repeat that one, or it has other words, and a post with no number has the old ones or one
// with a letter has the new. If the thread has none of the paste's numbers, no post that has a
// number is taken for another that has.
spec fn goes_by_numbers(
  places: [Size?],
  pasted: [Post],
  originals: [Post],
  opening: Size?,
) -> Bool {
  places.size == pasted.size and every at in 0..pasted.size {
    every place in 0..originals.size {
      if pasted[at].numbering is :forum and originals[place].numbering is :forum {
        (if pasted.count(it => it.numbering is :forum and it.number == pasted[at].number) == 1
            and is_only_with_number(originals, place)
            and pasted[at].number == originals[place].number
            and pasted[at].author == originals[place].author
            and pasted[at].stamp == originals[place].stamp
            and opening != place
            and (pasted[at].body == originals[place].body
              or not (has_unnumbered_copy(pasted, originals[place])
                or is_lettered_in(originals, pasted[at]))) {
          places[at] == place
        })
          and (places[at] != place or any post in originals {
            any it in pasted { it.numbering is :forum and it.number == post.number }
          })
      }
    }
  }
}

spec fn has_unnumbered_copy(pasted: [Post], post: Post) -> Bool {
  any it in pasted {
    it.numbering is not :forum and it.author == post.author and it.body == post.body
  }
}

spec fn is_lettered_in(originals: [Post], post: Post) -> Bool {
  any it in originals {
    it.is_lettered() and it.author == post.author and it.body == post.body
  }
}

spec fn is_only_with_number(posts: [Post], at: Int) -> Bool {
  every other in 0..posts.size {
    other == at or posts[other].is_lettered() or posts[other].number != posts[at].number
  }
}

// If the paste has a post twice, the copy that has the thread's words is the one that's paired. If
// that has no number, it's left to be found as a repeat, and so is a post that has been given a
// letter.
fn pair_by_number(pasted: [Entry], originals: [Entry], opening: Size?) -> List<Size?> {
  claim are_paired(result, pasted.size, originals.size)
  claim every at in 0..pasted.size {
    if result[at] is some(place) {
      pasted[at].matches_by_number(originals[place])
        and (pasted[at].post.body == originals[place].post.body
          or (opening != place and not repeat_without_number(pasted, originals[place])))
    }
  }

  claim every at in 0..pasted.size {
    if originals.find_where(it => pasted[at].matches_by_number(it)) is some(place) {
      opening == place
        or result.has(place)
        or (pasted[at].post.body != originals[place].post.body
          and is_another_post(pasted[at], originals[place], pasted, originals))
    }
  }

  var places: List<Size?> = List.filled(pasted.size, none)
  for at, entry in pasted {
    invariant every done in 0..at {
      if originals.find_where(it => pasted[done].matches_by_number(it)) is some(place) {
        opening == place
          or places.has(place)
          or (pasted[done].post.body != originals[place].post.body
            and is_another_post(pasted[done], originals[place], pasted, originals))
      }
    }

    invariant every later in at..pasted.size { places[later] is none }

    if entry.number is none { continue }
    place = originals.find_where(it => entry.matches_by_number(it)) else continue
    is_repeat = entry.post.body == originals[place].post.body
    if places.find(place) is some(other) {
      if not is_repeat { continue }
      places[other] = none
    }

    if is_repeat
        or (opening != place and not is_another_post(entry, originals[place], pasted, originals)) {
      places[at] = place
    }
  }

  places
}

// Whether a pasted post with this one's number, and other words, can't be an edit of it.
fn is_another_post(entry: Entry, post: Entry, pasted: [Entry], originals: [Entry]) -> Bool {
  repeat_without_number(pasted, post)
    or originals.any(it => it.post.is_lettered() and entry.repeats(it))
}

fn repeat_without_number(pasted: [Entry], post: Entry) -> Bool {
  pasted.any(it => it.number is none and it.repeats(post))
}

// A pasted post is only ever taken for one by the same author, and no post of the thread is given
// two sets of words.
pub spec fn is_sound(overlap: Overlap, pasted: [Post], unsigned: Str, originals: [Post]) -> Bool {
  are_paired(overlap.places, pasted.size, originals.size)
    and (every at in 0..pasted.size {
      if overlap.places[at] is some(place) { originals[place].author == pasted[at].author }
    })
    and if overlap.unsigned_place is some(place) {
      place < originals.size
        and not unsigned.is_empty()
        and (originals[place].body == unsigned or originals[place].is_unsigned())
        and every at in 0..pasted.size {
          overlap.places[at] != place or pasted[at].body == unsigned
        }
    }
}

spec fn are_paired(places: [Size?], pasted: Int, originals: Int) -> Bool {
  places.size == pasted and every at in 0..pasted {
    if places[at] is some(place) {
      place < originals and every other in 0..pasted { other == at or places[other] != place }
    }
  }
}

// A copy of one of the thread's posts is a repeat, unless another pasted post repeats that one. A
// copy that has a number, in a thread that has them too, goes by that instead.
spec fn misses_no_repeat(places: [Size?], pasted: [Post], originals: [Post]) -> Bool {
  are_paired(places, pasted.size, originals.size) and every at in 0..pasted.size {
    every place in 0..originals.size {
      if are_copies(pasted[at], originals[place]) and not is_numbered_among(pasted[at], originals) {
        (places[at] is some(own) and originals[own].body == pasted[at].body)
          or any other in 0..pasted.size {
            places[other] == place and pasted[other].body == pasted[at].body
          }
      }
    }
  }
}

// Such a copy isn't paired yet, and no post with other words has taken its place.
spec fn leaves_copies(places: [Size?], pasted: [Post], originals: [Post]) -> Bool {
  places.size == pasted.size and every at in 0..pasted.size {
    every place in 0..originals.size {
      if are_copies(pasted[at], originals[place]) and not is_numbered_among(pasted[at], originals) {
        places[at] is none and every other in 0..pasted.size {
          places[other] != place or pasted[other].body == pasted[at].body
        }
      }
    }
  }
}

spec fn are_entries_of(entries: [Entry], posts: [Post]) -> Bool {
  entries.size == posts.size and every at in 0..posts.size { entries[at].post == posts[at] }
}

proof fn copies_are_found(
  before: [Size?],
  after: [Size?],
  entries: [Entry],
  thread: [Entry],
  pasted: [Post],
  originals: [Post],
) {
  require are_entries_of(entries, pasted), are_entries_of(thread, originals)
  require leaves_copies(before, pasted, originals),
    only_adds_repeats(before, after, entries, thread)
  require every at in 0..pasted.size {
    every place in 0..originals.size {
      if are_copies(pasted[at], originals[place]) and not is_numbered_among(pasted[at], originals) {
        after[at] is not none or after.has(place)
      }
    }
  }

  claim misses_no_repeat(after, pasted, originals)
}

spec fn picks_up_at_end(places: [Size?], pasted: [Post], originals: [Post]) -> Bool {
  (every place in places { place is none }) and every at in 0..pasted.size {
    every place in 0..originals.size {
      if are_copies(pasted[at], originals[place])
          and not is_told_apart(pasted[at], originals, place) {
        at > 0
          and place < originals.size - 1
          and originals[place].moment >= originals[originals.size - 1].moment
      }
    }
  }
}

spec fn is_numbered_among(post: Post, originals: [Post]) -> Bool {
  post.numbering is :forum and has_forum_numbers(originals)
}

spec fn is_told_apart(post: Post, originals: [Post], place: Int) -> Bool {
  is_numbered_among(post, originals)
    and not originals[place].is_lettered()
    and originals[place].number != post.number
}

spec fn are_copies(first: Post, second: Post) -> Bool {
  first.author == second.author and first.stamp == second.stamp and first.body == second.body
}

// People repeat themselves, so a paste that could be the thread's next page is taken for that, even
// if someone says the same thing in both. Each case here shows that it can't be.
fn goes_over_thread(
  places: [Size?],
  pasted: [Entry],
  originals: [Entry],
  order: [Int],
  opening: Size?,
) -> Bool {
  claim result or every post in originals { pasted.is_empty() or not pasted[0].repeats(post) }
  claim result or every it in pasted {
    originals.is_empty() or not it.repeats(originals[originals.size - 1])
  }

  claim result or every it in pasted {
    every post in originals {
      if it.repeats(post) {
        post.post.moment >= originals[originals.size - 1].post.moment
      }
    }
  }

  (some(first), some(last)) = (pasted.first(), originals.last()) else return false

  // The next page would begin after all of the thread's posts, and so wouldn't have its last.
  originals.any(it => first.repeats(it))
    or pasted.any(it => it.repeats(last))
    or begins_with_edit(places[order[0]], originals, last, opening)
    or originals.any(post => is_surely_repeated(post, pasted, last))
    or comes_before_end(pasted[order[0]], pasted[order[order.size - 1]], pasted, originals)
}

// `place` is that of the paste's earliest post. If it has the time of the thread's last, it may as
// well be its author's next post, unless the words before the first heading repeat the one before.
fn begins_with_edit(place: Size?, originals: [Entry], last: Entry, opening: Size?) -> Bool {
  place is some(at) and (originals[at].post.moment < last.post.moment or opening == at - 1)
}

// Someone may say a thing again on the next page, but not before the thread's end, nor at the very
// same moment, which takes a date with a time of day, or a corrected time, to show.
fn is_surely_repeated(original: Entry, pasted: [Entry], last: Entry) -> Bool {
  if original.post.moment < last.post.moment or original.written.is_exact() {
    return pasted.any(it => it.repeats(original))
  }

  original.corrected is not none
    and pasted.any(it => it.repeats(original) and it.has_only_corrected_time_of(original))
}

// A missed page may end with one of the thread's posts, have its first, or be older than its last.
// With dates, any one of those will do. With none, its age is unknown and a lone repeat may be
// chance, so it takes both of the others.
fn comes_before_end(earliest: Entry, latest: Entry, pasted: [Entry], originals: [Entry]) -> Bool {
  require originals.size > 0

  ends_inside = originals.any(it => latest.repeats(it))
  has_first = pasted.any(it => it.repeats(originals[0]))
  if earliest.written is not :within(_) { return ends_inside and has_first }
  ends_inside or has_first or earliest.post.moment < originals[originals.size - 1].post.moment
}

// People repeat themselves, so each of the thread's posts accounts for just one pasted post. Those
// that line up are paired first.
fn add_repeats(edit places: List<Size?>, pasted: [Entry], originals: [Entry], order: [Int]) {
  proved require are_paired(places, pasted.size, originals.size)
  proved require every at in order { 0 <= at < pasted.size }
  claim only_adds_repeats(old places, places, pasted, originals)
  claim every at in 0..pasted.size {
    every place in 0..originals.size {
      if pasted[at].repeats(originals[place]) { places[at] is not none or places.has(place) }
    }
  }

  numbered = places.filter_map(it => it)
  var is_taken = List.filled_by(originals.size, place => numbered.has(place))
  start = likeliest_start(pasted, originals, order)
  for step, at in order {
    place = start + step
    if places[at] is not none
        or not (0 <= place < originals.size
          and not is_taken[place]
          and pasted[at].repeats(originals[place])) {
      continue
    }

    places[at] = place
    is_taken[place] = true
  }

  for at, entry in pasted {
    invariant every place in 0..originals.size { is_taken[place] == places.has(place) }

    if places[at] is not none { continue }
    place = first_free(entry, originals, is_taken) else continue
    places[at] = place
    is_taken[place] = true
  }
}

fn first_free(entry: Entry, originals: [Entry], is_taken: [Bool]) -> Size? {
  require is_taken.size == originals.size

  for place, post in originals {
    if not is_taken[place] and entry.repeats(post) { return place }
  }

  none
}

spec fn only_adds_repeats(
  before: [Size?],
  after: [Size?],
  pasted: [Entry],
  originals: [Entry],
) -> Bool {
  before.size == pasted.size
    and are_paired(after, pasted.size, originals.size)
    and every at in 0..pasted.size {
      after[at] == before[at]
        or (before[at] is none
          and after[at] is some(place)
          and pasted[at].repeats(originals[place]))
    }
}

// The position in the thread from which the paste lines up the most repeats, and then the fewest
// posts that don't fit, and the closest times. Of equal ones it's the latest, so that a new post
// isn't made an edit.
fn likeliest_start(pasted: [Entry], originals: [Entry], order: [Int]) -> Int {
  var best = (0, 0, 0s, originals.size)
  for start in 1 - order.size..originals.size {
    before_thread = max(-start, 0)
    var repeats = 0, misfits = before_thread, drift = 0s
    for step in before_thread..min(order.size, originals.size - start) {
      (entry, other) = (pasted[order[step]], originals[start + step])
      if entry.repeats(other) {
        repeats += 1
        drift += (entry.post.moment - other.post.moment).abs()
      } else if not entry.matches(other) {
        misfits += 1
      }
    }

    best = max(best, (repeats, -misfits, -drift, start))
  }

  best.3
}

// Goes through the paste and the thread together, from each repeat, forward or backward.
fn add_edits(
  edit places: List<Size?>,
  pasted: [Entry],
  originals: [Entry],
  positions: [Size],
  order: [Int],
  opening: Size?,
  direction: Int,
) {
  proved require are_paired(places, pasted.size, originals.size)
  proved require every at in order { 0 <= at < pasted.size }
  claim only_adds_edits(old places, places, pasted, originals, opening)
  claim if opening is none and (every it in old places { it is none }) { places == old places }

  var neighbor = if direction > 0 { opening } else { none }
  for at in order {
    invariant only_adds_edits(old places, places, pasted, originals, opening)
    invariant if opening is none and (every it in old places { it is none }) {
      places == old places and neighbor is none
    }

    if places[at] is none
        and neighbor is some(beside)
        and places_beside(beside, direction, positions).first_where(
          it => it < originals.size
            and pasted[at].matches(originals[it])
            and opening != it
            and not places.has(it)
        ) is some(place) {
      places[at] = place
    }

    neighbor = places[at]
  }
}

// The next post in the thread as it was pasted, and the next by `positions`, if there are any.
fn places_beside(place: Size, direction: Int, positions: [Size]) -> List<Size> {
  now: Size? = positions.find_where(it => positions.get(place) == it - direction)
  [Size.of(place + direction), now].filter_map(it => it)
}

spec fn only_adds_edits(
  before: [Size?],
  after: [Size?],
  pasted: [Entry],
  originals: [Entry],
  opening: Size?,
) -> Bool {
  before.size == pasted.size
    and are_paired(after, pasted.size, originals.size)
    and every at in 0..pasted.size {
      after[at] == before[at]
        or (before[at] is none
          and after[at] is some(place)
          and opening != place
          and pasted[at].matches(originals[place]))
    }
}
