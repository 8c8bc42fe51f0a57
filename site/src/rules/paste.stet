// Works out what pasted text does to a thread: which posts it adds, and where, and which it edits.
import ./as_pasted {
  Notes, as_pasted, corrections_of, landmarks_as_pasted, landmarks_now, notes_of, overlap_now,
  pasted_order, stays_sound,
}
import ./edits { Edit, are_edits, edits_between, with_edits }
import ./extra_copies { without_copies }
import ./merging { Arrival, Landmarks, Merged, fit_among, in_order, landmarks_of, merge, slots_of }
import ./numbering { are_labeled_apart, renumber }
import ./overlap { Overlap, has_corrected_time, is_sound, overlap_of }
import ./placing { Placed, are_retimed, place_posts }
import ./post { Post, are_reread, is_reread, keep_corrections, unsigned_post }
import ./section { Cut, Section, cut_up, oldest_first, posts_of }
import ./stamp { read_stamp }
import ./tally { copies_among, copies_in, new_copies, unsigned_copies }
import ./timeline {
  Calendar, are_past_only_by_days, calendar_of, follow_typed_times, is_ambiguous, redated,
}

// `known` has the thread's posts as the paste leaves them, and `posts` has the new ones.
// `slots` says how many of the thread's posts come before each of those.
// `repeats` counts the posts that were left out because the thread has them already, or the paste
// has them twice.
pub data Paste {
  title: Text = "",
  set_aside: List<Text> = [],
  known: List<Post> = [],
  posts: List<Post> = [],
  slots: List<Size> = [],
  edits: List<Edit> = [],
  repeats: Int = 0,
}

pub table Problem | words: Str {
  no_posts        | "No posts were found in this text."
  nothing_new     | "The thread has all of these posts already."
}

// What a paste's posts are to the thread, which has its dates as the paste shows that they're read.
data Compared {
  calendar: Calendar,
  pasted: List<Post>,
  thread: List<Post>,
  overlap: Overlap,
  landmarks: Landmarks,
  notes: Notes,
}

// `known` has the posts of the thread that this text continues, if there is one. `are_all_new` is
// the moderator's word that the text has none of them, and `is_plain` that nothing is to be set
// aside.
pub fn read_paste(
  text: Str,
  now: Moment,
  known: [Post] = [],
  are_all_new: Bool = false,
  is_plain: Bool = false,
) -> Paste {
  // Only a save that was edited by hand has numbers large enough to overflow.
  claim never panics except [renumber]
  claim terminates
  claim result.posts.is_sorted_by(post => post.moment)
  claim are_labeled_apart(result.posts, known)
  claim result.slots.size == result.posts.size and every at in 0..result.posts.size {
    result.slots[at] >= known.size or result.posts[at].numbering is not :counted
  }

  claim keeps_all_but_edits(result, known)
  claim follow_typed_times(result.known, known)
  claim if known.is_sorted_by(post => post.moment) {
    result.known.is_sorted_by(post => post.moment)
      and fit_among(result.posts, result.slots, result.known)
  }

  claim if are_all_new { result.repeats == 0 and result.edits.is_empty() }
  claim if is_plain { result.set_aside.is_empty() }
  claim if cut_up(text, is_plain) returns some(cut)
      and sections_to_compare(cut, now, known, are_all_new) returns all
      and compare(all, cut.unsigned, now, known, are_all_new) returns compared {
    result.title == cut.title
      and result.set_aside == cut.set_aside
      and accounts_for(result, all, cut.sections.size - all.size, cut.unsigned, compared.overlap)
  }

  cut = cut_up(text, is_plain) else return Paste { known }
  Cut { title, unsigned, sections, set_aside } = cut
  all = sections_to_compare(cut, now, known, are_all_new)
  Compared { calendar, pasted, thread, overlap, landmarks, notes } =
    compare(all, unsigned, now, known, are_all_new)
  (placed, turns) = new_posts(all, overlap.places, thread, landmarks, calendar)
  prove are_reread(placed.known, known)
  prove every at in 0..known.size { placed.known[at].body == known[at].body }

  revised = with_edits(placed.known, pasted, unsigned, overlap)
  prove have_their_words(revised, all, overlap.places)
  prove every at in 0..known.size {
    revised[at].body == known[at].body or overlap.places.has(at) or overlap.unsigned_place == at
  }

  edits = edits_between(known, revised)
  prove if are_all_new { edits.is_empty() }
  prove every it in edits { overlap.places.has(it.at) or overlap.unsigned_place == it.at }

  new_unsigned = if overlap.unsigned_place is none { unsigned[..] } else { "" }
  arrivals = arrivals_of(placed.added, turns, new_unsigned, overlap.places, revised, notes)
  var posts = arrivals.map(it => it.post)
  slots = slots_of(arrivals, revised, landmarks)
  spec unnumbered = posts
  inserted = (slots.find_last_where(slot => slot < known.size) else -1) + 1
  renumber(edit posts, known, inserted)
  prove every sample: Post { copies_in(posts, sample) == copies_in(unnumbered, sample) }
  found = sections.size + (if unsigned.is_empty() { 0 } else { 1 })
  repeats = found - posts.size - edits.size
  prove if overlap.unsigned_place is some(place) {
    place < revised.size and revised[place].body == unsigned
  }

  prove every sample: Post {
    copies_in(posts, sample)
      == copies_in(placed.added, sample) + unsigned_copies(new_unsigned, sample)
  }

  paste = Paste { title, set_aside, known: revised, posts, slots, edits, repeats }

  prove accounts_for(paste, all, sections.size - all.size, unsigned, overlap)
  paste
}

fn sections_to_compare(cut: Cut, now: Moment, known: [Post], are_all_new: Bool) -> List<Section> {
  claim if are_all_new { result == cut.sections or result == cut.sections.reversed() }

  if are_all_new { return oldest_first(cut.sections, now) }
  oldest_first(without_copies(cut.sections, cut.title, now, known), now)
}

fn compare(
  sections: [Section],
  unsigned: Str,
  now: Moment,
  known: [Post],
  are_all_new: Bool,
) -> Compared {
  proved require sections.size > 0
  claim never panics
  claim terminates
  claim are_reread(result.thread, known) and follow_typed_times(result.thread, known)
  claim if known.is_sorted_by(it => it.moment) { result.thread.is_sorted_by(it => it.moment) }
  claim result.landmarks.numbers.size == known.size
  claim result.pasted.size == sections.size and every at in 0..sections.size {
    result.pasted[at].author == sections[at].heading.author
      and result.pasted[at].body == sections[at].body
  }

  claim is_sound(result.overlap, result.pasted, unsigned, result.thread)
  claim if are_all_new {
    result.overlap.unsigned_place is none and every place in result.overlap.places { place is none }
  }

  // The repeats and edits are those of the thread as it was pasted, with its corrected times too.
  claim if as_pasted(known) returns uncorrected
      and calendar_for(sections, unsigned, now, known, are_all_new) returns calendar
      and redated(uncorrected, calendar) returns original
      and posts_of(sections, calendar, none) returns pasted
      and corrections_of(known, calendar) returns corrections
      and overlap_of(
        pasted,
        unsigned,
        if are_all_new { [] } else { original },
        corrections,
      ) returns overlap
      and pasted_order(known) returns order
      and overlap_now(overlap, order) returns moved {
    result.overlap == moved
  }

  (uncorrected, order) = (as_pasted(known), pasted_order(known))
  calendar = calendar_for(sections, unsigned, now, known, are_all_new)
  (original, pasted) = (redated(uncorrected, calendar), posts_of(sections, calendar, none))
  corrections = corrections_of(known, calendar)
  overlap = overlap_of(pasted, unsigned, if are_all_new { [] } else { original }, corrections)
  landmarks = landmarks_of(pasted, original, corrections, overlap)

  notes = if known.all(it => it.correction is none) {
    Notes {}
  } else {
    marks = landmarks_as_pasted(landmarks, pasted, original, corrections)
    notes_for(sections, unsigned, original, overlap, marks, calendar)
  }

  thread = notes.on_thread(redated(known, calendar), order)
  proof stays_sound(
    overlap,
    pasted,
    unsigned,
    if are_all_new { [] } else { original },
    order,
    thread,
  )
  Compared {
    overlap: overlap_now(overlap, order),
    landmarks: landmarks_now(landmarks, order, known),
    calendar,
    pasted,
    thread,
    notes,
  }
}

// Places the new posts in the thread as it was pasted, to note where they and the others would be.
fn notes_for(
  sections: [Section],
  unsigned: Str,
  known: [Post],
  overlap: Overlap,
  landmarks: Landmarks,
  calendar: Calendar,
) -> Notes {
  proved require overlap.places.size == sections.size > 0, landmarks.numbers.size == known.size
  proved require every place in overlap.places {
    if place is some(at) { at < known.size }
  }

  claim never panics

  (placed, turns) = new_posts(sections, overlap.places, known, landmarks, calendar)
  new_unsigned = if overlap.unsigned_place is none { unsigned } else { "" }
  arrivals = arrivals_of(placed.added, turns, new_unsigned, overlap.places, placed.known, Notes {})
  notes_of(placed.known, arrivals, slots_of(arrivals, placed.known, landmarks))
}

// No post of the thread is lost. All that changes in one is how the forum's time is read, and its
// words, as an edit shows them.
spec fn keeps_all_but_edits(paste: Paste, known: [Post]) -> Bool {
  are_edits(paste.edits, known, paste.known) and every at in 0..known.size {
    is_reread(paste.known[at], Post { ..known[at], body: paste.known[at].body })
  }
}

// Each section is one new post, or else the thread's post that it's taken for now has its words.
// The same goes for any unsigned words. There are no other posts or edits, and whatever is left out
// is counted, with the extra copies that aren't among the sections.
spec fn accounts_for(
  paste: Paste,
  sections: [Section],
  extra: Int,
  unsigned: Str,
  overlap: Overlap,
) -> Bool {
  paste.posts.size + paste.edits.size + paste.repeats
      == sections.size + extra + (if unsigned.is_empty() { 0 } else { 1 })
    and (every it in paste.edits { overlap.places.has(it.at) or overlap.unsigned_place == it.at })
    and have_their_words(paste.known, sections, overlap.places)
    and (if overlap.unsigned_place is some(place) {
      place < paste.known.size and paste.known[place].body == unsigned
    })
    and every sample: Post {
      copies_in(paste.posts, sample)
        == new_copies(sections, overlap.places, sections.size, sample)
          + if overlap.unsigned_place is none { unsigned_copies(unsigned, sample) } else { 0 }
    }
}

spec fn have_their_words(known: [Post], sections: [Section], places: [Size?]) -> Bool {
  places.size == sections.size and every at in 0..sections.size {
    if places[at] is some(place) {
      place < known.size
        and known[place].author == sections[at].heading.author
        and known[place].body == sections[at].body
    }
  }
}

pub fn Paste.problem(self) -> Problem? {
  claim (result is none) == (@posts.size > 0 or @edits.size > 0)

  if not @posts.is_empty() or not @edits.is_empty() { return none }
  if @repeats > 0 { :nothing_new } else { :no_posts }
}

// The whole thread, as the paste leaves it.
pub fn Paste.merged(self) -> Merged { merge(@known, @posts, @slots) }

// All the dates in the thread and the paste have a say in whether days come first. If none settles
// it, they're read in the other way if that gives more of the paste's posts their places.
fn calendar_for(
  sections: [Section],
  unsigned: Str,
  now: Moment,
  known: [Post],
  are_all_new: Bool,
) -> Calendar {
  uncorrected = as_pasted(known)
  stamps =
    uncorrected.filter_map(post => read_stamp(post.stamp)) + sections.map(it => it.heading.stamp)
  usual = calendar_of(stamps, now)
  if known.is_empty() or not is_ambiguous(stamps) or are_past_only_by_days(stamps, now) {
    return usual
  }

  other = Calendar { ..usual, is_day_first: not usual.is_day_first }

  // What showed that days come first may be gone, once months first is in the past too.
  if other.is_day_first and other.agrees_with(uncorrected) and not usual.agrees_with(uncorrected) {
    return other
  }

  count = count_placed(sections, unsigned, usual, known, are_all_new)
  is_other_better =
    count < sections.size and count < count_placed(sections, unsigned, other, known, are_all_new)
  if is_other_better { other } else { usual }
}

// How many sections would be repeats or edits, or go where the paste shows that they belong.
fn count_placed(
  sections: [Section],
  unsigned: Str,
  calendar: Calendar,
  known: [Post],
  are_all_new: Bool,
) -> Int {
  thread = redated(as_pasted(known), calendar)
  if not calendar.agrees_with(thread) { return 0 }
  pasted = posts_of(sections, calendar, none)
  corrections = corrections_of(known, calendar)
  overlap = overlap_of(pasted, unsigned, if are_all_new { [] } else { thread }, corrections)
  landmarks = landmarks_of(pasted, thread, corrections, overlap)
  (placed, _) = if has_corrected_time(pasted, thread, corrections) {
    order = pasted_order(known)
    (places, marks) = (overlap_now(overlap, order).places, landmarks_now(landmarks, order, known))
    new_posts(sections, places, redated(known, calendar), marks, calendar)
  } else {
    new_posts(sections, overlap.places, thread, landmarks, calendar)
  }

  sections.size - placed.added.size + placed.fitted
}

// Gives the sections that the thread lacks, and their positions in the paste.
fn without_known(sections: [Section], places: [Size?]) -> (List<Section>, List<Size>) {
  proved require places.size == sections.size
  claim result.1.size == result.0.size <= sections.size
  claim if every place in places { place is none } { result.0.size == sections.size }
  claim every sample: Post {
    copies_among(result.0, sample) == new_copies(sections, places, sections.size, sample)
  }

  var fresh = List<Section>(), turns = List<Size>()
  for at, section in sections {
    invariant every sample: Post {
      copies_among(fresh, sample) == new_copies(sections, places, at, sample)
    }

    if places[at] is not none { continue }
    fresh.push(section)
    turns.push(at)
  }

  (fresh, turns)
}

// Gives the posts that the thread lacks, and their positions in the paste. Unless that shows where
// they belong, their times are read on from the thread's last post.
fn new_posts(
  sections: [Section],
  places: [Size?],
  known: [Post],
  landmarks: Landmarks,
  calendar: Calendar,
) -> (Placed, List<Size>) {
  proved require places.size == sections.size, landmarks.numbers.size == known.size
  claim never panics
  claim are_retimed(result.0.known, known) and keep_corrections(result.0.known, known)
  claim if known.is_sorted_by(it => it.moment) { result.0.known.is_sorted_by(it => it.moment) }
  claim result.1.size == result.0.added.size
    and 0 <= result.0.fitted <= result.1.size <= sections.size
  claim if every place in places { place is none } { result.0.added.size == sections.size }
  claim every sample: Post {
    copies_in(result.0.added, sample) == new_copies(sections, places, sections.size, sample)
  }

  (fresh, turns) = without_known(sections, places)
  added = posts_of(fresh, calendar, known.last()?.moment)
  placed = place_posts(added, turns, known, landmarks, calendar)
  prove every sample: Post { copies_in(placed.added, sample) == copies_in(added, sample) }
  (placed, turns)
}

// The new posts and any unsigned words, in order of time.
fn arrivals_of(
  added: [Post],
  turns: [Size],
  unsigned: Str,
  places: [Size?],
  known: [Post],
  notes: Notes,
) -> List<Arrival> {
  proved require turns.size == added.size, added.size > 0 or places.any(it => it is not none)
  proved require every place in places {
    if place is some(it) { it < known.size }
  }

  claim never panics
  claim result.is_sorted_by(it => it.post.moment)
  claim result.size == added.size + (if unsigned.is_empty() { 0 } else { 1 })
  claim every sample: Post {
    copies_in(result.map(it => it.post), sample)
      == copies_in(added, sample) + unsigned_copies(unsigned, sample)
  }

  notes.on_arrivals(with_unsigned(in_order(added, turns), unsigned, places, known))
}

// Unsigned words have the time of the paste's earliest post, whether or not that's new.
fn with_unsigned(
  arrivals: [Arrival],
  unsigned: Str,
  places: [Size?],
  known: [Post],
) -> List<Arrival> {
  proved require arrivals.size > 0 or places.any(it => it is not none)
  proved require every place in places {
    if place is some(it) { it < known.size }
  }

  claim never panics
  claim if arrivals.is_sorted_by(it => it.post.moment) { result.is_sorted_by(it => it.post.moment) }
  claim result.size == arrivals.size + (if unsigned.is_empty() { 0 } else { 1 })
  claim every sample: Post {
    copies_in(result.map(it => it.post), sample)
      == copies_in(arrivals.map(it => it.post), sample) + unsigned_copies(unsigned, sample)
  }

  if unsigned.is_empty() { return arrivals }
  moments = arrivals.map(it => it.post.moment) + places.filter_map(it => known[try it].moment)
  earliest = moments.min() else panic("each section is new or known")
  [Arrival { post: unsigned_post(earliest, unsigned), turn: -1, rank: -1 }] + arrivals
}
