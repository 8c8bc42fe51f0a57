// Works out what pasted text does to a thread: which posts it adds, and where, and which it edits.
// `read_paste` takes the steps in order, and other files do the work.
import ./comparison { compare }
import ./days_first { follow_typed_times }
import ./edits { Edit, are_edits, have_their_words, revise }
import ./incoming { Incoming, incoming_of }
import ./lineup { Placement }
import ./merging { Merged, fit_among, merge }
import ./numbering { are_labeled_apart, renumber }
import ./overlap { Overlap }
import ./post { Post, is_reread }
import ./section { Cut, cut_up }
import ./tally { are_the_new_posts, copies_in, count_unsigned }

// `known` has the thread's posts as the paste leaves them, and `posts` has the new ones.
// `slots` says how many of the thread's posts come before each of those.
// `repeats` counts the posts that were left out because the thread has them already, or the paste
// has them twice.
pub data Paste {
  title: Text = "",
  set_aside: List<Text> = [],
  known: List<Post> = [],
  posts: List<Post> = [],
  slots: List<Size> = [],
  edits: List<Edit> = [],
  repeats: Int = 0,
}

pub table Problem | words: Str {
  no_posts        | "No posts were found in this text."
  nothing_new     | "The thread has all of these posts already."
}

// `known` has the posts of the thread that this text continues, if there is one. `are_all_new` is
// the moderator's word that the text has none of them, and `is_plain` that nothing is to be set
// aside.
pub fn read_paste(
  text: Str,
  now: Moment,
  known: [Post] = [],
  are_all_new: Bool = false,
  is_plain: Bool = false,
) -> Paste {
  // Only a save that was edited by hand has numbers large enough to overflow.
  claim never panics except [renumber]
  claim terminates
  claim result.posts.is_sorted_by(post => post.moment)
  claim are_labeled_apart(result.posts, known)
  claim result.slots.size == result.posts.size and every at in 0..result.posts.size {
    result.slots[at] >= known.size or result.posts[at].numbering is not :counted
  }

  claim keeps_all_but_edits(result, known)
  claim follow_typed_times(result.known, known)
  claim if known.is_sorted_by(post => post.moment) {
    result.known.is_sorted_by(post => post.moment)
      and fit_among(result.posts, result.slots, result.known)
  }

  claim if are_all_new { result.repeats == 0 and result.edits.is_empty() }
  claim if is_plain { result.set_aside.is_empty() }
  claim if cut_up(text, is_plain) returns some(cut)
      and incoming_of(cut, now, known, are_all_new) returns incoming
      and compare(incoming, known, now) returns comparison
      and comparison.lineup_now(known) returns lineup {
    result.title == cut.title
      and result.set_aside == cut.set_aside
      and accounts_for(result, incoming, cut.sections.size, lineup.overlap)
  }

  cut = cut_up(text, is_plain) else return Paste { known }
  incoming = incoming_of(cut, now, known, are_all_new)
  comparison = compare(incoming, known, now)
  lineup = comparison.lineup_now(known)
  placement = comparison.noted(lineup.place(incoming), incoming)
  (revised, edits) =
    revise(known, placement.thread, comparison.pasted, incoming.unsigned, lineup.overlap)
  posts = numbered(placement, known)
  repeats = cut.count_posts() - posts.size - edits.size

  prove are_the_new_posts(posts, incoming, lineup.overlap)
  prove have_their_words(revised, incoming.sections, lineup.overlap.places)
  prove if known.is_sorted_by(it => it.moment) {
    fit_among(placement.posts, placement.slots, placement.thread)
  }

  Cut { title, set_aside, .. } = cut
  Paste { title, set_aside, known: revised, posts, slots: placement.slots, edits, repeats }
}

fn numbered(placement: Placement, known: [Post]) -> List<Post> {
  claim never panics except [renumber]
  claim terminates
  claim are_labeled_apart(result, known) and result.size == placement.posts.size
  claim every at in 0..result.size {
    result[at].moment == placement.posts[at].moment
      and (placement.slots[at] >= known.size or result[at].numbering is not :counted)
  }

  claim every sample: Post {
    copies_in(result, sample) == copies_in(placement.posts, sample)
  }

  var posts = placement.posts
  inserted = (placement.slots.find_last_where(slot => slot < known.size) else -1) + 1
  renumber(edit posts, known, inserted)
  posts
}

// No post of the thread is lost. All that changes in one is how the forum's time is read, and its
// words, as an edit shows them.
spec fn keeps_all_but_edits(paste: Paste, known: [Post]) -> Bool {
  are_edits(paste.edits, known, paste.known) and every at in 0..known.size {
    is_reread(paste.known[at], Post { ..known[at], body: paste.known[at].body })
  }
}

// Each section is one new post, or else the thread's post that it's taken for now has its words.
// The same goes for any unsigned words. There are no other posts or edits, and whatever is left out
// is counted. `headings` counts the text's headings, with those of its extra copies.
spec fn accounts_for(paste: Paste, incoming: Incoming, headings: Int, overlap: Overlap) -> Bool {
  paste.posts.size + paste.edits.size + paste.repeats
      == headings + count_unsigned(incoming.unsigned)
    and are_the_new_posts(paste.posts, incoming, overlap)
    and (every it in paste.edits { overlap.takes(it.at) })
    and have_their_words(paste.known, incoming.sections, overlap.places)
    and if overlap.unsigned_place is some(place) {
      place < paste.known.size and paste.known[place].body == incoming.unsigned
    }
}

pub fn Paste.problem(self) -> Problem? {
  claim (result is none) == (@posts.size > 0 or @edits.size > 0)

  if not @posts.is_empty() or not @edits.is_empty() { return none }
  if @repeats > 0 { :nothing_new } else { :no_posts }
}

// The whole thread, as the paste leaves it.
pub fn Paste.merged(self) -> Merged { merge(@known, @posts, @slots) }
