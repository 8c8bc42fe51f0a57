// Gives the thread's posts the words that a paste has for them, and lists those that change.
import ./overlap { Overlap, is_sound }
import ./post { Post, are_reread }
import ./section { Section, are_posts_of }

// The thread's post at this position has been given other words on the forum.
pub data Edit { key at: Size, post: Post, new_words: Text }

// `thread` is `known` with its times as the paste reads them. Gives that with the paste's words,
// and the edits that those make.
pub fn revise(
  known: [Post],
  thread: [Post],
  pasted: [Post],
  unsigned: Str,
  overlap: Overlap,
) -> (List<Post>, List<Edit>) {
  proved require is_sound(overlap, pasted, unsigned, thread), are_reread(thread, known)
  claim never panics
  claim terminates
  claim are_edits(result.1, known, result.0)
  claim every it in result.1 { overlap.takes(it.at) }
  claim if overlap.is_empty() { result.1.is_empty() }
  claim every at in 0..known.size {
    result.0[at] == Post { ..thread[at], body: result.0[at].body }
  }

  claim if overlap.unsigned_place is some(place) { result.0[place].body == unsigned }
  claim every sections: List<Section> {
    if are_posts_of(pasted, sections) { have_their_words(result.0, sections, overlap.places) }
  }

  revised = with_edits(thread, pasted, unsigned, overlap)
  edits = edits_between(known, revised)
  (revised, edits)
}

pub spec fn have_their_words(known: [Post], sections: [Section], places: [Size?]) -> Bool {
  places.size == sections.size and every at in 0..sections.size {
    if places[at] is some(place) {
      place < known.size
        and known[place].author == sections[at].heading.author
        and known[place].body == sections[at].body
    }
  }
}

fn with_edits(known: [Post], pasted: [Post], unsigned: Str, overlap: Overlap) -> List<Post> {
  proved require is_sound(overlap, pasted, unsigned, known)
  claim result.size == known.size
  claim every place in 0..known.size {
    result[place] == Post { ..known[place], body: result[place].body }
      and (result[place] == known[place] or overlap.takes(place))
  }

  claim if overlap.unsigned_place is some(place) { result[place].body == unsigned }
  claim every at in 0..pasted.size {
    if overlap.places[at] is some(place) { result[place].body == pasted[at].body }
  }

  List.filled_by(known.size, place => {
    if overlap.unsigned_place == place { return Post { ..known[place], body: unsigned } }
    at = overlap.places.find(place) else return known[place]
    Post { ..known[place], body: pasted[at].body }
  })
}

fn edits_between(known: [Post], revised: [Post]) -> List<Edit> {
  require revised.size == known.size
  claim are_edits(result, known, revised)

  var edits = List<Edit>()
  for at, post in known {
    if revised[at].body != post.body { edits.push(Edit { at, post, new_words: revised[at].body }) }
  }

  edits
}

// There's an edit for each post whose words differ, with both sets of words, and no other edit.
pub spec fn are_edits(edits: [Edit], known: [Post], revised: [Post]) -> Bool {
  known.size == revised.size
    and (every it in edits {
      it.at < known.size
        and it.post == known[it.at]
        and it.new_words == revised[it.at].body
        and it.new_words != it.post.body
    })
    and every at in 0..known.size {
      revised[at].body == known[at].body or any it in edits { it.at == at }
    }
}
