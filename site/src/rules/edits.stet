// Gives the thread's posts the words that a paste has for them, and lists those that change.
import ./overlap { Overlap, is_sound }
import ./post { Post }

// The thread's post at this position has been given other words on the forum.
pub data Edit { key at: Size, post: Post, new_words: Text }

pub fn with_edits(known: [Post], pasted: [Post], unsigned: Str, overlap: Overlap) -> List<Post> {
  proved require is_sound(overlap, pasted, unsigned, known)
  claim result.size == known.size
  claim every place in 0..known.size {
    result[place] == Post { ..known[place], body: result[place].body }
      and (result[place] == known[place] or overlap.takes(place))
  }

  claim if overlap.unsigned_place is some(place) { result[place].body == unsigned }
  claim every at in 0..pasted.size {
    if overlap.places[at] is some(place) { result[place].body == pasted[at].body }
  }

  List.filled_by(known.size, place => {
    if overlap.unsigned_place == place { return Post { ..known[place], body: unsigned } }
    at = overlap.places.find(place) else return known[place]
    Post { ..known[place], body: pasted[at].body }
  })
}

pub fn edits_between(known: [Post], revised: [Post]) -> List<Edit> {
  require revised.size == known.size
  claim are_edits(result, known, revised)

  var edits = List<Edit>()
  for at, post in known {
    if revised[at].body != post.body { edits.push(Edit { at, post, new_words: revised[at].body }) }
  }

  edits
}

// There's an edit for each post whose words differ, with both sets of words, and no other edit.
pub spec fn are_edits(edits: [Edit], known: [Post], revised: [Post]) -> Bool {
  known.size == revised.size
    and (every it in edits {
      it.at < known.size
        and it.post == known[it.at]
        and it.new_words == revised[it.at].body
        and it.new_words != it.post.body
    })
    and every at in 0..known.size {
      revised[at].body == known[at].body or any it in edits { it.at == at }
    }
}
