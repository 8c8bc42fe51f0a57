// The ways in which people write an author's name.
import unicode
import ./words { is_common, words_of }

// `whole` has the name's words. `parts` has what it might be shortened to, as "BigRigRita" is to
// "rita". Both are in lower case.
pub data Name { whole: List<Text>, parts: List<Text> }

pub fn name_of(author: Str) -> Name {
  whole = words_of(author).map(word => word.key)
  parts = words_of(spaced_out(author)).map(word => word.key) + [whole.join("")]
  Name { whole, parts: parts.filter(part => part.size >= 3 and not is_common(part)) }
}

// Turns "BigRigRita77" into "Big Rig Rita".
fn spaced_out(author: Str) -> Text {
  var spaced = "", was_lower = false
  for c in author.chars {
    if was_lower and unicode.is_upper(c) { spaced.push(' ') }
    spaced.push_char(if c.is_digit() { ' ' } else { c })
    was_lower = not unicode.is_upper(c)
  }

  spaced
}

expect name_of("BigRigRita77").parts == ["rig", "rita", "bigrigrita77"]
expect name_of("Old Hank") == Name { whole: ["old", "hank"], parts: ["hank", "oldhank"] }
