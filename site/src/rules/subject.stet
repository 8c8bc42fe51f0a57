// What a post is about, for titles, tangents, extracts and guesses. "Click to expand..." stays in a
// post's words, but nobody wrote it, so nothing here has it where it ends a quotation.
import ./expander { after_expander, could_have_expander }
import ./passage { Passage, is_credit, own_words }
import ./reading { Quotation, Reading }
import ./words { excerpt, keywords_of, without_formatting }

const gist_characters = 70

// A post that only quotes is known by what it quotes.
pub fn gist_of(passages: [Passage], body: Str) -> Text {
  words = own_words(without_expanders(passages))
  excerpt(if words.is_empty() { without_any_expander(body) } else { words }, gist_characters)
}

// What its author and those that it quotes wrote.
pub fn written_passages(reading: Reading) -> List<Passage> { without_expanders(reading.passages) }

// Those of the author's own words, and of any blocks that bring words into the thread.
pub fn own_keywords(passages: [Passage], new_blocks: [Text]) -> Set<Text> {
  keywords_of(
    "{own_words(without_expanders(passages))}\n{without_any_expander(new_blocks.join("\n"))}"
  )
}

// Those of all that it quotes too.
pub fn all_keywords(reading: Reading) -> Set<Text> {
  keywords_of(without_formatting(without_any_expander(reading.post.body)))
}

pub fn quoted_keywords(quotation: Quotation) -> Set<Text> {
  keywords_of(without_any_expander(quotation.text))
}

// The line ends a quotation if it's inside one or straight after one. It also does after a credit
// that no other such line has closed, since quotations from the screen may be inside each other.
fn without_expanders(passages: [Passage]) -> List<Passage> {
  claim never panics
  claim terminates

  if not passages.any(has_expander) { return passages }
  var written = List<Passage>(), open = List<Text>()
  for at, passage in passages {
    match passage {
      :quoted(credit, text) => {
        for line in "{credit}\n{text}".lines() { follow_credits(edit open, line) }
        written.push(:quoted(credit, without_any_expander(text)))
      }
      :own(text) => {
        var lines = List<Text>()
        for number, line in text.lines() {
          ends_quotation = not open.is_empty() or (at > 0 and number == 0)
          lines.push(if ends_quotation { after_expander(line) else line } else { line })
          follow_credits(edit open, line)
        }

        words = lines.join("\n").trim()
        if not words.is_empty() { written.push(:own(words)) }
      }
    }
  }

  written
}

// This is for text that's all quoted.
fn without_any_expander(text: Str) -> Text {
  claim never panics
  claim terminates

  if not could_have_expander(text) { return text }
  text.lines().map(line => after_expander(line) else line).join("\n").trim_end()
}

fn has_expander(passage: Passage) -> Bool {
  match passage {
    :own(text) | :quoted(_, text) => could_have_expander(text)
  }
}

// `open` has the credits that are still to be closed.
fn follow_credits(edit open: List<Text>, line: Str) {
  if after_expander(line) is not none {
    _ = open.pop()
  } else if is_credit(without_formatting(line)) {
    open.push(line)
  }
}
