// "Click to expand..." stays in a post's words, but nobody wrote it. So where it ends a quotation,
// it's left out of all that tells what a post is about.
import unicode
import ./passage { Passage, expander, is_credit }
import ./words { without_formatting }

// The line ends a quotation if it's inside one or straight after one. It also does after a credit
// that no other such line has closed, since quotations from the screen may be inside each other.
pub fn without_expanders(passages: [Passage]) -> List<Passage> {
  claim never panics
  claim terminates

  if not passages.any(has_expander) { return passages }
  var written = List<Passage>(), open = List<Text>()
  for at, passage in passages {
    match passage {
      :quoted(credit, text) => {
        for line in "{credit}\n{text}".lines() { follow_credits(edit open, line) }
        written.push(:quoted(credit, without_any_expander(text)))
      }
      :own(text) => {
        var lines = List<Text>()
        for number, line in text.lines() {
          ends_quotation = not open.is_empty() or (at > 0 and number == 0)
          lines.push(if ends_quotation { after_expander(line) else line } else { line })
          follow_credits(edit open, line)
        }

        words = lines.join("\n").trim()
        if not words.is_empty() { written.push(:own(words)) }
      }
    }
  }

  written
}

// This is for text that's all quoted.
pub fn without_any_expander(text: Str) -> Text {
  claim never panics
  claim terminates

  if not text.contains(expander) { return text }
  text.lines().map(line => after_expander(line) else line).join("\n").trim_end()
}

fn has_expander(passage: Passage) -> Bool {
  match passage {
    :own(text) | :quoted(_, text) => text.contains(expander)
  }
}

// `open` has the credits that are still to be closed.
fn follow_credits(edit open: List<Text>, line: Str) {
  if after_expander(line) is not none {
    _ = open.pop()
  } else if is_credit(without_formatting(line)) {
    open.push(line)
  }
}

// The rest of the line, which may have the answer. It's none for "Click to expand the map".
fn after_expander(line: Str) -> Text? {
  plain = without_formatting(line)
  rest = try unicode.trim(plain).trim_start_chars(ascii_set("> ")).strip_prefix(expander)
  if rest.is_empty() { return "" }
  (rest.strip_prefix("...") else (try rest.strip_prefix("…"))).trim_start()
}
