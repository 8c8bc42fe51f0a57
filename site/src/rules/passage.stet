// Tells a post's own words from those that it quotes.
import unicode
import ./reading { Reading, count_copied_lines }

// `credit` is what introduces a quotation, such as "Hank wrote:". It may be empty.
pub type Passage = own(Text) | quoted(credit: Text, text: Text)

const closing_tag = "[/quote]"

// Some forums end a quotation with this when it's copied from the screen.
const expander = "Click to expand"

// A quotation inside another is left in that one's text. The earlier posts show where one ends if
// nothing else does.
pub fn passages_of(body: Str, earlier: [Reading]) -> List<Passage> {
  var passages = List<Passage>(), rest = body
  while find_tagged(rest) is some(tagged) {
    passages.append(read_lines(tagged.before.lines(), earlier))
    passages.push(:quoted(tagged.credit, tagged.inside.trim()))
    rest = tagged.after
  }

  passages.append(read_lines(rest.lines(), earlier))
  passages
}

pub fn own_words(passages: [Passage]) -> Text {
  passages.filter_map(it => if it is :own(text) { text } else { none }).join("\n")
}

// Tells the parts of a text that are in double quotation marks, straight or curly, from the rest.
pub fn cut_at_quotation_marks(text: Str) -> List<Passage> {
  var parts = List<Passage>()
  for paragraph in text.split_text("\n\n") {
    var part = "", is_open = false, previous: Char = ' '
    for c in paragraph.chars {
      // A straight mark straight after a letter or a digit can't open anything. It may mean inches.
      opens = c == '“' or (c == '"' and not is_open and not unicode.is_word_char(previous))
      if opens or (is_open and c is '"' | '”') {
        parts.push(if opens { :own(part) } else { :quoted("", part) })
        part = ""
        is_open = opens
      } else {
        part.push_char(c)
      }

      previous = c
    }

    parts.push(:own(part))
  }

  parts
}

data Tagged { before: Str, credit: Str, inside: Str, after: Str }

// Finds the first "[quote=Name]…[/quote]". One that's never closed is left as plain text.
fn find_tagged(text: Str) -> Tagged? {
  claim never panics
  claim if result is some(tagged) { tagged.after.size < text.size }

  lower = text.lower_ascii()
  var depth = 0, start = 0
  for at, byte in lower.bytes {
    invariant 0 <= depth <= at
    invariant if depth > 0 { 0 <= start < at and appears_at(lower, "[quote", start) }

    prove byte == text[at].lower_ascii()
    if byte != '[' { continue }
    if ["[quote]", "[quote=", "[quote "].any(tag => lower[at..].starts_with(tag)) {
      if depth == 0 { start = at }
      depth += 1
    } else if depth > 0 and lower[at..].starts_with(closing_tag) {
      depth -= 1
      if depth > 0 { continue }
      prove lower[start + 1] == 'q'
        and lower[start + 2] == 'u'
        and lower[start + 3] == 'o'
        and lower[start + 4] == 't'
        and lower[start + 5] == 'e'
      prove start + 6 <= at
      proof utf8_match(lower, "[quote", start)
      prove appears_at(lower, closing_tag, at)
      proof utf8_match(lower, closing_tag, at)
      prove every place in 0..=text.size { text.is_boundary(place) == lower.is_boundary(place) }
      (tag, inside) = text[start + "[quote".size..at].cut(']')
      credit = tag.trim_chars(ascii_set("=\" "))
      return Tagged {
        before: text[..start],
        credit,
        inside: try inside,
        after: text[at + closing_tag.size..],
      }
    }
  }

  none
}

fn read_lines(lines: [Str], earlier: [Reading]) -> List<Passage> {
  var passages = List<Passage>(), own_start = 0, at = 0
  while at < lines.size {
    (quotation, size) = read_quotation(lines[at..], earlier) else {
      at += 1
      continue
    }

    add_own(edit passages, lines[own_start..at])
    passages.push(quotation)
    at += size
    own_start = at
  }

  add_own(edit passages, lines[own_start..])
  passages
}

fn add_own(edit passages: List<Passage>, lines: [Str]) {
  first = lines.find_where(line => not line.is_blank()) else return
  passages.push(:own(lines[first..].join("\n").trim_end()))
}

// Reads the quotation that the lines begin with, and counts the lines that it takes.
fn read_quotation(lines: [Str], earlier: [Reading]) -> (Passage, Int)? {
  credit = if is_credit(lines[0]) { lines[0].trim() } else { "" }
  start = if credit.is_empty() { 0 } else { try lines[1..].find_where(it => not it.is_blank()) + 1 }
  rest = lines[start..]
  if is_marked(rest[0]) {
    size = rest.find_where(line => not is_marked(line)) else rest.size
    text = rest[..size].map(line => line.trim_start()[1..].trim_prefix(" ")).join("\n")
    return (:quoted(credit, text), start + size)
  }

  // A quotation that was copied from the screen has lost its marks.
  if credit.is_empty() { return none }
  size = size_of_unmarked(credit, rest, earlier)
  (:quoted(credit, rest[..size].join("\n")), start + size)
}

// It's the next paragraph, unless an earlier post shows that the answer begins sooner.
fn size_of_unmarked(credit: Str, lines: [Str], earlier: [Reading]) -> Int {
  size = lines.find_where(line => line.is_blank() or line.starts_with(expander)) else lines.size
  is_at_expander = lines.get(size) is some(next) and next.starts_with(expander)

  // After a second credit, the expander ends the second quotation.
  if is_at_expander and not lines[..size].any(is_credit) { return size }
  count_copied_lines(credit, lines[..size], earlier) else size
}

fn is_marked(line: Str) -> Bool { line.trim_start().starts_with(">") }

fn is_credit(line: Str) -> Bool {
  not is_marked(line)
    and line.size <= 80
    and [" wrote:", " said:", " writes:"].any(verb => line.trim_end().ends_with(verb))
}
