// Tells a post's own words from those that it quotes.
import unicode
import ./expander { ends_screen_quotation }
import ./reading { Reading, count_copied_lines, is_in_any }
import ./stamp { read_stamp }

// `credit` is what introduces a quotation, such as "Hank wrote:". It may be empty.
pub type Passage = own(Text) | quoted(credit: Text, text: Text)

pub const closing_tag = "[/quote]"

// Some forums begin a credit with these words, or end it with this link to the post, and perhaps a
// time.
pub const credit_opener = "Originally Posted by "
pub const credit_arrow = "↑"

// A quotation inside another is left in that one's text. The earlier posts show where one ends if
// nothing else does.
pub fn passages_of(body: Str, earlier: [Reading]) -> List<Passage> {
  claim if not body.lower_ascii().contains(closing_tag) { follows_marks(result, body.lines()) }
  claim every tags: Tags {
    if tags.come_first_in(body) { has_quotation(result, body.bytes[tags.from..tags.to].trim()) }
  }

  var passages = List<Passage>(), rest = body
  while find_tagged(rest) is some(tagged) {
    invariant (rest == body and passages.is_empty())
      or (find_tagged(body) is some(first) and has_quotation(passages, first.inside.trim()))

    passages.append(read_lines(tagged.before.lines(), earlier))
    passages.push(:quoted(tagged.credit, tagged.inside.trim()))
    rest = tagged.after
  }

  passages.append(read_lines(rest.lines(), earlier))
  passages
}

// A credit at the top of a block is the block's own, if a tag or another credit comes next.
pub fn passages_inside(block: Str, earlier: [Reading]) -> List<Passage> {
  claim if not is_credit(block.cut('\n').0) { result == passages_of(block, earlier) }

  (first, after) = block.cut('\n')
  rest = after else ""
  is_spare =
    is_credit(first) and (is_credit(rest.cut('\n').0) or rest.lower_ascii().starts_with("[quote"))
  passages_of(if is_spare { rest } else { block }, earlier)
}

// Each block of ">" lines is a quotation, and a text that has no marks or credits is all its
// author's.
spec fn follows_marks(passages: [Passage], lines: [Str]) -> Bool {
  (every from in 0..lines.size {
    every to in from..=lines.size {
      if is_block(lines, from, to) { has_quotation(passages, without_marks(lines[from..to])) }
    }
  })
    and if every line in lines { not has_mark(line) and not is_credit(line) } {
      every first in 0..lines.size {
        if lines.find_where(line => not line.is_blank()) == first {
          passages is [:own(text)] and text == lines[first..].join("\n").trim_end()
        }
      }
    }
}

// A block is left out if it could be inside a quotation that was copied from the screen. That has
// ended by its expander, or else by a blank line, if the next expander is another credit's.
spec fn is_block(lines: [Str], from: Int, to: Int) -> Bool {
  0 <= from < to <= lines.size
    and (every at in from..to { has_mark(lines[at]) })
    and (from == 0 or not has_mark(lines[from - 1]))
    and (to == lines.size or not has_mark(lines[to]))
    and (from == 0
      or (lines[from - 1].is_blank() and every at in from..lines.size {
        if ends_screen_quotation(lines[at]) {
          any credit in from..at { is_credit(lines[credit]) }
        }
      })
      or every at in 0..from {
        if is_credit(lines[at]) {
          has_mark(lines[at + 1]) or any end in at + 1..from { ends_screen_quotation(lines[end]) }
        }
      })
}

spec fn has_mark(line: [u8]) -> Bool { line.trim_start().starts_with(">") }

spec fn without_marks(lines: [[u8]]) -> [u8] {
  lines.map(line => without_mark(line.trim_start())).join("\n")
}

spec fn without_mark(line: [u8]) -> [u8] {
  line.strip_prefix("> ") else (line.strip_prefix(">") else line)
}

// Where "[quote…]" begins, and where the words between it and "[/quote]" begin and end.
spec data Tags { open: Int, from: Int, to: Int }

// There's no other "[" before the closing tag, and the opening tag isn't on a ">" line.
spec fn Tags.come_first_in(self, text: [u8]) -> Bool {
  lower = text.lower_ascii()
  0 <= @open < @from <= @to
    and (appears_at(lower, "[quote]", @open) or appears_at(lower, "[quote=", @open))
    and appears_at(lower, closing_tag, @to)
    and not has_mark(text[(text[..@open].find_last('\n') else -1) + 1..@open])
    and (every at in 0..@to { (lower[at] == '[') == (at == @open) })
    and (every at in @open..@from { (text[at] == ']') == (at == @from - 1) })
}

spec fn has_quotation(passages: [Passage], words: [u8]) -> Bool {
  any passage in passages { passage is :quoted(_, text) and text == words }
}

pub fn own_words(passages: [Passage]) -> Text {
  claim every passage in passages {
    if passage is :own(text) { result.contains(text) }
  }

  claim if passages is [:own(text)] { result == text }
  claim if passages.all(it => it is :quoted(_, _)) { result.is_empty() }

  passages.filter_map(it => if it is :own(text) { text } else { none }).join("\n")
}

// Tells the parts of a text that are in quotation marks, straight or curly, from the rest.
pub fn cut_at_quotation_marks(text: Str, earlier: [Reading]) -> List<Passage> {
  // A paragraph in which no mark could open a quotation is kept whole.
  claim every paragraph in text.split_text("\n\n") {
    if has_no_opening_mark(paragraph, ' ') { result.has(:own(paragraph)) }
  }

  var parts = List<Passage>()
  for paragraph in text.split_text("\n\n") {
    var part = "", rest = paragraph, previous: Char = ' '
    while rest.next_char() is some(c) {
      invariant if has_no_opening_mark(paragraph, ' ') {
        part + rest == paragraph and has_no_opening_mark(rest, previous)
      }

      // A mark straight after a letter or a digit may be an apostrophe, or mean inches.
      follows_word = unicode.is_word_char(previous)
      previous = c
      is_double = c == '“' or (c == '"' and not follows_word)
      found = if is_double {
        cut_double(rest)
      } else if c is '\'' | '‘' and not follows_word {
        cut_single(rest, earlier)
      } else {
        none
      }

      if is_double or found is not none {
        parts.push(:own(part))
        part = ""
      } else {
        part.push_char(c)
      }

      if found is some((inside, after)) {
        parts.push(:quoted("", inside))
        rest = after
      }
    }

    parts.push(:own(part))
  }

  parts
}

// `previous` is the character before the text.
spec fn has_no_opening_mark(text: Str, previous: Char) -> Bool {
  chars = text.char_list()
  every at in 0..chars.size {
    chars[at] is not '“' | '"'
      and (chars[at] is not '\'' | '‘'
        or unicode.is_word_char(if at > 0 { chars[at - 1] } else { previous }))
  }
}

// Gives what comes before the closing mark and after it, unless another quotation opens first.
fn cut_double(text: Str) -> (Str, Str)? {
  claim if result is some((_, after)) { after.size <= text.size }

  var rest = text
  loop {
    inside = text.first_bytes(text.size - rest.size)
    c = try rest.next_char()
    if c is '"' | '”' { return (inside, rest) }
    if c == '“' { return none }
  }
}

// Any single mark may be an apostrophe. So the closing one is the last on the line that leaves
// words which an earlier post has.
fn cut_single(text: Str, earlier: [Reading]) -> (Str, Str)? {
  claim if result is some((_, after)) { after.size <= text.size }

  var rest = text, found: (Str, Str)? = none
  loop {
    inside = text.first_bytes(text.size - rest.size)
    c = rest.next_char() else return found
    if c == '\n' { return found }
    if c is not '\'' | '’' or rest.first_chars(1).char_list().any(it => unicode.is_word_char(it)) {
      continue
    }

    if not is_in_any(inside, earlier) { return found }
    found = (inside, rest)
  }
}

data Tagged { before: Str, credit: Str, inside: Str, after: Str }

// Finds the first "[quote=Name]…[/quote]". One that's never closed is passed over as plain text,
// and one on a ">" line is left to that line's block.
fn find_tagged(text: Str) -> Tagged? {
  claim never panics
  claim if result is some(tagged) {
    tagged.after.size < text.size and text.lower_ascii().contains(closing_tag)
  }

  claim every tags: Tags {
    if tags.come_first_in(text) {
      result is some(tagged) and tagged.inside == text.bytes[tags.from..tags.to]
    }
  }

  lower = text.lower_ascii()
  if not lower.contains(closing_tag) { return none }
  for start in 0..lower.size {
    invariant every tags: Tags {
      if tags.come_first_in(text) { start <= tags.open }
    }

    if not opens_at(lower, start) or is_on_marked_line(text, start) { continue }
    end = find_closing(lower, start) else continue
    proof utf8_match(lower, "[quote", start)
    proof utf8_match(lower, closing_tag, end)
    prove every place in 0..=text.size { text.is_boundary(place) == lower.is_boundary(place) }
    (tag, some(inside)) = text[start + "[quote".size..end].cut(']') else continue
    return Tagged {
      before: text[..start],
      credit: tag.trim_chars(ascii_set("=\" ")),
      inside,
      after: text[end + closing_tag.size..],
    }
  }

  none
}

pub fn begins_with_tagged(text: Str) -> Bool { find_tagged(text)?.before == "" }

fn opens_at(lower: [u8], at: Size) -> Bool {
  require at < lower.size
  claim if result { appears_at(lower, "[quote", at) }

  lower[at] == '[' and ["[quote]", "[quote=", "[quote "].any(tag => lower[at..].starts_with(tag))
}

// Where the tag that opens at `start` is closed. Each closing tag belongs to the nearest open one.
fn find_closing(lower: [u8], start: Size) -> Size? {
  require start + "[quote".size <= lower.size
  claim never panics
  claim if result is some(end) {
    start + "[quote".size <= end and appears_at(lower, closing_tag, end)
  }

  claim every end in start + "[quote".size..lower.size {
    if appears_at(lower, closing_tag, end) and every at in start + 1..end { lower[at] != '[' } {
      result == end
    }
  }

  var depth = 1
  for at in start + "[quote".size..lower.size {
    invariant if every before in start + 1..at { lower[before] != '[' } { depth == 1 }

    if lower[at] != '[' { continue }
    if opens_at(lower, at) { depth += 1 }
    if lower[at..].starts_with(closing_tag) { depth -= 1 }
    if depth == 0 { return at }
  }

  none
}

fn is_on_marked_line(text: [u8], at: Size) -> Bool {
  line_start = (text[..at].find_last('\n') else -1) + 1
  text[line_start..at].trim_start().starts_with(">")
}

fn read_lines(lines: [Str], earlier: [Reading]) -> List<Passage> {
  claim follows_marks(result, lines)

  var passages = List<Passage>(), own_start = 0, at = 0
  while at < lines.size {
    invariant 0 <= own_start <= at <= lines.size
    invariant every from in 0..at {
      every to in from..=lines.size {
        if is_block(lines, from, to) { has_quotation(passages, without_marks(lines[from..to])) }
      }
    }

    invariant if every line in lines { not has_mark(line) and not is_credit(line) } {
      own_start == 0 and passages.is_empty()
    }

    (quotation, size) = read_quotation(lines[at..], earlier) else {
      at += 1
      continue
    }

    add_own(edit passages, lines[own_start..at])
    passages.push(quotation)
    at += size
    own_start = at
  }

  add_own(edit passages, lines[own_start..])
  passages
}

fn add_own(edit passages: List<Passage>, lines: [Str]) {
  first = lines.find_where(line => not line.is_blank()) else return
  passages.push(:own(lines[first..].join("\n").trim_end()))
}

// Reads the quotation that the lines begin with, and counts the lines that it takes.
fn read_quotation(lines: [Str], earlier: [Reading]) -> (Passage, Int)? {
  require lines.size > 0
  claim if has_mark(lines[0]) { result is not none }
  claim if result is some((passage, size)) {
    0 < size <= lines.size
      and (has_mark(lines[0]) or is_credit(lines[0]))
      and every from in 0..size {
        every to in from..=lines.size {
          if is_block(lines, from, to) {
            passage is :quoted(_, text) and text == without_marks(lines[from..to])
          }
        }
      }
  }

  credit = if is_credit(lines[0]) { lines[0].trim() } else { "" }
  start = if credit.is_empty() { 0 } else { try lines[1..].find_where(it => not it.is_blank()) + 1 }
  rest = lines[start..]
  prove every at in 0..start { not has_mark(lines[at]) } by { marked_is_not_blank(lines[at]) }
  if is_marked(rest[0]) {
    size = rest.find_where(line => not is_marked(line)) else rest.size
    return (:quoted(credit, block_text(rest[..size])), start + size)
  }

  // A quotation that was copied from the screen has lost its marks.
  if credit.is_empty() { return none }
  size = size_of_unmarked(credit, rest, earlier)
  prove every at in 1..start { not ends_screen_quotation(lines[at]) } by {
    expander_is_not_blank(lines[at])
  }

  prove every at in 1..start + size { not ends_screen_quotation(lines[at]) }
  prove (any end in start + size..lines.size {
    ends_screen_quotation(lines[end]) and every at in start..end { not is_credit(lines[at]) }
  }) or every at in start..start + size { not lines[at].is_blank() }

  (:quoted(credit, rest[..size].join("\n")), start + size)
}

// It runs to the expander. Without one it's the next paragraph, unless an earlier post shows that
// the answer begins sooner.
fn size_of_unmarked(credit: Str, lines: [Str], earlier: [Reading]) -> Int {
  claim 0 <= result <= lines.size
  claim every at in 0..result { not ends_screen_quotation(lines[at]) }
  claim (any end in result..lines.size {
    ends_screen_quotation(lines[end]) and every at in 0..end { not is_credit(lines[at]) }
  }) or every at in 0..result { not lines[at].is_blank() }

  // After a second credit, the expander ends the second quotation.
  if lines.find_where(line => ends_screen_quotation(line) or is_credit(line)) is some(end)
      and ends_screen_quotation(lines[end]) {
    return (lines[..end].find_last_where(line => not line.is_blank()) else -1) + 1
  }

  size = lines.find_where(line => line.is_blank() or ends_screen_quotation(line)) else lines.size
  count_copied_lines(credit, lines[..size], earlier) else size
}

proof fn marked_is_not_blank(line: Str) {
  claim if has_mark(line) { not line.is_blank() }

  if has_mark(line) {
    spec at = line.size - line.trim_start().size
    utf8_chars_cut(line, at)
  }
}

proof fn expander_is_not_blank(line: Str) {
  claim if ends_screen_quotation(line) { not line.is_blank() }
}

fn block_text(lines: [Str]) -> Text {
  proved require every line in lines { has_mark(line) }
  claim result == without_marks(lines)

  bare = lines.map(line => line.trim_start()[1..].trim_prefix(" "))
  prove every at in 0..lines.size { bare[at] == without_mark(lines[at].trim_start()) }
  bare.join("\n")
}

fn is_marked(line: Str) -> Bool { line.trim_start().starts_with(">") }

pub fn is_credit(line: Str) -> Bool {
  (start, after_arrow) = line.cut_text(credit_arrow)
  has_link = after_arrow is some(time) and (time.is_blank() or read_stamp(time) is not none)
  credit = if has_link { unicode.trim(start) } else { line }
  not is_marked(line)
    and credit.size <= 80
    and ([" wrote:", " said:", " writes:"].any(verb => credit.trim_end().ends_with(verb))
      or credit.trim().starts_with(credit_opener))
}
