// Tells a forum's own lines from the posts. They're set aside, and the preview shows them.
import unicode
import ./heading { Heading, are_apart, find_headings }

pub data Line { text: Str, is_aside: Bool }

pub data Sifted { lines: List<Line>, headings: List<Heading> }

// `is_plain` is the moderator's word that none of the lines are the forum's own.
pub fn sift(texts: [Str], is_plain: Bool) -> Sifted {
  claim are_apart(result.headings, texts.size)
  claim result.lines.size == texts.size
  claim every at in 0..texts.size { result.lines[at].text == texts[at] }
  claim if is_plain {
    every line in result.lines { not line.is_aside }
  }

  headings = find_headings(texts)
  start: Size = if not is_plain and headings.first() is some(first) { first.line } else { 0 }
  lines = List.filled_by(texts.size, at => Line {
    text: texts[at],
    is_aside: at < start and is_page_number(texts[at]),
  })

  Sifted { lines, headings }
}

pub fn kept(lines: [Line]) -> List<Str> {
  lines.filter(line => not line.is_aside).map(line => line.text)
}

pub fn set_aside(lines: [Line]) -> List<Text> {
  lines.filter(line => line.is_aside and not line.text.is_blank()).map(line => Text(line.text))
}

// Such as "Page 3 of 3".
fn is_page_number(line: Str) -> Bool {
  words = unicode.words(line.lower_ascii().replace(",", "")).map(word => Text(word))
  [page, number, of, count] = words else return false
  page == "page" and of == "of" and [number, count].all(it => it.parse_digits(10) is not none)
}
