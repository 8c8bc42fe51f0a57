// Cuts pasted text into a title and sections, each of which is a heading and the words under it.
// Those are copied as they are, apart from the blank lines around them.
import unicode
import ./clutter { Line, kept, set_aside, sift }
import ./heading { Heading, are_apart }
import ./post { Numbering, Post }
import ./tally { copies_among, copies_in }
import ./timeline { Calendar, is_newest_first }

pub data Section { heading: Heading, body: Text }

// `unsigned` has any words between the title and the first heading.
pub data Cut { title: Text, unsigned: Text, sections: List<Section>, set_aside: List<Text> }

pub fn Cut.count_posts(self) -> Int {
  @sections.size + (if @unsigned.is_empty() { 0 } else { 1 })
}

const longest_title = 140

// It's none if the text has no heading. `is_plain` is the moderator's word that nothing is to be
// set aside.
pub fn cut_up(text: Str, is_plain: Bool) -> Cut? {
  claim never panics
  claim terminates
  claim if result is some(cut) {
    cut.sections.size > 0 and (not is_plain or cut.set_aside.is_empty())
  }

  claim if text.lines() returns texts
      and sift(texts, is_plain) returns sifted
      and sifted.headings is [first, ..]
      and cut_sections(sifted.lines, sifted.headings) returns sections
      and kept(sifted.lines[..first.line]) returns opening
      and split_title(opening, sifted.style is not none) returns (title, unsigned)
      and set_aside(sifted.lines) returns aside {
    result == Cut { title, unsigned, sections, set_aside: aside }
  }

  sifted = sift(text.lines(), is_plain)
  first = try sifted.headings.first()
  (title, unsigned) = split_title(kept(sifted.lines[..first.line]), sifted.style is not none)
  sections = cut_sections(sifted.lines, sifted.headings)
  Cut { title, unsigned, sections, set_aside: set_aside(sifted.lines) }
}

// What comes before the first heading is a title, and perhaps a post whose heading wasn't copied.
// On a forum's page it's only the title, however long.
fn split_title(lines: [Str], is_from_forum: Bool) -> (Text, Text) {
  claim (result.0.is_empty() and is_body_of(result.1, lines)) or any start in 0..lines.size {
    are_blank(lines[..start])
      and result.0 == unicode.trim(lines[start])
      and is_body_of(result.1, lines[start + 1..])
  }

  start = lines.find_where(line => not line.is_blank()) else return ("", "")
  if not is_from_forum and lines[start].char_count() > longest_title { return ("", body_of(lines)) }
  (unicode.trim(lines[start]), body_of(lines[start + 1..]))
}

fn cut_sections(lines: [Line], headings: [Heading]) -> List<Section> {
  proved require are_apart(headings, lines.size)
  claim result.size == headings.size
  claim every at in 0..headings.size {
    result[at].heading == headings[at]
      and is_body_of(
        result[at].body,
        [headings[at].first_words] + words_among(lines_under(lines, headings, at)),
      )
  }

  List.filled_by(headings.size, at => {
    heading = headings[at]
    end = headings.get(at + 1)?.line else lines.size
    var own_lines: List<Str> = [heading.first_words]
    own_lines.append(kept(lines[heading.end()..end]))
    Section { heading, body: body_of(own_lines) }
  })
}

spec fn words_among(lines: [Line]) -> [Str] {
  lines.filter(line => not line.is_aside).map(line => line.text)
}

spec fn lines_under(lines: [Line], headings: [Heading], at: Int) -> [Line] {
  require are_apart(headings, lines.size), 0 <= at < headings.size

  lines[headings[at].end()..if at + 1 < headings.size { headings[at + 1].line } else { lines.size }]
}

// What comes before the first heading, and then each heading and the lines under it, add up to the
// text. So no line is lost or repeated.
pub proof fn cuts_add_up(lines: [Line], headings: [Heading]) {
  require are_apart(headings, lines.size), headings.size > 0
  claim lines
    == lines[..headings[0].line] + range_list(0, headings.size).flat_map(
      at => lines[headings[at].line..headings[at].end()] + lines_under(lines, headings, at)
    )

  first_cuts_add_up(lines, headings, headings.size)
}

proof fn first_cuts_add_up(lines: [Line], headings: [Heading], count: Size) {
  require are_apart(headings, lines.size), count <= headings.size, headings.size > 0
  claim lines[..headings[0].line] + range_list(0, count).flat_map(
    at => lines[headings[at].line..headings[at].end()] + lines_under(lines, headings, at)
  ) == lines[..if count < headings.size { headings[count].line } else { lines.size }]

  if count > 0 { first_cuts_add_up(lines, headings, count - 1) }
}

// The body is the lines byte for byte, without the blank ones at each end.
spec fn is_body_of(body: [u8], lines: [[u8]]) -> Bool {
  (body.is_empty() and are_blank(lines)) or any first in 0..lines.size {
    any last in first..lines.size {
      is_written_from(lines, first, last) and body == lines[first..last + 1].join("\n")
    }
  }
}

spec fn is_written_from(lines: [[u8]], first: Int, last: Int) -> Bool {
  0 <= first <= last < lines.size
    and not is_blank(lines[first])
    and not is_blank(lines[last])
    and every at in 0..lines.size { first <= at <= last or is_blank(lines[at]) }
}

spec fn are_blank(lines: [[u8]]) -> Bool {
  every line in lines { is_blank(line) }
}

spec fn is_blank(line: [u8]) -> Bool {
  every c in utf8_chars(line) { is_blank_char(c) }
}

fn body_of(lines: [Str]) -> Text {
  claim is_body_of(result, lines)

  first = lines.find_where(line => not line.is_blank()) else return ""
  last = lines.find_last_where(line => not line.is_blank()) else first
  prove is_written_from(lines, first, last)
  lines[first..=last].join("\n")
}

pub fn oldest_first(sections: [Section], now: Moment) -> List<Section> {
  claim result == sections or result == sections.reversed()

  numbers = sections.filter_map(it => it.heading.number)
  numbers_fall = numbers.size == sections.size
    and every at in 1..numbers.size { numbers[at] < numbers[at - 1] }
  is_backward =
    is_newest_first(sections.map(it => it.heading.stamp), now, numbers_fall: numbers_fall)
  if is_backward { sections.reversed() } else { sections }
}

// A time of day with no date is read as the first such time from `after` on.
pub fn posts_of(sections: [Section], calendar: Calendar, after: Moment?) -> List<Post> {
  claim never panics
  claim are_posts_of(result, sections)
  claim every sample: Post { copies_in(result, sample) == copies_among(sections, sample) }

  moments = calendar.moments_of(sections.map(it => it.heading.stamp), after: after)
  List.filled_by(sections.size, at => {
    Section { heading, body } = sections[at]
    numbering: Numbering = if heading.number is none { :counted } else { :forum }
    Post {
      number: heading.number else 0,
      numbering,
      author: heading.author,
      stamp: heading.stamp_text,
      moment: moments[at],
      body,
    }
  })
}

pub spec fn are_posts_of(posts: [Post], sections: [Section]) -> Bool {
  posts.size == sections.size and every at in 0..sections.size {
    posts[at].author == sections[at].heading.author and posts[at].body == sections[at].body
  }
}
