// Tells a forum's own lines from the posts. They're set aside, and the preview shows them.
import unicode
import ./heading {
  Heading, are_apart, find_headings, find_numbered_times, read_name, read_numbered_time,
}

pub data Line { text: Str, is_aside: Bool }

// The layouts of a page that's copied straight from a forum.
pub type Style = profiles | top

pub data Sifted { style: Style?, headings: List<Heading>, lines: List<Line> }

const buttons = ["Like", "Reply", "Quote", "Report", "Share"]
const button_separators = ["·", "•", "|"]

// `is_plain` is the moderator's word that none of the lines are the forum's own.
pub fn sift(texts: [Str], is_plain: Bool) -> Sifted {
  claim are_apart(result.headings, texts.size)
  claim result.lines.size == texts.size
  claim every at in 0..texts.size { result.lines[at].text == texts[at] }
  claim if is_plain {
    every line in result.lines { not line.is_aside }
  }

  claim if is_plain and find_headings(texts) returns headings {
    result.style is none and result.headings == headings
  }

  claim spares_posts(result.lines.map(line => line.is_aside), texts, result.style, result.headings)

  usual = find_headings(texts)
  (style, headings) = if is_plain { (none, usual) } else { choose_style(texts, usual) }
  is_aside = if is_plain {
    List.filled(texts.size, false)
  } else {
    find_clutter(texts, style, headings)
  }

  lines = List.filled_by(texts.size, at => Line { text: texts[at], is_aside: is_aside[at] })
  Sifted { style, headings, lines }
}

// `usual` has the headings that the text has if it's in neither style.
fn choose_style(texts: [Str], usual: [Heading]) -> (Style?, List<Heading>) {
  proved require are_apart(usual, texts.size)
  claim are_apart(result.1, texts.size)

  if profile_headings(texts, usual) is some(headings) { return (:profiles, headings) }
  if top_headings(texts, usual) is some(headings) { return (:top, headings) }
  (none, usual)
}

// It's none unless most of the posts begin with a time and a number.
fn profile_headings(texts: [Str], usual: [Heading]) -> List<Heading>? {
  proved require are_apart(usual, texts.size)
  claim if result is some(headings) { are_apart(headings, texts.size) }

  times = find_numbered_times(texts)
  headings = List.filled_by(times.size, at => {
    with_profile(times[at], texts, if at > 0 { times[at - 1].end() } else { 0 })
  })

  first = try headings.first()

  // Once a profile has a name, "Note: …" or "Closed - 6:15" in a post isn't counted as another
  // post. Nor is a profile that's quoted.
  has_name = headings.any(it => it.profile_size > 0)
  others = usual.count(other => {
    is_likely = other.layout is not :undated
      and (other.line < first.line or other.follows_gap(texts) or other.stamp.has_day_and_clock())
    (is_likely or (not has_name and (usual[0].line < first.line or other.has_say(first, texts))))
      and not headings.any(it => other.line < it.end() and it.line < other.end())
      and read_numbered_time(texts, other.end() - 1) is none
  })

  if headings.size > others { headings } else { none }
}

// `from` is the line after the last heading, or 0 if there's none.
fn with_profile(heading: Heading, texts: [Str], from: Size) -> Heading {
  proved require heading.layout is :profile and heading.profile_size == 0
  proved require from <= heading.line < texts.size
  claim from <= result.line and result.end() == heading.end()

  gap = texts[from..heading.line].find_last_where(
    it => it.is_blank() or (from == 0 and is_page_number(it))
  )
  if gap is none and from > 0 { return heading }
  line = from + (gap else -1) + 1
  if line == heading.line { return heading }
  author = read_name(texts[line]) else return heading
  Heading { ..heading, line, author, profile_size: heading.line - line }
}

// It's none unless most of the posts begin "Post by" and have a "Top".
fn top_headings(texts: [Str], usual: [Heading]) -> List<Heading>? {
  proved require are_apart(usual, texts.size)
  claim if result is some(headings) { are_apart(headings, texts.size) }

  if not texts.any(is_top) { return none }

  // Lines such as "Posts: 312" may have outnumbered the headings.
  var headings: List<Heading> = if usual.any(it => it.layout is :undated) {
    find_headings(texts, needs_times: true)
  } else {
    usual
  }

  // Until its first "Top", a post's words are its own, even if they look like "Closed - 6:15".
  posted = headings.filter(it => is_post_by(texts[it.line]))
  spans = List.filled_by(posted.size, at => {
    (posted[at].line, posted[at].end() + (under(texts, posted, at).find_where(is_top) else 0))
  })

  headings.retain(it => not spans.any(((from, to)) => from < it.line < to))
  are_in_style = List.filled_by(
    headings.size,
    at => is_post_by(texts[headings[at].line]) and under(texts, headings, at).any(is_top),
  )
  if are_in_style.count(it => it) * 2 > headings.size { headings } else { none }
}

// For each line, whether it's set aside.
fn find_clutter(texts: [Str], style: Style?, headings: [Heading]) -> List<Bool> {
  proved require are_apart(headings, texts.size)
  claim result.size == texts.size
  claim spares_posts(result, texts, style, headings)

  first = headings.first() else return List.filled(texts.size, false)
  var is_aside = List.filled_by(texts.size, at => at < first.line and is_page_number(texts[at]))
  forum = style else return is_aside

  // A Top page that was copied from its first profile on has no title.
  title = texts[..first.line].find_where(it => not it.is_blank() and not is_page_number(it))
  is_aside[..first.line].fill(true)
  if title is some(at) and (forum is not :top or read_name(texts[at]) != first.author) {
    is_aside[at] = false
  }

  for at, heading in headings {
    invariant if at < headings.size {
      every line in headings[at].line..texts.size { not is_aside[line] }
    }

    if heading.layout is :profile and heading.profile_size > 1 {
      is_aside[heading.line + 1..heading.end() - 2].fill(true)
    }

    own = under(texts, headings, at)
    is_aside[heading.end() + forum.end_of_words(own)..heading.end() + own.size].fill(true)
  }

  is_aside
}

// In any other layout, nothing is set aside from the first heading on.
spec fn spares_posts(is_aside: [Bool], texts: [Str], style: Style?, headings: [Heading]) -> Bool {
  is_aside.size == texts.size
    and are_apart(headings, texts.size)
    and if style is some(forum) {
      every at in 0..headings.size { spares_post(is_aside, texts, forum, headings, at) }
    } else {
      every line in 0..texts.size {
        if is_aside[line] { headings.size > 0 and line < headings[0].line }
      }
    }
}

// A post never loses its author's line, or a line from among its words. In Profiles it keeps its
// first line, and in Top all that's above any "Top".
spec fn spares_post(
  is_aside: [Bool],
  texts: [Str],
  style: Style,
  headings: [Heading],
  at: Int,
) -> Bool {
  require is_aside.size == texts.size, are_apart(headings, texts.size), 0 <= at < headings.size

  start = headings[at].end()
  end = if at + 1 < headings.size { headings[at + 1].line } else { texts.size }
  not is_aside[headings[at].line] and every line in start..end {
    if is_aside[line] {
      (every later in line..end { is_aside[later] }) and match style {
        :profiles => any before in start..line { not texts[before].is_blank() }
        :top => every later in line + 1..end { not is_top(texts[later]) }
      }
    }
  }
}

// Where the forum's own lines begin, among those under a heading.
fn Style.end_of_words(self, texts: [Str]) -> Size {
  claim result <= texts.size
  claim result == texts.size or match self {
    :profiles => any at in 0..result { not texts[at].is_blank() }
    :top => every at in result + 1..texts.size { not is_top(texts[at]) }
  }

  match self {
    :profiles => {
      first = texts.find_where(it => not it.is_blank()) else return texts.size
      (texts.find_last_where(it => not it.is_blank() and not is_closing(it)) else first) + 1
    }
    :top => texts.find_last_where(is_top) else texts.size
  }
}

fn under(texts: [Str], headings: [Heading], at: Size) -> [Str] {
  require at < headings.size
  proved require are_apart(headings, texts.size)

  texts[headings[at].end()..headings.get(at + 1)?.line else texts.size]
}

pub fn kept(lines: [Line]) -> List<Str> {
  lines.filter(line => not line.is_aside).map(line => line.text)
}

pub fn set_aside(lines: [Line]) -> List<Text> {
  claim result.size == lines.count(line => line.is_aside and not line.text.is_blank())
  claim every line in lines {
    not line.is_aside or line.text.is_blank() or result.has(line.text)
  }

  lines.filter(line => line.is_aside and not line.text.is_blank()).map(line => Text(line.text))
}

// The lines are what comes between two pages that are pasted together: the second's title or its
// number, and any buttons that end the first.
pub fn are_between_pages(lines: [Str], title: Str) -> Bool {
  claim never panics
  claim terminates

  others = lines.filter(it => not it.is_blank() and not is_closing(it))
  not others.is_empty() and others.all(it => unicode.trim(it) == title or is_page_number(it))
}

// Such as "Page 3 of 3".
fn is_page_number(line: Str) -> Bool {
  words = unicode.words(line.lower_ascii().replace(",", "")).map(word => Text(word))
  [page, number, of, count] = words else return false
  page == "page" and of == "of" and [number, count].all(it => it.parse_digits(10) is not none)
}

fn is_closing(line: Str) -> Bool {
  words = unicode.words(line)
  unicode.trim(line).starts_with("Reactions:")
    or (words.first() is some(first)
      and buttons.has(first)
      and words.all(word => buttons.has(word) or button_separators.has(word)))
}

fn is_top(line: Str) -> Bool { unicode.trim(line) == "Top" }
fn is_post_by(line: Str) -> Bool { unicode.words(line).join(" ").starts_with("Post by ") }
