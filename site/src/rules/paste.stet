// Cuts pasted text into posts, and puts them in order of time. A post's words are copied as they
// are, apart from the blank lines around them.
import unicode
import ./heading { Heading, are_apart, find_headings }
import ./post { Post }
import ./stamp { Stamp, read_stamp }
import ./timeline { is_newest_first, moments_of, period_of }

// `repeats` counts the posts that were left out because the thread has them already.
pub data Paste { title: Text = "", posts: List<Post> = [], repeats: Int = 0 }

pub table Problem | words: Str {
  no_posts        | "No posts were found in this text."
  nothing_new     | "The thread has all of these posts already."
  too_old         | "Some of these are older than the thread's last post. Only later posts can be added."
}

data Section { heading: Heading, body: Text }

const longest_title = 140

// `known` has the posts of the thread that this text continues, if there is one.
pub fn read_paste(text: Str, now: Moment, known: [Post] = []) -> Paste {
  // Only a save that was edited by hand has numbers large enough to overflow.
  claim never panics except [renumber]
  claim terminates
  claim result.posts.is_sorted_by(post => post.moment)
  claim numbers_rise(result.posts, known)
  claim if text.lines() returns lines
      and find_headings(lines) returns headings
      and headings is [first, ..]
      and cut_sections(lines, headings) returns sections
      and oldest_first(sections, now) returns all
      and overlap_of(all, now, known) returns overlap
      and split_title(lines[..first.line]) returns (title, unsigned) {
    result.title == title and accounts_for(result, sections, overlap, unsigned, known)
  }

  lines = text.lines()
  headings = find_headings(lines)
  first = headings.first() else return Paste {}
  (title, unsigned) = split_title(lines[..first.line])

  all = oldest_first(cut_sections(lines, headings), now)
  sections = without_repeats(all, overlap_of(all, now, known))

  var posts = posts_of(sections, now, known), repeats = all.size - sections.size
  if not unsigned.is_empty() {
    if known.any(post => post.body == unsigned) {
      repeats += 1
    } else {
      add_unsigned(edit posts, unsigned, known)
    }
  }

  renumber(edit posts, known)
  Paste { title, posts, repeats }
}

// Each section is one post, unless the thread has it already, and so are any unsigned words. There
// are no other posts, and whatever is left out is counted.
spec fn accounts_for(
  paste: Paste,
  sections: [Section],
  overlap: [Post],
  unsigned: Str,
  known: [Post],
) -> Bool {
  is_unsigned_new = not unsigned.is_empty() and every post in known { post.body != unsigned }
  paste.posts.size + paste.repeats == sections.size + (if unsigned.is_empty() { 0 } else { 1 })
    and every sample: Post {
      copies_in(paste.posts, sample)
        == max(copies_among(sections, sample) - copies_in(overlap, sample), 0)
          + if is_unsigned_new and is_copy(sample, "Unknown", "undated", unsigned) { 1 } else { 0 }
    }
}

spec fn copies_in(posts: [Post], sample: Post) -> Int {
  posts.count(post => is_copy(sample, post.author, post.stamp, post.body))
}

spec fn copies_among(sections: [Section], sample: Post) -> Int {
  sections.count(it => is_copy(sample, it.heading.author, it.heading.stamp_text, it.body))
}

spec fn is_copy(post: Post, author: Str, stamp: Str, body: Str) -> Bool {
  post.author == author and post.stamp == stamp and post.body == body
}

spec fn numbers_rise(posts: [Post], known: [Post]) -> Bool {
  every at in 0..posts.size {
    posts[at].number > if at > 0 { posts[at - 1].number } else { known.last()?.number else 0 }
  }
}

pub fn Paste.problem(self, known: [Post]) -> Problem? {
  claim (result is none)
    == (@posts.size > 0 and (known.is_empty() or known[known.size - 1].moment <= @posts[0].moment))

  first = @posts.first() else return if @repeats > 0 { :nothing_new } else { :no_posts }
  if known.last() is some(last) and first.moment < last.moment { :too_old } else { none }
}

// What comes before the first heading is a title, and perhaps a post whose heading wasn't copied.
fn split_title(lines: [Str]) -> (Text, Text) {
  claim (result.0.is_empty() and is_body_of(result.1, lines)) or any start in 0..lines.size {
    are_blank(lines[..start])
      and result.0 == unicode.trim(lines[start])
      and is_body_of(result.1, lines[start + 1..])
  }

  start = lines.find_where(line => not line.is_blank()) else return ("", "")
  if lines[start].char_count() > longest_title { return ("", body_of(lines)) }
  (unicode.trim(lines[start]), body_of(lines[start + 1..]))
}

fn cut_sections(lines: [Str], headings: [Heading]) -> List<Section> {
  proved require are_apart(headings, lines.size)
  claim result.size == headings.size
  claim every at in 0..headings.size {
    result[at].heading == headings[at]
      and is_body_of(result[at].body, [headings[at].first_words] + lines_under(lines, headings, at))
  }

  List.filled_by(headings.size, at => {
    heading = headings[at]
    end = headings.get(at + 1)?.line else lines.size
    var own_lines: List<Str> = [heading.first_words]
    own_lines.extend(lines[heading.end()..end])
    Section { heading, body: body_of(own_lines) }
  })
}

spec fn lines_under(lines: [Str], headings: [Heading], at: Int) -> [Str] {
  require are_apart(headings, lines.size), 0 <= at < headings.size

  lines[headings[at].end()..if at + 1 < headings.size { headings[at + 1].line } else { lines.size }]
}

// What comes before the first heading, and then each heading and the lines under it, add up to the
// text. So no line is lost or repeated.
pub proof fn cuts_add_up(lines: [Str], headings: [Heading]) {
  require are_apart(headings, lines.size), headings.size > 0
  claim lines
    == lines[..headings[0].line] + range_list(0, headings.size).flat_map(
      at => lines[headings[at].line..headings[at].end()] + lines_under(lines, headings, at)
    )

  first_cuts_add_up(lines, headings, headings.size)
}

proof fn first_cuts_add_up(lines: [Str], headings: [Heading], count: Size) {
  require are_apart(headings, lines.size), count <= headings.size, headings.size > 0
  claim lines[..headings[0].line] + range_list(0, count).flat_map(
    at => lines[headings[at].line..headings[at].end()] + lines_under(lines, headings, at)
  ) == lines[..if count < headings.size { headings[count].line } else { lines.size }]

  if count > 0 { first_cuts_add_up(lines, headings, count - 1) }
}

// The body is the lines byte for byte, without the blank ones at each end.
spec fn is_body_of(body: [u8], lines: [[u8]]) -> Bool {
  (body.is_empty() and are_blank(lines)) or any first in 0..lines.size {
    any last in first..lines.size {
      is_written_from(lines, first, last) and body == lines[first..last + 1].join("\n")
    }
  }
}

spec fn is_written_from(lines: [[u8]], first: Int, last: Int) -> Bool {
  0 <= first <= last < lines.size
    and not is_blank(lines[first])
    and not is_blank(lines[last])
    and every at in 0..lines.size { first <= at <= last or is_blank(lines[at]) }
}

spec fn are_blank(lines: [[u8]]) -> Bool {
  every line in lines { is_blank(line) }
}

spec fn is_blank(line: [u8]) -> Bool {
  every c in utf8_chars(line) { is_blank_char(c) }
}

fn body_of(lines: [Str]) -> Text {
  claim is_body_of(result, lines)

  first = lines.find_where(line => not line.is_blank()) else return ""
  last = lines.find_last_where(line => not line.is_blank()) else first
  prove is_written_from(lines, first, last)
  lines[first..=last].join("\n")
}

fn oldest_first(sections: [Section], now: Moment) -> List<Section> {
  claim result == sections or result == sections.reversed()

  numbers = sections.filter_map(it => it.heading.number)
  numbers_fall = numbers.size == sections.size
    and every at in 1..numbers.size { numbers[at] < numbers[at - 1] }
  is_backward =
    is_newest_first(sections.map(it => it.heading.stamp), now, numbers_fall: numbers_fall)
  if is_backward { sections.reversed() } else { sections }
}

// The thread's posts as this paste would have them. If it neither begins with one of them nor has
// the last, then it picks up where the thread ends, and has none.
fn overlap_of(sections: [Section], now: Moment, known: [Post]) -> List<Post> {
  claim result.is_empty() or are_restamped(result, known, sections)
  claim if restamped(known, sections, now) returns posts {
    result == posts
      or (result.is_empty()
        and (every post in posts { sections.is_empty() or not sections[0].repeats(post) })
        and every section in sections { not section.repeats(posts[posts.size - 1]) })
  }

  posts = restamped(known, sections, now)
  begins_inside = sections.first() is some(first) and posts.any(post => first.repeats(post))
  has_last = posts.last() is some(last) and sections.any(section => section.repeats(last))
  if begins_inside or has_last { posts } else { [] }
}

// "Today" becomes "Yesterday", so each post takes the stamp of the first section that could be it.
fn restamped(known: [Post], sections: [Section], now: Moment) -> List<Post> {
  claim are_restamped(result, known, sections)

  moments = moments_of(sections.map(it => it.heading.stamp), now, earlier: stamps_of(known))
  var posts = List<Post>(), is_taken = List.filled(sections.size, false)
  for done, post in known {
    invariant are_restamped(posts, known[..done], sections)

    var stamp = post.stamp
    for at, section in sections {
      if is_taken[at] or not section.could_be(post, moments[at]) { continue }
      is_taken[at] = true
      stamp = section.heading.stamp_text
      break
    }

    posts.push(Post { ..post, stamp })
  }

  posts
}

// So a section is only ever left out for a post of the thread that has its author and its words.
spec fn are_restamped(posts: [Post], known: [Post], sections: [Section]) -> Bool {
  posts.size == known.size and every at in 0..known.size {
    posts[at].author == known[at].author
      and posts[at].body == known[at].body
      and (posts[at].stamp == known[at].stamp
        or any section in sections { section.repeats(posts[at]) })
  }
}

fn Section.could_be(self, post: Post, moment: Moment) -> Bool {
  if @heading.author != post.author or @body != post.body { return false }
  @heading.stamp_text == post.stamp
    or (period_of(@heading.stamp, moment) is some(period)
      and read_stamp(post.stamp) is some(stamp)
      and period_of(stamp, post.moment)?.overlaps(period) == true)
}

fn stamps_of(posts: [Post]) -> List<Stamp> { posts.filter_map(post => read_stamp(post.stamp)) }

// People repeat themselves, so each of the thread's posts accounts for just one section.
fn without_repeats(sections: [Section], known: [Post]) -> List<Section> {
  claim result.size <= sections.size
  claim known.size > 0 or result == sections
  claim every sample: Post {
    copies_among(result, sample)
      == max(copies_among(sections, sample) - copies_in(known, sample), 0)
  }

  var fresh = List<Section>()
  for at, section in sections {
    invariant every sample: Post {
      copies_among(fresh, sample)
        == max(copies_among(sections[..at], sample) - copies_in(known, sample), 0)
    }

    is_repeat = known.first_where(post => section.repeats(post)) is some(post)
      and sections[..at].count(it => it.repeats(post)) < known.count(it => section.repeats(it))
    if not is_repeat { fresh.push(section) }
  }

  fresh
}

fn Section.repeats(self, post: Post) -> Bool {
  @heading.author == post.author and @heading.stamp_text == post.stamp and @body == post.body
}

// Posts of the same moment stay in the order in which they were pasted.
fn posts_of(sections: [Section], now: Moment, known: [Post]) -> List<Post> {
  claim never panics
  claim result.size == sections.size and result.is_sorted_by(post => post.moment)
  claim every sample: Post { copies_in(result, sample) == copies_among(sections, sample) }

  moments = moments_of(
    sections.map(it => it.heading.stamp),
    now,
    earlier: stamps_of(known),
    after: known.last()?.moment,
  )

  posts = List.filled_by(sections.size, at => {
    Section { heading, body } = sections[at]
    number = heading.number else 0
    Post { number, author: heading.author, stamp: heading.stamp_text, moment: moments[at], body }
  })

  posts.sorted_by(post => post.moment)
}

fn add_unsigned(edit posts: List<Post>, body: Str, known: [Post]) {
  moment = match (posts.first(), known.last()) {
    (some(post), _) | (none, some(post)) => post.moment
    (none, none) => return
  }

  posts.insert(0, Post { number: 0, author: "Unknown", stamp: "undated", moment, body })
}

// The forum's own numbers are kept if every post has one and they rise.
fn renumber(edit posts: List<Post>, known: [Post]) {
  claim numbers_rise(posts, known)
  claim posts.size == old posts.size
  claim every at in 0..posts.size {
    posts[at] == Post { ..(old posts)[at], number: posts[at].number }
  }

  claim every sample: Post { copies_in(posts, sample) == copies_in(old posts, sample) }

  last = known.last()?.number else 0
  numbers = [last] + posts.map(post => post.number)
  if every at in 1..numbers.size { numbers[at - 1] < numbers[at] } { return }
  for at, edit post in posts { post.number = last + at + 1 }
}
