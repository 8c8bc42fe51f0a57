// Cuts pasted text into posts, and puts them in order of time. A post's words are copied as they
// are, apart from the blank lines around them.
import unicode
import ./heading { Heading, find_headings }
import ./post { Post }
import ./timeline { is_newest_first, moments_of }

// `repeats` counts the posts that were left out because the thread has them already.
pub data Paste { title: Text = "", posts: List<Post> = [], repeats: Int = 0 }

pub table Problem | words: Str {
  no_posts        | "No posts were found in this text."
  nothing_new     | "The thread has all of these posts already."
  too_old         | "Some of these are older than the thread's last post. Only later posts can be added."
}

data Section { heading: Heading, body: Text }

const longest_title = 140

// `known` has the posts of the thread that this text continues, if there is one.
pub fn read_paste(text: Str, now: Moment, known: [Post] = []) -> Paste {
  lines = text.lines()
  headings = find_headings(lines)
  first = headings.first() else return Paste {}
  (title, unsigned) = split_title(lines[..first.line])

  var all = cut_sections(lines, headings)
  if is_newest_first(all.map(it => it.heading.stamp), now) { all.reverse() }
  sections = without_repeats(all, known)

  var posts = posts_of(sections, now, known.last()?.moment), repeats = all.size - sections.size
  if not unsigned.is_empty() {
    if known.any(post => post.body == unsigned) {
      repeats += 1
    } else {
      add_unsigned(edit posts, unsigned, known)
    }
  }

  renumber(edit posts, known)
  Paste { title, posts, repeats }
}

pub fn Paste.problem(self, known: [Post]) -> Problem? {
  first = @posts.first() else return if @repeats > 0 { :nothing_new } else { :no_posts }
  if known.last() is some(last) and first.moment < last.moment { :too_old } else { none }
}

// What comes before the first heading is a title, and perhaps a post whose heading wasn't copied.
fn split_title(lines: [Str]) -> (Text, Text) {
  start = lines.find_where(line => not line.is_blank()) else return ("", "")
  if lines[start].char_count() > longest_title { return ("", body_of(lines)) }
  (unicode.trim(lines[start]), body_of(lines[start + 1..]))
}

fn cut_sections(lines: [Str], headings: [Heading]) -> List<Section> {
  List.filled_by(headings.size, at => {
    heading = headings[at]
    end = headings.get(at + 1)?.line else lines.size
    var own_lines: List<Str> = [heading.first_words]
    own_lines.extend(lines[heading.end()..end])
    Section { heading, body: body_of(own_lines) }
  })
}

fn body_of(lines: [Str]) -> Text {
  first = lines.find_where(line => not line.is_blank()) else return ""
  last = lines.find_last_where(line => not line.is_blank()) else first
  lines[first..=last].join("\n")
}

// People repeat themselves, so each of the thread's posts accounts for just one section.
fn without_repeats(sections: [Section], known: [Post]) -> List<Section> {
  var fresh = List<Section>()
  for at, section in sections {
    is_repeat = known.first_where(post => section.repeats(post)) is some(post)
      and sections[..at].count(it => it.repeats(post)) < known.count(it => section.repeats(it))
    if not is_repeat { fresh.push(section) }
  }

  fresh
}

fn Section.repeats(self, post: Post) -> Bool {
  @heading.author == post.author and @heading.stamp_text == post.stamp and @body == post.body
}

// Posts of the same moment stay in the order in which they were pasted.
fn posts_of(sections: [Section], now: Moment, after: Moment?) -> List<Post> {
  moments = moments_of(sections.map(it => it.heading.stamp), now, after: after)
  posts = List.filled_by(sections.size, at => {
    Section { heading, body } = sections[at]
    number = heading.number else 0
    Post { number, author: heading.author, stamp: heading.stamp_text, moment: moments[at], body }
  })

  posts.sorted_by(post => post.moment)
}

fn add_unsigned(edit posts: List<Post>, body: Str, known: [Post]) {
  moment = match (posts.first(), known.last()) {
    (some(post), _) | (none, some(post)) => post.moment
    (none, none) => return
  }

  posts.insert(0, Post { number: 0, author: "Unknown", stamp: "undated", moment, body })
}

// The forum's own numbers are kept if every post has one and they rise.
fn renumber(edit posts: List<Post>, known: [Post]) {
  last = known.last()?.number else 0
  numbers = [last] + posts.map(post => post.number)
  if every at in 1..numbers.size { numbers[at - 1] < numbers[at] } { return }
  for at, edit post in posts { post.number = last + at + 1 }
}
