// Finds the lines at which posts begin. A heading has an author, and nearly always a time.
import unicode
import ./passage { begins_with_tagged, closing_tag, credit_opener }
import ./post { unknown_author }
import ./stamp { Stamp, read_stamp }
import ./words { without_formatting }

pub type Layout =
  | ruled    // Rita — Jan 8, 6:12 am
  | stacked  // The name is on one line, and the time is on the next.
  | chat     // [06:12] Rita: Is it open?
  | loose    // Rita, 6:12 am
  | bare     // Rita 6:12 am
  | undated  // Rita: Is it open?
  | profile  // The name begins a profile, and then the time and the number have a line each.

pub data Heading {
  layout: Layout,
  line: Size,
  number: Int? = none,
  author: Text,
  stamp_text: Text,
  stamp: Stamp,
  // In some layouts, the post begins on the heading's own line.
  first_words: Text = "",
  // How many lines of a profile come before the time, with the name.
  profile_size: Size = 0,
}

const rules = [" — ", " – ", " - ", " · ", " • ", " | ", " » ", "\t"]
const loose_separators = [", ", " (", " on "]
const longest_heading = 160

// What a name may look like. A line that has both a date and a time of day is seldom a sentence, so
// it's given more room.
table NameRule | most_words: Int | barred_marks: Str {
  strict       | 4               | ">:;\"?!,"
  roomy        | 6               | ">:;\""
}

// A line inside a post can look like a heading, as "Closed - 6:15" does. So only those count that
// are laid out as most of the others are.
pub fn find_headings(lines: [Str], needs_times: Bool = false) -> List<Heading> {
  claim are_apart(result, lines.size)

  var found = List<Heading>()
  for line in 0..lines.size {
    invariant are_apart(found, lines.size)
    invariant every heading in found { heading.line < line }

    is_used = found.last() is some(last) and last.end() > line
    if not is_used and read_heading(lines, line) is some(heading) { found.push(heading) }
  }

  drop_quoted(edit found, lines)
  var voters = found.filter(it => it.has_say(found[0], lines))

  // A time is a much surer sign of a heading than a colon is, unless there are hardly any times.
  var undated = List
    .filled_by(lines.size, line => read_heading(lines, line, has_time: false))
    .filter_map(it => it)
  prove are_apart(undated, lines.size)
  drop_quoted(edit undated, lines)
  if not needs_times
      and undated.size >= 2
      and voters.all(it => it.layout is :loose | :bare)
      and voters.size * 2 < undated.size {
    voters = undated
    found = undated
  }

  prove are_apart(found, lines.size)

  usual = Layout.all.max_by(layout => voters.count(it => it.layout == layout)) else return []
  found.retain(it => it.layout == usual)
  prove are_apart(found, lines.size)
  if found.count(it => it.follows_gap(lines)) * 2 > found.size + 1 {
    found.retain(it => it.follows_gap(lines) or it.line == 1 or it.stamp.has_day_and_clock())
  }

  // A line that only looked like the next heading may have hidden where a quotation ends.
  drop_quoted(edit found, lines)
  found
}

// Finds each time that's alone on a line, with a number alone on the next. Their profiles are still
// to be found, so their authors are unknown.
pub fn find_numbered_times(lines: [Str]) -> List<Heading> {
  claim are_apart(result, lines.size)
  claim every heading in result { heading.layout is :profile and heading.profile_size == 0 }

  var found = List<Heading>()
  for line in 0..lines.size {
    is_used = found.last() is some(last) and last.end() > line
    if not is_used and read_numbered_time(lines, line) is some(heading) { found.push(heading) }
  }

  drop_quoted(edit found, lines)
  found
}

pub fn read_numbered_time(lines: [Str], line: Size) -> Heading? {
  require line < lines.size
  claim if result is some(heading) {
    heading.layout is :profile
      and heading.profile_size == 0
      and heading.line == line < lines.size - 1
  }

  next = unicode.trim(try lines.get(line + 1))
  if not next.starts_with("#") or lines[line].size > longest_heading { return none }
  ("", some(number)) = without_number(next.replace(",", "")) else return none
  stamp_text = unicode.words(without_edit_note(lines[line])).join(" ")
  stamp = try read_stamp(stamp_text)
  Heading { layout: :profile, line, number, author: unknown_author, stamp_text, stamp }
}

// The name that's alone on a line, if it has one.
pub fn read_name(line: Str) -> Text? {
  name = unicode.words(line).join(" ")
  if name.size > longest_heading or is_edit_notice(name) { return none }
  if could_be_name(name, :strict) { name } else { none }
}

// A forum puts this under a post. It has a name and a time, but is no heading and nobody's name.
fn is_edit_notice(text: Str) -> Bool {
  text.starts_with("Last edited") or text.starts_with("Last\u{a0}edited")
}

// A heading that's the first thing inside a [quote] starts no post, if the tag closes before the
// next one that does.
fn drop_quoted(edit headings: List<Heading>, lines: [Str]) {
  proved require are_apart(headings, lines.size)
  claim are_apart(headings, lines.size)
  claim every heading in headings { (old headings).has(heading) }

  var quoted = Set<Size>(), end = lines.size
  for heading in reverse headings {
    if heading.is_quoted(lines[..end]) { quoted.add(heading.line) } else { end = heading.line }
  }

  headings.retain(it => not quoted.has(it.line))
}

fn Heading.is_quoted(self, lines: [Str]) -> Bool {
  require @line < lines.size

  if @layout is :profile { return is_in_quoted_profile(lines, @line) }

  // A tag on the heading's own line has been read as part of the name.
  if @author.lower_ascii().contains("[quote") {
    rest = lines[@line..].join("\n").lower_ascii().cut_text("[quote").1 else return false
    return begins_with_tagged("[quote{rest}")
  }

  above =
    lines[..@line].find_last_where(it => not without_formatting(it).is_blank()) else return false
  line = unicode.trim(without_formatting(lines[above])).lower_ascii()
  tag = line.cut_last_text("[quote").1 else return false
  tag.cut(']').1 == "" and begins_with_tagged("[quote{tag}{lines[@line..].join("\n")}")
}

// Only the profile, which has no blank line or tag in it, comes between the tag and the time.
fn is_in_quoted_profile(lines: [Str], line: Size) -> Bool {
  require line < lines.size

  rest = lines[line..].join("\n")
  if not rest.lower_ascii().contains(closing_tag) { return false }
  start = lines[..line].find_last_where(it => it.lower_ascii().contains("[quote")) else return false
  above = lines[start..line].join("\n").lower_ascii().cut_last_text("[quote").1 else return false
  profile = above.cut(']').1?.trim_start() else return false
  not profile.contains(closing_tag)
    and not profile.lines().any(it => it.is_blank())
    and begins_with_tagged("[quote{above}\n{rest}")
}

// Gives the author of the heading that a quotation begins with, and the words under it.
pub fn cut_heading(quotation: Str) -> (Text, Text)? {
  lines = quotation.lines()
  if lines.is_empty() { return none }
  for line in 1..(lines.find_where(it => it.is_blank()) else lines.size) {
    if read_numbered_time(lines, line) is not none and read_name(lines[0]) is some(author) {
      return (author, lines[line + 2..].join("\n").trim_start())
    }
  }

  heading = read_heading(lines, 0) else (try read_heading(lines, 0, has_time: false))
  (heading.author, "{heading.first_words}\n{lines[heading.end()..].join("\n")}".trim_start())
}

// The headings are in order and within the text, and no two share a line.
pub spec fn are_apart(headings: [Heading], line_count: Int) -> Bool {
  (every heading in headings { heading.end() <= line_count }) and every later in 0..headings.size {
    every earlier in 0..later { headings[earlier].end() <= headings[later].line }
  }
}

// The line after the heading.
pub fn Heading.end(self) -> Int {
  claim result == @line + 1
    or (@layout is :stacked and result == @line + 2)
    or (@layout is :profile and result == @line + @profile_size + 2)

  match @layout {
    :stacked => @line + 2
    :profile => @line + @profile_size + 2
    else => @line + 1
  }
}

pub fn Heading.follows_gap(self, lines: [Str]) -> Bool { @line == 0 or lines[@line - 1].is_blank() }

// Whether it counts in choosing the paste's layout. If the first heading has a day and a time of
// day, a time of day in the middle of a paragraph is more likely part of a post, as in "Closed at
// 6:15".
pub fn Heading.has_say(self, first: Heading, lines: [Str]) -> Bool {
  first.stamp is not :written(some(_), some(_)) | :exact(_)
    or @stamp is not :written(none, some(_))
    or @follows_gap(lines)
}

// This is for every layout but Profiles, which has its name on a line of its own.
fn read_heading(lines: [Str], line: Size, has_time: Bool = true) -> Heading? {
  require line < lines.size
  claim if result is some(heading) {
    heading.line == line
      and heading.end() <= lines.size
      and (has_time or heading.layout is :undated)
  }

  written = unicode.trim(lines[line])
  if is_edit_notice(written) { return none }
  if has_time { read_timed(written, lines, line) } else { read_undated(written, line) }
}

fn read_timed(written: Str, lines: [Str], line: Size) -> Heading? {
  require line < lines.size
  claim if result is some(heading) { heading.line == line and heading.end() <= lines.size }

  if written.starts_with("[") and read_chat(written, line) is some(heading) { return heading }
  text = written.replace("\u{a0}", " ")
  if text.size > longest_heading or text.starts_with(credit_opener) { return none }
  if read_ruled(text, line) is some(heading) { return heading }

  // The comma in "Rita Jan 8, 6:12" is part of the time, so a reading that finds the date wins.
  readings = [read_loose(text, line), read_bare(text, line)].filter_map(it => it)
  if readings.max_by(it => it.stamp.has_day_and_clock()) is some(heading) { return heading }
  next = unicode.trim(try lines.get(line + 1))
  if next.size > longest_heading { none } else { heading_of(:stacked, line, text, next) }
}

fn read_ruled(text: Str, line: Size) -> Heading? {
  for rule in rules {
    (name, some(rest)) = text.cut_text(rule) else continue
    heading = heading_of(:ruled, line, name, without_closing_marks(rest.replace(rule, " ")))
    if heading is not none { return heading }
  }

  none
}

// A name such as "Smith, J." has a separator in it, so each one is tried, from the left.
fn read_loose(text: Str, line: Size) -> Heading? {
  for at in 0..text.size {
    separator = loose_separators.first_where(it => text.bytes[at..].starts_with(it)) else continue
    when = without_closing_marks(text[at + separator.size..])
    if heading_of(:loose, line, text[..at], when) is some(heading) { return heading }
  }

  none
}

fn without_closing_marks(when: Str) -> Text {
  without_edit_note(when).trim_suffix(":").trim_suffix(")")
}

fn without_edit_note(when: Str) -> Text {
  (time, some(rest)) = when.cut_text("(edited)") else return when
  if time.is_blank() { when } else { "{time.trim_end()}{rest}" }
}

fn read_bare(text: Str, line: Size) -> Heading? {
  if not text.has(':') { return none }
  words = unicode.words(text)

  // Three more words may come before the name, as in "#12 Posted by".
  for size in 1..=min(words.size - 1, NameRule.roomy.most_words + 3) {
    heading = heading_of(:bare, line, words[..size].join(" "), words[size..].join(" "))
    if heading is not none { return heading }
  }

  none
}

fn read_undated(text: Str, line: Size) -> Heading? {
  claim if result is some(heading) { heading.line == line and heading.layout is :undated }

  (author, some(rest)) = text.cut(':') else return none
  is_credit = author.ends_with(" wrote") or author.ends_with(" said")
  if is_credit
      or not could_be_name(author, :strict)
      or not (rest.is_empty() or rest.starts_with(" ")) {
    return none
  }

  stamp: Stamp = :written(none, none)
  Heading {
    layout: :undated,
    line,
    author,
    stamp_text: "undated",
    stamp,
    first_words: rest.trim_start(),
  }
}

fn read_chat(text: Str, line: Size) -> Heading? {
  (when, some(rest)) = text.trim_prefix("[").cut_text("] ") else return none
  (name, some(words)) = rest.cut(if rest.starts_with("<") { '>' } else { ':' }) else return none
  heading = try heading_of(:chat, line, name.trim_prefix("<"), when)
  Heading { ..heading, first_words: words.trim_start() }
}

fn heading_of(layout: Layout, line: Size, name: Str, when: Str) -> Heading? {
  claim if result is some(heading) { heading.line == line and heading.layout == layout }

  (author, number_before) = without_number(name)
  plain_author = author.trim_prefix("Posted by ").trim_prefix("Post by ").trim_prefix("by ")
  if not could_be_name(plain_author, :roomy) { return none }
  (stamp_text, number_after) = without_number(without_edit_note(when))
  stamp = try read_stamp(stamp_text)
  has_room = layout is not :stacked and stamp.has_day_and_clock()
  if not has_room and not could_be_name(plain_author, :strict) { return none }
  Heading {
    layout,
    line,
    number: if number_before is none { number_after } else { number_before },
    author: plain_author,
    stamp_text,
    stamp,
  }
}

// Takes out a post's number, such as "#12".
fn without_number(text: Str) -> (Text, Int?) {
  var number: Int? = none, others = List<Str>()
  for word in unicode.words(text) {
    if word.size <= 8 and word.strip_prefix("#")?.parse_digits(10) is some(found) {
      number = found
    } else {
      others.push(word)
    }
  }

  (others.join(" "), number)
}

fn could_be_name(text: Str, rule: NameRule) -> Bool {
  has_letters = text.char_list().any(c => unicode.is_word_char(c))
  has_sentence_marks = text.bytes.any(c => rule.barred_marks.bytes.has(c))
  has_letters
    and not has_sentence_marks
    and unicode.words(text).size <= rule.most_words
    and read_stamp(text) is none
}
