// What a post says and what it quotes, in the form in which posts are compared.
import ./heading { cut_heading }
import ./name { Name, name_of }
import ./passage {
  Passage, credit_arrow, cut_at_quotation_marks, own_words, passages_inside, passages_of,
}
import ./post { Post }
import ./subject { gist_of, own_keywords }
import ./words { has_word, phrase_of, without_formatting, words_of }

// `pieces` has a phrase for each stretch between the quotation's ellipses and blank lines.
pub data Quotation { text: Text, credit: Text, pieces: List<Text>, is_inline: Bool }

// Apart from `keywords`, the texts here and in a Quotation still have any "Click to expand...",
// since they're for drawing the post and finding its exact words. subject.stet gives them without
// it.
pub data Reading {
  post: Post,
  name: Name,
  // The post as it's drawn. All that follows is without its formatting tags.
  as_written: List<Passage>,
  passages: List<Passage>,
  own_text: Text,
  // The post's own text, and any block that it quotes with words new to the thread, as in a
  // bulletin.
  phrase: Text,
  // Just the words that are outside every quotation.
  unquoted: Text,
  // Every word, as a copy from the screen would have them.
  all_words: Text,
  keywords: Set<Text>,
  quotations: List<Quotation>,
}

// A single word in quotation marks is more often irony than a quotation.
const fewest_inline_words = 2
const fewest_sentence_words = 3

// Any marks that are deeper than this are left in, and count as punctuation.
const deepest_wrapping = 8

const omissions = ["[snip]", "…", "...", "\n\n"]

pub fn read_post(post: Post, earlier: [Reading]) -> Reading {
  claim result.post == post
  claim never panics
  claim terminates
  claim result.as_written == passages_of(post.body, earlier)
  claim result.passages == passages_of(without_formatting(post.body), earlier)
  claim result.own_text == own_words(result.passages)

  // It has the words that are outside its blocks, and if it has no blocks, no others.
  claim result.phrase.starts_with(phrase_of(result.own_text))
  claim if result.passages.all(it => it is :own(_)) { result.phrase == phrase_of(result.own_text) }
  claim is_unquoted_part(result.unquoted, result.passages, earlier)

  // Each of its quotations is traced, and nothing else is.
  claim every quotation in quotations_in(result.passages, earlier) {
    is_traced(quotation, result.quotations, earlier)
  }

  claim every traced in result.quotations {
    any quotation in quotations_in(result.passages, earlier) {
      traced == quotation or quotation.sentences().has(traced)
    }
  }

  body = without_formatting(post.body)
  passages = passages_of(body, earlier)
  own_text = own_words(passages)
  found = quotations_in(passages, earlier)
  quotations = found.flat_map(quotation => parts_to_trace(quotation, earlier))
  new_blocks =
    found.filter(it => not it.is_inline and not it.is_taken_from(earlier)).map(it => it.text)
  prove every it in found {
    every part in parts_to_trace(it, earlier) { quotations.has(part) }
  }

  Reading {
    post,
    name: name_of(post.author),
    as_written: if body == post.body { passages } else { passages_of(post.body, earlier) },
    own_text,
    phrase: phrase_with(own_text, new_blocks),
    unquoted: unquoted_phrase(passages, earlier),
    keywords: own_keywords(passages, new_blocks),
    all_words: phrase_of(body),
    passages,
    quotations,
  }
}

// Only a block that has no source may be traced by its sentences instead.
spec fn is_traced(quotation: Quotation, traced: [Quotation], earlier: [Reading]) -> Bool {
  traced.has(quotation)
    or (not quotation.is_inline
      and (every at in 0..earlier.size { not is_source(earlier, at, quotation) })
      and every sentence in quotation.sentences() {
        if sentence.can_stand_alone() { traced.has(sentence) }
      })
}

spec fn is_unquoted_part(unquoted: Str, passages: [Passage], earlier: [Reading]) -> Bool {
  (every passage in passages {
    if passage is :own(text) {
      every part in cut_at_quotation_marks(text, earlier) {
        if part is :own(words) { unquoted.contains(phrase_of(words)) }
      }
    }
  }) and if passages.all(it => it is :quoted(_, _)) { unquoted == " " }
}

// Whether a post has the words in its own text, outside any quotation marks.
pub spec fn says_outright(passages: [Passage], quotation: Quotation, earlier: [Reading]) -> Bool {
  quotation.is_in(phrase_of(own_words(passages))) and any passage in passages {
    passage is :own(text) and any part in cut_at_quotation_marks(text, earlier) {
      part is :own(words) and quotation.is_in(phrase_of(words))
    }
  }
}

pub proof fn wrote_what_it_says(post: Post, earlier: [Reading], quotation: Quotation) {
  claim if read_post(post, earlier) returns reading
      and says_outright(reading.passages, quotation, earlier) {
    reading.wrote(quotation)
  }

  if read_post(post, earlier) returns reading {
    order_is_kept(quotation.pieces, phrase_of(reading.own_text), 0, reading.phrase, 0)
    prove every words: Text {
      if reading.unquoted.contains(words) and quotation.is_in(words) {
        quotation.is_in(reading.unquoted)
      }
    } by {
      if reading.unquoted.find_bytes(words) is some(offset) {
        order_is_kept(quotation.pieces, words, 0, reading.unquoted, offset)
      }
    }
  }
}

pub proof fn traces_what_it_quotes(
  post: Post,
  earlier: [Reading],
  quotation: Quotation,
  source: Size,
) {
  require source < earlier.size,
    is_source(earlier, source, quotation),
    not quotation.pieces.is_empty()
  claim if read_post(post, earlier) returns reading
      and any passage in reading.passages { quotes(passage, quotation, earlier) } {
    reading.quotations.has(quotation)
  }
}

// A post is the source of words that it wrote. It's the source of words that it only quoted if it
// brought them into the thread.
pub spec fn is_source(readings: [Reading], at: Int, quotation: Quotation) -> Bool {
  readings[at].wrote(quotation)
    or (readings[at].has(quotation) and is_new_to(readings[..at], quotation))
}

// `is_taken_from` builds lists, so it could run out of memory. Thread's claim rests on this, and
// without `returns`, every claim about a thread or a board would have to assume that it doesn't.
spec fn is_new_to(earlier: [Reading], quotation: Quotation) -> Bool {
  quotation.is_taken_from(earlier) returns _ and not quotation.is_taken_from(earlier)
}

// For each post, whether it's a source of the quotation.
pub fn sources_of(quotation: Quotation, readings: [Reading]) -> List<Bool> {
  claim result.size == readings.size
  claim every at in 0..readings.size { result[at] == is_source(readings, at, quotation) }

  // Nobody is credited with words that they only quoted, and that an earlier post has.
  claim every at in 0..readings.size {
    if result[at] and not readings[at].wrote(quotation) {
      every before in 0..at { not readings[before].has(quotation) }
    }
  }

  first = readings.find_where(it => it.has(quotation)) else return List.filled(readings.size, false)
  List.filled_by(readings.size, at => {
    at >= first
      and (readings[at].wrote(quotation)
        or (at == first and not quotation.is_taken_from(readings[..at])))
  })
}

pub fn Reading.has(self, quotation: Quotation) -> Bool { quotation.is_in(@phrase) }

pub fn Reading.wrote(self, quotation: Quotation) -> Bool {
  @has(quotation) and quotation.is_in(@unquoted)
}

// Whether a credit such as "Hank wrote:" has the author's whole name. The "Jan" of a time after its
// arrow is nobody's name.
pub fn Reading.is_credited_by(self, credit: Str) -> Bool {
  not credit.is_blank()
    and phrase_of(credit.cut_text(credit_arrow).0, ignores_apostrophes: false)
      .contains(phrase_of(@post.author, ignores_apostrophes: false))
}

// Whether one of the posts has the words exactly.
pub fn is_in_any(words: Str, posts: [Reading]) -> Bool {
  quotation = quotation_of(words, "", true)
  posts.any(post => post.has(quotation))
}

// How many of the lines, from the first on, are word for word in one earlier post. It's none if the
// first isn't in any. Of several posts, those that the credit names come first, and then the one
// that has the most lines.
pub fn count_copied_lines(credit: Str, lines: [Str], earlier: [Reading]) -> Size? {
  claim if result is some(count) { count <= lines.size }

  first = quotation_of(without_formatting(try lines.first()), credit, false)
  if first.pieces.is_empty() { return none }
  var posts = List<Size>()
  for at, post in earlier {
    if post.has_line(first) { posts.push(at) }
  }

  if posts.is_empty() { return none }
  credited = posts.filter(at => earlier[at].is_credited_by(credit))
  if not credited.is_empty() { posts = credited }
  for count in 1..lines.size {
    line = quotation_of(without_formatting(lines[count]).trim(), credit, false)
    posts.retain(at => earlier[at].has_line(line))
    if posts.is_empty() { return count }
  }

  lines.size
}

// A line with no words, such as ":)", has to be there as it is, unless it's an ellipsis.
fn Reading.has_line(self, line: Quotation) -> Bool {
  if not line.pieces.is_empty() { return line.is_in(@all_words) }
  omissions.has(line.text) or @post.body.contains(line.text)
}

// Enough of the post to know it by.
pub fn Reading.gist(self) -> Text { gist_of(@as_written, @post.body) }

pub fn Reading.count_shared(self, keywords: Set<Text>) -> Int {
  claim result >= 0

  var count = 0
  for keyword in keywords {
    if @keywords.has(keyword) { count += 1 }
  }

  count
}

fn Quotation.is_in(self, phrase: Str) -> Bool {
  claim result == come_in_order(@pieces, phrase, 0)
  claim never panics
  claim terminates

  var from = 0
  for done, piece in @pieces {
    invariant come_in_order(@pieces, phrase, 0) == come_in_order(@pieces[done..], phrase, from)

    from += (phrase.bytes[from..].find_bytes(piece) else return false) + max(piece.size - 1, 0)
  }

  true
}

// Each piece comes after the one before it, though the two may share the space between them.
spec fn come_in_order(pieces: [Text], phrase: [u8], from: Int) -> Bool {
  pieces.is_empty() or any at in from..=phrase.size {
    appears_at(phrase, pieces[0], at)
      and come_in_order(pieces[1..], phrase, at + max(pieces[0].size - 1, 0))
  }
}

proof fn order_is_kept(pieces: [Text], part: [u8], from: Int, whole: [u8], offset: Int) {
  require appears_at(whole, part, offset), 0 <= from
  claim if come_in_order(pieces, part, from) { come_in_order(pieces, whole, offset + from) }

  if not pieces.is_empty() {
    prove every at in from..=part.size {
      if come_in_order(pieces[1..], part, at + max(pieces[0].size - 1, 0)) {
        come_in_order(pieces[1..], whole, offset + at + max(pieces[0].size - 1, 0))
      }
    } by {
      order_is_kept(pieces[1..], part, at + max(pieces[0].size - 1, 0), whole, offset)
    }
  }
}

// Whether these posts have all of its words, though it may have been trimmed or put together from
// several. Short sentences in different posts are more likely to be there by chance.
fn Quotation.is_taken_from(self, earlier: [Reading]) -> Bool {
  claim never panics
  claim terminates

  if earlier.any(post => post.has(self)) { return true }
  sentences = @sentences()
  if sentences.any(sentence => sentence.can_stand_alone()) {
    sentences.all(sentence => earlier.any(post => post.has(sentence)))
  } else {
    earlier.any(post => sentences.all(sentence => post.has(sentence)))
  }
}

// A block that no one post is the source of may be trimmed, or quote several people.
fn parts_to_trace(quotation: Quotation, earlier: [Reading]) -> List<Quotation> {
  claim is_traced(quotation, result, earlier)
  claim every part in result { part == quotation or quotation.sentences().has(part) }

  if quotation.is_inline or sources_of(quotation, earlier).has(true) { return [quotation] }
  sentences = quotation.sentences().filter(sentence => sentence.can_stand_alone())
  if sentences.any(sentence => earlier.any(post => post.has(sentence))) {
    sentences
  } else {
    [quotation]
  }
}

fn Quotation.sentences(self) -> List<Quotation> {
  @text.split_in(ascii_set(".?!\n"))
    .map(sentence => quotation_of(sentence.trim(), @credit, @is_inline))
    .filter(sentence => not sentence.pieces.is_empty())
}

fn Quotation.can_stand_alone(self) -> Bool { count_words(@text) >= fewest_sentence_words }

// "It's" and "two-hour" are one word each here.
fn count_words(text: Str) -> Size {
  words_of(text.replace("-", ""), ignores_apostrophes: true).size
}

fn quotations_in(passages: [Passage], earlier: [Reading]) -> List<Quotation> {
  claim every quotation: Quotation {
    result.has(quotation)
      == (not quotation.pieces.is_empty()
        and any passage in passages { quotes(passage, quotation, earlier) })
  }

  claim every quotation in result {
    quotation.is_inline or any passage in passages { passage is :quoted(_, _) }
  }

  passages.flat_map(passage => quoted_by(passage, earlier)).filter(it => not it.pieces.is_empty())
}

fn quoted_by(passage: Passage, earlier: [Reading]) -> List<Quotation> {
  claim every quotation: Quotation { result.has(quotation) == quotes(passage, quotation, earlier) }
  claim every quotation in result { quotation.is_inline == (passage is :own(_)) }

  match passage {
    :quoted(credit, text) => [quotation_in_block(text, credit, earlier)]
    :own(text) => cut_at_quotation_marks(text, earlier)
      .filter_map(part => if part is :quoted(_, inline) and is_more_than_irony(inline) {
        quotation_of(inline, "", true)
      } else {
        none
      })
  }
}

// A heading that was copied with the words only says whose they are, unless a post has it too.
fn quotation_in_block(block: Str, credit: Str, earlier: [Reading]) -> Quotation {
  claim never panics
  claim terminates
  claim not result.is_inline
  claim if quotation_of(outermost_words(block, earlier), credit, false) returns whole {
    result == whole or (cut_heading(block) is not none and not earlier.any(it => it.has(whole)))
  }

  whole = quotation_of(outermost_words(block, earlier), credit, false)
  (author, words) = cut_heading(block) else return whole
  if not earlier.any(it => it.post.author == author) or earlier.any(it => it.has(whole)) {
    return whole
  }

  quotation_of(outermost_words(words, earlier), author, false)
}

// What the quoted post was itself quoting says nothing about whom this one answers, unless the
// block has nothing else.
fn outermost_words(block: Str, earlier: [Reading]) -> Text {
  claim never panics
  claim terminates
  claim if own_words(passages_inside(block, earlier)) returns own and has_word(own) {
    result == own
  }

  var text = Text(block)
  for depth in 0..deepest_wrapping {
    invariant if own_words(passages_inside(block, earlier)) returns own and has_word(own) {
      depth == 0 and text == block
    }

    passages = passages_inside(text, earlier)
    words = own_words(passages)
    if not words_of(words).is_empty() { return words }
    inner = passages.filter_map(it => if it is :quoted(_, quoted) { quoted } else { none })
    text = inner.join("\n\n")
  }

  text
}

// A block quotes its outermost words. The rest of a post quotes two words or more in quotation
// marks.
pub spec fn quotes(passage: Passage, quotation: Quotation, earlier: [Reading]) -> Bool {
  match passage {
    :quoted(credit, text) => quotation == quotation_in_block(text, credit, earlier)
    :own(text) => any part in cut_at_quotation_marks(text, earlier) {
      part is :quoted(_, words)
        and count_words(words) >= 2
        and quotation == quotation_of(words, "", true)
    }
  }
}

// A "|" keeps the blocks apart, since no phrase is found across one.
fn phrase_with(own_text: Str, blocks: [Text]) -> Text {
  claim result.starts_with(phrase_of(own_text))
  claim if blocks.is_empty() { result == phrase_of(own_text) }

  "{phrase_of(own_text)}{blocks.map(block => Text(phrase_of(block).trim_start())).join("| ")}"
}

// A "|" stands for each quotation that's inside a sentence.
fn unquoted_phrase(passages: [Passage], earlier: [Reading]) -> Text {
  claim is_unquoted_part(result, passages, earlier)

  var phrase = " "
  for passage in passages {
    :own(text) = passage else continue
    parts = cut_at_quotation_marks(text, earlier)
    for at, part in parts {
      invariant every it in parts[..at] {
        if it is :own(words) { phrase.contains(phrase_of(words)) }
      }

      match part {
        :quoted(_, inline) if is_more_than_irony(inline) => continue_with(edit phrase, " | ")
        :own(words) | :quoted(_, words) => continue_with(edit phrase, phrase_of(words))
      }
    }
  }

  phrase
}

// The two phrases share the space between them.
fn continue_with(edit phrase: Text, more: Str) {
  proved require phrase.ends_with(" "), more.starts_with(" "), more.ends_with(" ")
  claim phrase.ends_with(" ") and phrase.contains(more)
  claim every words: Text {
    if (old phrase).contains(words) { phrase.contains(words) }
  }

  phrase.add(more[1..])
  prove appears_at(phrase, more, old phrase.size - 1)
}

fn is_more_than_irony(inline: Str) -> Bool { count_words(inline) >= fewest_inline_words }

fn quotation_of(text: Str, credit: Str, is_inline: Bool) -> Quotation {
  claim result.text == text and result.credit == credit and result.is_inline == is_inline

  // Without an ellipsis or a blank line, its words are looked for all together.
  claim if not omissions.any(omission => text.contains(omission)) and has_word(text) {
    result.pieces == [phrase_of(text)]
  }

  var stretches: List<Str> = [text]
  for omission in omissions {
    invariant if not omissions.any(it => text.contains(it)) { stretches == [text] }

    stretches = stretches.flat_map(it => it.split_text(omission))
  }

  pieces = stretches.map(it => phrase_of(it)).filter(phrase => phrase != " ")
  Quotation { text, credit, pieces, is_inline }
}
