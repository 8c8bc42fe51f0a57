// Splits text into words, so that posts can be compared whatever their capitals and punctuation.
import unicode

// `key` is the word in lower case. `start` and `end` are its place in the text, in bytes.
pub data Word { key: Text, start: Size, end: Size }

const common_word_list: Str = embed "common_words.txt"
const common_words: List<Text> = common_word_list.words().list().map(word => Text(word)).sorted()

const formatting_tags = ["b", "i", "u", "s", "color", "size", "font", "url"]

// Takes out tags such as "[b]", "[/b]" and "[color=red]". One may be in the middle of a word.
pub fn without_formatting(text: Str) -> Text {
  claim never panics
  claim terminates
  claim if not text.has('[') { result == text }

  (start, some(rest)) = text.cut('[') else return text
  var plain = Text(start)
  for part in rest.split('[') {
    if part.cut(']') is (tag, some(after)) and is_formatting(tag) {
      plain.add(after)
    } else {
      plain.add("[{part}")
    }
  }

  plain
}

fn is_formatting(tag: Str) -> Bool {
  name = tag.trim_prefix("/").cut('=').0
  not tag.has('\n') and formatting_tags.any(it => name.equals_no_case_ascii(it))
}

// "Rita's" is "rita" and "s", so that it has a name, or else it's "ritas".
pub fn words_of(text: Str, ignores_apostrophes: Bool = false) -> List<Word> {
  claim every word in result {
    word.start < word.end <= text.size and word.is_whole_in(text)
  }

  claim every later in 0..result.size {
    every earlier in 0..later { result[earlier].end <= result[later].start }
  }

  claim result.is_empty() == not has_word(text)

  var words = List<Word>(), rest = text, can_grow = false, was_in_word = false
  while rest.next_char() is some(c) {
    invariant has_word(text) == (not words.is_empty() or has_word(rest))
    invariant if can_grow { not words.is_empty() }

    end = text.size - rest.size
    is_in_word = unicode.is_word_char(c)
    if is_in_word and (not can_grow or stands_alone(c)) {
      words.push(Word { key: "", start: end - "{c}".size, end })
    }

    if is_in_word and edit words.last() is some(word) {
      word.key.push_char(unicode.lower_char(c))
      word.end = end
    }

    is_ignored = ignores_apostrophes and was_in_word and c is '\'' | '’' | '‘'
    if not is_ignored { can_grow = is_in_word and not stands_alone(c) }
    was_in_word = is_in_word
  }

  words
}

pub spec fn has_word(text: Str) -> Bool {
  any c in text.chars { unicode.is_word_char(c) }
}

// Whether cutting the word out splits no character.
pub spec fn Word.is_whole_in(self, text: Str) -> Bool {
  text.is_boundary(@start) and text.is_boundary(@end)
}

// Chinese and Japanese have no spaces, so a quotation may begin at any character.
fn stands_alone(c: Char) -> Bool { c is '\u{3040}'..='\u{9fff}' }

// The words with one space on each side of each, as in " is it open ". So one phrase contains
// another only where whole words match.
pub fn phrase_of(text: Str, ignores_apostrophes: Bool = true) -> Text {
  claim result
    == " " + words_of(text, ignores_apostrophes: ignores_apostrophes)
      .flat_map(word => word.key.bytes + " ")
  claim result.starts_with(" ") and result.ends_with(" ")
  claim (result == " ") == not has_word(text)

  var phrase = " "
  for word in words_of(text, ignores_apostrophes: ignores_apostrophes) { phrase.add("{word.key} ") }
  phrase
}

pub fn is_common(key: Str) -> Bool {
  common_words.get(common_words.partition_point(word => word < key)) == key
}

// The form in which a word that says something about the subject is counted, so that "chain" and
// "chains" count as one. It's none for a word such as "the".
pub fn keyword_of(key: Str) -> Text? {
  if key.size < 3 or is_common(key) or key[0].is_digit() { return none }
  for ending in ["ing", "ed", "s"] {
    stem = key.strip_suffix(ending) else continue
    if stem.size >= 3 and not key.ends_with("ss") { return stem }
  }

  key
}

pub fn keywords_of(text: Str) -> Set<Text> {
  Set.of(words_of(text).filter_map(word => keyword_of(word.key)))
}

// The start of a text, on one line, cut between words.
pub fn excerpt(text: Str, most_characters: Int) -> Text {
  line = unicode.words(text).join(" ")
  if line.char_count() <= most_characters { return line }
  "{line.first_chars(most_characters).cut_last(' ').0.trim_end_chars(ascii_set(",.;:"))}…"
}
