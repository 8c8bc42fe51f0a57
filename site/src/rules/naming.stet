// Finds the authors that a post names, and which of their posts it most likely answers.
import unicode
import ./clue { Clue }
import ./reading { Reading }
import ./words { Word, is_common, words_of }

// How many keywords single out one of an author's posts from the rest.
const convincing_keywords = 2

data Mention { author: Text, written: Text }

// There's one clue for each author who's named, in the order that they're named.
pub fn trace_names(reading: Reading, earlier: [Reading]) -> List<Clue> {
  claim every clue in result { clue.source < earlier.size and clue.basis is :named }
  claim if mentions_in(reading, earlier) returns mentions {
    every mention in mentions {
      if earlier.any(it => it.post.author == mention.author) {
        any clue in result { earlier[clue.source].post.author == mention.author }
      }
    }
  }

  mentions_in(reading, earlier).filter_map(mention => choose_post(mention, reading, earlier))
}

fn choose_post(mention: Mention, reading: Reading, earlier: [Reading]) -> Clue? {
  claim if result is some(clue) { clue.source < earlier.size and clue.basis is :named }
  claim if earlier.any(it => it.post.author == mention.author) {
    result is some(clue) and earlier[clue.source].post.author == mention.author
  }

  shared = earlier.map(it => if it.post.author == mention.author {
    it.count_shared(reading.keywords)
  } else {
    -1
  })

  most = try shared.max()
  source = try shared.find_last(most)
  is_only_post = shared.count(count => count >= 0) == 1
  stands_out = most >= convincing_keywords and shared.count(count => count == most) == 1
  Clue {
    source,
    basis: :named,
    words: mention.written,
    is_doubtful: not (is_only_post or stands_out),
  }
}

fn mentions_in(reading: Reading, earlier: [Reading]) -> List<Mention> {
  text = reading.own_text
  words = words_of(text)
  speakers = one_for_each_author(earlier)
  var mentions = List<Mention>(), at = 0
  while at < words.size {
    invariant 0 <= at
    decreases words.size - at

    (author, size) = whole_name_at(text, words[at..], speakers)
      else (short_name_at(text, words[at], speakers, earlier), 1)
    if author is some(named)
        and named != reading.post.author
        and not mentions.any(it => it.author == named) {
      mentions.push(Mention {
        author: named,
        written: text[words[at].start..words[at + size - 1].end],
      })
    }

    at += size
  }

  mentions
}

data Speaker { author: Str, whole: [Text], parts: [Text] }

// Longer names come first, so that "Dan Webb" isn't taken for "Dan".
fn one_for_each_author(earlier: [Reading]) -> List<Speaker> {
  claim every speaker in result { speaker.whole.size > 0 }

  var seen = Set<Text>(), speakers = List<Speaker>()
  for it in earlier {
    if seen.has(it.post.author) or it.name.whole.is_empty() { continue }
    seen.add(it.post.author)
    speakers.push(Speaker { author: it.post.author, whole: it.name.whole, parts: it.name.parts })
  }

  speakers.sort_by(speaker => -speaker.whole.size)
  speakers
}

// Gives the author whose whole name the words begin with, and how many words that takes.
fn whole_name_at(text: Str, words: [Word], speakers: [Speaker]) -> (Text?, Int)? {
  require words.size > 0
  proved require every speaker in speakers { speaker.whole.size > 0 }
  claim if result is some((_, size)) { 0 < size <= words.size }

  first = words[0]
  for speaker in speakers {
    size = speaker.whole.size
    if size > words.size or not (every at in 0..size { words[at].key == speaker.whole[at] }) {
      continue
    }

    is_name_like = is_capitalized(text, first) or text[first.start..first.end] == speaker.author
    if size > 1 or is_tagged(text, first) or (is_name_like and not is_common(first.key)) {
      return (speaker.author, size)
    }
  }

  none
}

// "Diesel, you're right" names DieselDan. "Diesel is cheap there" doesn't, if the thread has used
// "diesel" as an ordinary word.
fn short_name_at(text: Str, word: Word, speakers: [Speaker], earlier: [Reading]) -> Text? {
  if not is_tagged(text, word) and not is_capitalized(text, word) { return none }
  [speaker] = speakers.filter(it => it.parts.has(word.key)) else return none
  is_addressed = is_tagged(text, word) or text.get(word.end) is some(',' | ':')
  if not is_addressed and earlier.any(it => it.own_text.contains(" {word.key} ")) { return none }
  speaker.author
}

fn is_tagged(text: Str, word: Word) -> Bool { text.get(word.start - 1) == '@' }

fn is_capitalized(text: Str, word: Word) -> Bool {
  text[word.start..word.end].first_chars(1).char_list().any(c => unicode.is_upper(c))
}
