// Picks out the words in an earlier post that tie a reply to it.
import ./passage { Passage }
import ./reading { Quotation, Reading }
import ./subject { all_keywords, written_passages }
import ./words { Word, keyword_of, words_of }

pub data Span { text: Text, is_marked: Bool }

const words_before = 12
const words_shown = 40

// An extract of the source. What the reply quotes is marked, or else the keywords that they share.
pub fn highlight(source: Reading, reply: Reading) -> List<Span> {
  text = running_text(written_passages(source))
  quotations = reply.quotations.filter(quotation => source.has(quotation))
  words = words_of(text, ignores_apostrophes: not quotations.is_empty())
  if words.is_empty() { return [Span { text, is_marked: false }] }

  keywords = all_keywords(reply)
  marks = if quotations.is_empty() {
    words.map(word => keyword_of(word.key) is some(keyword) and keywords.has(keyword))
  } else {
    mark_quotations(words, quotations)
  }

  spans_of(text, words, marks)
}

// The post without its markup, and with its quotations in quotation marks.
fn running_text(passages: [Passage]) -> Text {
  texts = passages.map(passage => match passage {
    :own(text) => text
    :quoted(_, text) => "“{text}”"
  })

  texts.join(" ")
}

fn mark_quotations(words: [Word], quotations: [Quotation]) -> List<Bool> {
  keys = words.map(word => word.key)
  var marks = List.filled(words.size, false)
  for piece in quotations.flat_map(quotation => quotation.pieces) {
    wanted = words_of(piece).map(word => word.key)
    for start in 0..keys.size {
      if keys[start..].starts_with(wanted) { marks[start..start + wanted.size].fill(true) }
    }
  }

  marks
}

fn spans_of(text: Str, words: [Word], marks: [Bool]) -> List<Span> {
  first_mark = marks.find(true) else 0
  first = max(min(first_mark - words_before, words.size - words_shown), 0)
  end = min(first + words_shown, words.size)

  var spans = List<Span>()
  add(edit spans, if first > 0 { "…" } else { text[..words[0].start] }, false)
  for at in first..end {
    if at > first {
      add(edit spans, text[words[at - 1].end..words[at].start], marks[at - 1] and marks[at])
    }

    add(edit spans, text[words[at].start..words[at].end], marks[at])
  }

  add(edit spans, if end < words.size { "…" } else { text[words[end - 1].end..] }, false)
  spans
}

fn add(edit spans: List<Span>, text: Str, is_marked: Bool) {
  if edit spans.last() is some(last) and last.is_marked == is_marked {
    last.text.add(text)
  } else if not text.is_empty() {
    spans.push(Span { text, is_marked })
  }
}
