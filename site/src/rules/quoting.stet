// Finds the posts that a post's quotations came from.
import ./clue { Clue }
import ./reading { Quotation, Reading, is_source, sources_of }
import ./subject { quoted_keywords }

const fewest_loose_keywords = 3

// Whether this post, and no other of these, is a source of the quotation.
pub spec fn is_only_source(earlier: [Reading], quotation: Quotation, source: Int) -> Bool {
  0 <= source < earlier.size
    and every at in 0..earlier.size { is_source(earlier, at, quotation) == (at == source) }
}

pub fn trace_quotation(quotation: Quotation, earlier: [Reading]) -> Clue? {
  claim if result is some(clue) {
    clue.source < earlier.size
      and (if clue.basis is :exact { is_only_source(earlier, quotation, clue.source) })
      and clue.basis is not :timing
      and (if clue.basis is :loose { clue.is_doubtful })
  }

  claim every source in 0..earlier.size {
    if is_only_source(earlier, quotation, source) {
      result is some(clue)
        and clue.basis is :exact
        and clue.source == source
        and not clue.is_doubtful
    }
  }

  sources = sources_of(quotation, earlier)
  source = sources.find(true) else return trace_loosely(quotation, earlier)
  if sources.find_last(true) != source { return choose_among_sources(quotation, earlier, sources) }
  Clue { source, basis: :exact, words: quotation.text, is_doubtful: false }
}

// If one post wrote the words, and no post before it had them, they lead to that post. It doesn't
// matter what the later posts quote.
pub proof fn words_lead_to_their_writer(quotation: Quotation, earlier: [Reading], writer: Size) {
  require writer < earlier.size
  require every at in 0..earlier.size { earlier[at].wrote(quotation) == (at == writer) }
  require every at in 0..writer { not earlier[at].has(quotation) }

  claim trace_quotation(quotation, earlier) is some(clue)
    and clue.source == writer
    and clue.basis is :exact
}

// A credit such as "Hank wrote:" may leave just one of the posts. Otherwise the latest is taken.
fn choose_among_sources(quotation: Quotation, earlier: [Reading], sources: [Bool]) -> Clue? {
  is_credited =
    List.filled_by(earlier.size, at => sources[at] and earlier[at].is_credited_by(quotation.credit))
  source = is_credited.find_last(true) else (try sources.find_last(true))
  Clue {
    source,
    basis: :shared,
    words: quotation.text,
    is_doubtful: is_credited.count(it => it) != 1,
  }
}

// A quotation that was retyped from memory still has most of its source's keywords.
fn trace_loosely(quotation: Quotation, earlier: [Reading]) -> Clue? {
  keywords = quoted_keywords(quotation)
  source = try earlier.find_max_by(it => it.count_shared(keywords))
  shared = earlier[source].count_shared(keywords)
  if shared < fewest_loose_keywords or shared * 2 < keywords.size { return none }
  Clue { source, basis: :loose, words: quotation.text, is_doubtful: true }
}
