// Finds the posts that a post's quotations came from.
import ./clue { Clue }
import ./reading { Quotation, Reading }
import ./words { keywords_of, phrase_of }

const fewest_loose_keywords = 3

// Whether this post, and no other of these, has the quotation word for word.
pub spec fn is_only_source(earlier: [Reading], quotation: Quotation, source: Int) -> Bool {
  0 <= source < earlier.size
    and every at in 0..earlier.size { earlier[at].is_source_of(quotation) == (at == source) }
}

pub fn trace_quotation(quotation: Quotation, earlier: [Reading]) -> Clue? {
  claim if result is some(clue) {
    clue.source < earlier.size
      and (if clue.basis is :exact { is_only_source(earlier, quotation, clue.source) })
  }

  claim every source in 0..earlier.size {
    if is_only_source(earlier, quotation, source) {
      result is some(clue)
        and clue.basis is :exact
        and clue.source == source
        and not clue.is_doubtful
    }
  }

  source = earlier.find_where(it => it.is_source_of(quotation))
    else return trace_loosely(quotation, earlier)
  last = earlier.find_last_where(it => it.is_source_of(quotation))
  if last != source { return choose_among_sources(quotation, earlier) }
  Clue { source, basis: :exact, words: quotation.text, is_doubtful: false }
}

// A credit such as "Hank wrote:" may leave just one of the posts. Otherwise the latest is taken.
fn choose_among_sources(quotation: Quotation, earlier: [Reading]) -> Clue? {
  credit = phrase_of(quotation.credit)
  is_credited = earlier.map(
    it => it.is_source_of(quotation)
      and not credit.is_blank()
      and credit.contains(phrase_of(it.post.author))
  )
  source =
    is_credited.find_last(true) else (try earlier.find_last_where(it => it.is_source_of(quotation)))
  Clue {
    source,
    basis: :shared,
    words: quotation.text,
    is_doubtful: is_credited.count(it => it) != 1,
  }
}

// A quotation that was retyped from memory still has most of its source's keywords.
fn trace_loosely(quotation: Quotation, earlier: [Reading]) -> Clue? {
  keywords = keywords_of(quotation.text)
  source = try earlier.find_max_by(it => it.count_shared(keywords))
  shared = earlier[source].count_shared(keywords)
  if shared < fewest_loose_keywords or shared * 2 < keywords.size { return none }
  Clue { source, basis: :loose, words: quotation.text, is_doubtful: true }
}
