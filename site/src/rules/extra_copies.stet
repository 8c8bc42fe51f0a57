// Pages that overlap, or a paste that was left in the dialog, can bring one numbered post twice.
import ./clutter { are_between_pages }
import ./matching { entry_of }
import ./post { Post }
import ./section { Section, posts_of }
import ./timeline { Calendar }

// Of a post that the paste has more than once, the last copy is kept, since its time is the
// freshest. Pages that overlap may be in any order, so their posts are put in the order of their
// numbers.
pub fn without_copies(
  sections: [Section],
  title: Str,
  now: Moment,
  known: [Post],
) -> List<Section> {
  claim never panics
  claim terminates
  claim result.size <= sections.size and every it in result { sections.has(it) }

  // No post is lost, and those with no number all stay.
  claim every section in sections {
    any it in result {
      it == section
        or (have_one_label(section, it) and is_same_up_to_page_break(section.body, it.body, title))
    }
  }

  claim result.count(it => it.heading.number is none)
    == sections.count(it => it.heading.number is none)

  // No numbered post is left twice.
  claim every section in result {
    result.count(
      it => have_one_label(it, section)
        and it.heading.stamp_text == section.heading.stamp_text
        and it.body == section.body
    ) <= 1
  }

  var distinct = List<Section>()
  for section in reverse sections {
    is_extra = distinct.any(
      it => have_one_label(section, it)
        and is_same_up_to_page_break(section.body, it.body, title)
        and match_as_copies(section, it, now, known)
    )
    if not is_extra { distinct.push(section) }
  }

  distinct.reverse()
  if distinct.size < sections.size and distinct.all(it => it.heading.number is not none) {
    distinct.sort_by(it => it.heading.number else 0)
  }

  distinct
}

fn have_one_label(first: Section, second: Section) -> Bool {
  first.heading.number is not none
    and first.heading.number == second.heading.number
    and first.heading.author == second.heading.author
}

// The last post of a page has the top of the next one under its words.
fn is_same_up_to_page_break(body: Str, words: Str, title: Str) -> Bool {
  body == words
    or (body.strip_prefix("{words}\n") is some(rest) and are_between_pages(rest.lines(), title))
}

// It isn't known yet whether days come first, so both ways are tried.
fn match_as_copies(first: Section, later: Section, now: Moment, known: [Post]) -> Bool {
  proved require have_one_label(first, later)

  first.heading.stamp_text == later.heading.stamp_text or [false, true].any(is_day_first => {
    posts = posts_of([first, later], Calendar { now, is_day_first }, none)
    entries = posts.map(it => entry_of(it, first.heading.number, none))
    entries[0].matches_as_copy(entries[1], known)
  })
}
