// What a paste brings to be compared with the thread.
import ./extra_copies { without_copies }
import ./post { Post }
import ./section { Cut, Section, oldest_first }

// `unsigned` has any words before the first heading. `are_all_new` is the moderator's word that the
// thread has none of these posts, and that none is a copy of another.
pub data Incoming { sections: List<Section>, unsigned: Text, are_all_new: Bool }
  where sections.size > 0

pub fn incoming_of(cut: Cut, now: Moment, known: [Post], are_all_new: Bool) -> Incoming {
  proved require cut.sections.size > 0
  claim never panics
  claim terminates
  claim result.unsigned == cut.unsigned and result.are_all_new == are_all_new
  claim result.sections.size <= cut.sections.size
  claim if are_all_new {
    result.sections == cut.sections or result.sections == cut.sections.reversed()
  }

  claim if not are_all_new
      and without_copies(cut.sections, cut.title, now, known) returns distinct {
    result.sections == distinct or result.sections == distinct.reversed()
  }

  sections = if are_all_new {
    oldest_first(cut.sections, now)
  } else {
    oldest_first(without_copies(cut.sections, cut.title, now, known), now)
  }

  Incoming { sections, unsigned: cut.unsigned, are_all_new }
}
