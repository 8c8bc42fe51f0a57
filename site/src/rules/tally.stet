// Claims say that no post is lost or doubled by counting, for any sample, the posts that have its
// author, its time as written and its words.
import ./incoming { Incoming }
import ./overlap { Overlap }
import ./post { Post }
import ./section { Section }

spec fn is_copy(post: Post, author: Str, stamp: Str, body: Str) -> Bool {
  post.author == author and post.stamp == stamp and post.body == body
}

pub spec fn copies_in(posts: [Post], sample: Post) -> Int {
  posts.count(post => is_copy(sample, post.author, post.stamp, post.body))
}

pub spec fn copies_among(sections: [Section], sample: Post) -> Int {
  sections.count(it => is_copy(sample, it.heading.author, it.heading.stamp_text, it.body))
}

// How many of the first sections are copies of the sample, and aren't in the thread.
pub spec fn new_copies(sections: [Section], places: [Size?], count: Int, sample: Post) -> Int {
  require 0 <= count <= sections.size, places.size == sections.size

  range_list(0, count).count(
    at => places[at] is none
      and is_copy(
        sample,
        sections[at].heading.author,
        sections[at].heading.stamp_text,
        sections[at].body,
      )
  )
}

// The words before the first heading are one post, if there are any.
pub spec fn count_unsigned(unsigned: Str) -> Int {
  if unsigned.is_empty() { 0 } else { 1 }
}

pub spec fn unsigned_copies(unsigned: Str, sample: Post) -> Int {
  if not unsigned.is_empty() and is_copy(sample, "Unknown", "undated", unsigned) { 1 } else { 0 }
}

// Each section that the thread lacks is one of the posts, and so are any unsigned words that it
// lacks. There are no others.
pub spec fn are_the_new_posts(posts: [Post], incoming: Incoming, overlap: Overlap) -> Bool {
  Incoming { sections, unsigned, .. } = incoming
  overlap.places.size == sections.size
    and (if overlap.is_empty() { posts.size == sections.size + count_unsigned(unsigned) })
    and every sample: Post {
      copies_in(posts, sample)
        == new_copies(sections, overlap.places, sections.size, sample)
          + if overlap.unsigned_place is none { unsigned_copies(unsigned, sample) } else { 0 }
    }
}
