import json { Json }

// Where a post's number comes from. A post that has none, among the forum's numbers, gets a letter.
pub type Numbering = counted | forum | lettered
Numbering is Json

// How a post's time would be read, and the position that it would have, if no time in its thread
// had been corrected.
pub data Pasted { moment: Moment, first_read: Moment?, place: Size }
Pasted is Json

// `number` is what readers call the post, or for a letter, how many others come before it. `stamp`
// is its time as the forum wrote it. If `moment` was moved to fit a paste, `first_read` is where it
// began. `correction` is a time that the moderator typed, and then `moment` is that one. Every
// corrected post has `pasted`, and so do the others once a paste has followed a correction.
pub data Post {
  number: Int,
  numbering: Numbering = :counted,
  author: Text,
  stamp: Text,
  moment: Moment,
  first_read: Moment? = none,
  correction: Text? = none,
  pasted: Pasted? = none,
  body: Text,
}

Post is Json

pub fn Post.is_lettered(self) -> Bool { @numbering is :lettered }

// Such as "7" or "B". After "Z" comes "A2".
pub fn Post.mark(self) -> Text {
  if not @is_lettered() { return "{@number}" }
  (letter, round) = (Char('A' + @number.floor_mod(26)), @number.floor_div(26) + 1)
  if round == 1 { "{letter}" } else { "{letter}{round}" }
}

// Such as "#7 Marisol".
pub fn Post.label(self) -> Text { "#{@mark()} {@author}" }

// The time as readers see it.
pub fn Post.time_shown(self) -> Text {
  if @correction is some(typed) { "{typed} (corrected)" } else { @stamp }
}

pub fn Post.uncorrected(self) -> Post {
  post = Post { ..self, correction: none, pasted: none }
  if @pasted is some(it) {
    Post { ..post, moment: it.moment, first_read: it.first_read }
  } else {
    post
  }
}

pub fn Post.pasted_at(self, place: Size) -> Pasted {
  Pasted { moment: @moment, first_read: @first_read, place }
}

pub fn Post.moved_to(self, moment: Moment) -> Post {
  if moment == @moment { return self }
  Post { ..self, moment, first_read: @first_read else @moment }
}

// All that differs is how the time is read.
pub spec fn is_retimed(post: Post, was: Post) -> Bool {
  post == Post { ..was, moment: post.moment, first_read: post.first_read }
}

// All that differs is how the time is read, or how it would be with no corrections.
pub spec fn is_reread(post: Post, was: Post) -> Bool {
  is_retimed(post, Post { ..was, pasted: post.pasted })
}

pub spec fn are_reread(posts: [Post], were: [Post]) -> Bool {
  posts.size == were.size and every at in 0..were.size { is_reread(posts[at], were[at]) }
}

// All that differs is how they would be with no corrections.
pub spec fn are_noted(posts: [Post], were: [Post]) -> Bool {
  posts.size == were.size
    and every at in 0..were.size { posts[at] == Post { ..were[at], pasted: posts[at].pasted } }
}

// A corrected time is as the moderator set it, and no other time has become a corrected one.
pub spec fn keep_corrections(posts: [Post], were: [Post]) -> Bool {
  posts.size == were.size and every at in 0..were.size {
    posts[at].correction == were[at].correction
      and (were[at].correction is none or posts[at].moment == were[at].moment)
  }
}

pub const unknown_author = "Unknown"

// Words that were pasted without a heading.
pub fn unsigned_post(moment: Moment, body: Str) -> Post {
  Post { number: 0, author: unknown_author, stamp: "undated", moment, body }
}

pub fn Post.is_unsigned(self) -> Bool { @author == unknown_author and @stamp == "undated" }
