import json { Json }

// `number` is what readers call the post, and `stamp` is its time as the forum wrote it.
pub data Post { number: Int, author: Text, stamp: Text, moment: Moment, body: Text }
Post is Json

// Such as "#7 Marisol".
pub fn Post.label(self) -> Text { "#{@number} {@author}" }

// Words that were pasted without a heading.
pub fn unsigned_post(moment: Moment, body: Str) -> Post {
  Post { number: 0, author: "Unknown", stamp: "undated", moment, body }
}

pub fn Post.is_unsigned(self) -> Bool { @author == "Unknown" and @stamp == "undated" }
