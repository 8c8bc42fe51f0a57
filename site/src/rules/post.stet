import json { Json }

// `number` is what readers call the post, and `stamp` is its time as the forum wrote it.
pub data Post { number: Int, author: Text, stamp: Text, moment: Moment, body: Text }
Post is Json

// Such as "#7 Marisol".
pub fn Post.label(self) -> Text { "#{@number} {@author}" }
