import ./post { Post }
import ./thread { Thread }

// Each line is "Author: words". The posts are ten minutes apart.
pub fn thread_of(lines: [Str]) -> Thread {
  var thread = Thread()
  for at, line in lines { thread.add(post_of(line, at)) }
  thread
}

pub fn post_of(line: Str, at: Int) -> Post {
  (author, body) = line.cut_text(": ")
  moment = Moment.from_ms(0) + 10m * at
  Post { number: at + 1, author, stamp: "{at}:00", moment, body: body else "" }
}
