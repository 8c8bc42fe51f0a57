// Writes out a topic as text to post back on the forum. A post's words are copied in as they are,
// and all that the page adds is on lines of its own.
import ./board { Board }
import ./outline { outline_of }
import ./pointer { Direction, pointers_of }

pub table Format | label: Str   | extension: Str {
  plain          | "Plain text" | "txt"
  markdown       | "Markdown"   | "md"
  bbcode         | "BBCode"     | "txt"
}

pub fn transcript_of(board: Board, topic: Size, format: Format) -> Text {
  // The words of each post in the topic are there, byte for byte.
  claim every at in 0..board.size() {
    if board.homes[at] == topic { result.contains(board.post(at).body) }
  }

  var text = "{title_line(board.titles[topic], format)}\n"
  rows = outline_of(board, topic)
  for place, row in rows {
    invariant every done in 0..place { text.contains(board.post(rows[done].at).body) }

    before = preface(board, row.at, format)
    after = notes(board, row.at, :onward, format)
    write(edit text, before, board.post(row.at).body, "{after}\n")
  }

  text
}

fn write(edit text: Text, before: Str, words: Str, after: Str) {
  claim text.contains(words)
  claim every part: Text {
    if (old text).contains(part) { text.contains(part) }
  }

  text.add(before)
  text.add(words)
  text.add(after)
}

pub fn all_transcripts(board: Board, format: Format) -> Text {
  board.topics().map(topic => transcript_of(board, topic, format)).join("\n\n")
}

fn preface(board: Board, at: Size, format: Format) -> Text {
  heading = heading_line(byline(board, at), format)
  gap = if format is :markdown { "\n\n" } else { "\n" }
  "\n{heading}{notes(board, at, :back, format)}{gap}"
}

// Indenting would change the words, so each post says whom it answers instead.
fn byline(board: Board, at: Size) -> Text {
  post = board.post(at)
  parent = board.parent(at) else return "{post.label()} · {post.stamp}"
  hedge = if board.is_doubtful(at) { "probably " } else { "" }
  "{post.label()} · {post.stamp} · {hedge}replying to {board.post(parent).label()}"
}

fn notes(board: Board, at: Size, direction: Direction, format: Format) -> Text {
  pointers = pointers_of(board, at).filter(pointer => pointer.direction == direction)
  pointers
    .map(pointer => {
      other = board.thread.readings[pointer.to]
      title = board.titles[board.homes[pointer.to]]
      note_line("{direction.words} {other.post.label()} in “{title}”: {other.gist()}", format)
    })
    .join("")
}

fn title_line(title: Str, format: Format) -> Text {
  match format {
    :plain => "{title}\n{"=".repeat(title.char_count())}"
    :markdown => "# {escape(title, format)}"
    :bbcode => "[size=150][b]{escape(title, format)}[/b][/size]"
  }
}

fn heading_line(heading: Str, format: Format) -> Text {
  match format {
    :plain => "--- {heading}"
    :markdown => "**{escape(heading, format)}**"
    :bbcode => "[b]{escape(heading, format)}[/b]"
  }
}

fn note_line(note: Str, format: Format) -> Text {
  match format {
    :plain => "\n[{note}]"
    :markdown => "\n\n*{escape(note, format)}*"
    :bbcode => "\n[i]{escape(note, format)}[/i]"
  }
}

// A name or an extract mustn't be taken for markup. BBCode has no escapes, so it loses its
// brackets.
fn escape(text: Str, format: Format) -> Text {
  if format is :bbcode { return text.replace("[", "(").replace("]", ")") }
  var escaped = ""
  for c in text.chars {
    if c is '\\' | '*' | '_' | '[' | ']' | '`' | '<' { escaped.push('\\') }
    escaped.push_char(c)
  }

  escaped
}
