// Writes out a topic as text to post back on the forum. A post's words are copied in as they are,
// and all that the page adds is on lines of its own.
import ./board { Board }
import ./outline { outline_of }
import ./pointer { Direction, Pointer, pointers_of }

pub table Format | label: Str   | extension: Str {
  plain          | "Plain text" | "txt"
  markdown       | "Markdown"   | "md"
  bbcode         | "BBCode"     | "txt"
}

pub fn transcript_of(board: Board, topic: Size, format: Format) -> Text {
  require topic < board.titles.size
  claim never panics

  // After the title come the outline's posts, in its order, and nothing else.
  claim result
    == "{title_line(board.titles[topic], format)}\n"
      + outline_of(board, topic).map(row => entry(board, row.at, format)).join("")

  // The words of each post in the topic are there, byte for byte.
  claim every at in 0..board.size() {
    if board.homes[at] == topic { result.contains(board.post(at).body) }
  }

  // So are its pointers.
  claim every at in 0..board.size() {
    every pointer in pointers_of(board, at) {
      if board.homes[at] == topic { result.contains(pointer_line(board, pointer, format)) }
    }
  }

  rows = outline_of(board, topic)
  entries = rows.map(row => entry(board, row.at, format))
  title = "{title_line(board.titles[topic], format)}\n"
  text = title + entries.join("")
  prove every at in 0..board.size() {
    if board.homes[at] == topic {
      any place in 0..rows.size { rows[place].at == at }
    }
  }

  text
}

pub fn all_transcripts(board: Board, format: Format) -> Text {
  claim never panics

  // It has each topic, and no room for anything but the gaps between them.
  claim every topic in board.homes { result.contains(transcript_of(board, topic, format)) }
  claim if board.size() > 0 {
    result.size + 2 == board.topics().sum(topic => transcript_of(board, topic, format).size + 2)
  }

  transcripts = board.topics().map(topic => transcript_of(board, topic, format))
  proof joined_keeps_all(transcripts, "\n\n")
  transcripts.join("\n\n")
}

fn entry(board: Board, at: Size, format: Format) -> Text {
  require at < board.size()

  claim never panics

  // It has the post's words once, and all the rest is its byline and its pointers.
  claim any gap in ["\n", "\n\n"] {
    result
      == "\n{heading_line(byline(board, at), format)}{notes(board, at, :back, format)}{gap}"
        + "{board.post(at).body}{notes(board, at, :onward, format)}\n"
  }

  claim result.contains(board.post(at).body)
  claim every pointer in pointers_of(board, at) {
    result.contains(pointer_line(board, pointer, format))
  }

  heading = heading_line(byline(board, at), format)
  gap = if format is :markdown { "\n\n" } else { "\n" }
  (before, after) = (notes(board, at, :back, format), notes(board, at, :onward, format))
  words = board.post(at).body
  proof is_inside("\n" + heading + before + gap, words, after + "\n")
  "\n{heading}{before}{gap}{words}{after}\n"
}

// Indenting would change the words, so each post says whom it answers instead.
fn byline(board: Board, at: Size) -> Text {
  require at < board.size()
  claim result.starts_with("#{board.post(at).mark()} {board.post(at).author} · ")
  claim if board.post(at).correction is some(typed) {
    result.starts_with("{board.post(at).label()} · {typed} (corrected)")
  }

  claim if board.parent(at) is some(parent) {
    result.ends_with("replying to #{board.post(parent).mark()} {board.post(parent).author}")
  }

  post = board.post(at)
  parent = board.parent(at) else return "{post.label()} · {post.time_shown()}"
  hedge = if board.is_doubtful(at) { "probably " } else { "" }
  "{post.label()} · {post.time_shown()} · {hedge}replying to {board.post(parent).label()}"
}

fn notes(board: Board, at: Size, direction: Direction, format: Format) -> Text {
  require at < board.size()
  claim every pointer in pointers_of(board, at) {
    if pointer.direction == direction { result.contains(pointer_line(board, pointer, format)) }
  }

  // There's no room for anything else.
  claim result.size == pointers_of(board, at)
    .filter(it => it.direction == direction)
    .sum(it => pointer_line(board, it, format).size)

  pointers = pointers_of(board, at).filter(pointer => pointer.direction == direction)
  lines = pointers.map(pointer => pointer_line(board, pointer, format))
  proof joined_keeps_all(lines, "")
  lines.join("")
}

fn pointer_line(board: Board, pointer: Pointer, format: Format) -> Text {
  require pointer.to < board.size()

  // It says which post to look for, and where.
  claim if format is :plain {
    spec post = board.post(pointer.to)
    result.starts_with(
      "\n[{pointer.direction.words} #{post.mark()} {post.author} in “{board.titles[board.homes[pointer.to]]}”"
    )
  }

  other = board.thread.readings[pointer.to]
  title = board.titles[board.homes[pointer.to]]
  note_line("{pointer.direction.words} {other.post.label()} in “{title}”: {other.gist()}", format)
}

fn title_line(title: Str, format: Format) -> Text {
  match format {
    :plain => "{title}\n{"=".repeat(title.char_count())}"
    :markdown => "# {escape(title, format)}"
    :bbcode => "[size=150][b]{escape(title, format)}[/b][/size]"
  }
}

fn heading_line(heading: Str, format: Format) -> Text {
  match format {
    :plain => "--- {heading}"
    :markdown => "**{escape(heading, format)}**"
    :bbcode => "[b]{escape(heading, format)}[/b]"
  }
}

fn note_line(note: Str, format: Format) -> Text {
  match format {
    :plain => "\n[{note}]"
    :markdown => "\n\n*{escape(note, format)}*"
    :bbcode => "\n[i]{escape(note, format)}[/i]"
  }
}

// A name or an extract mustn't be taken for markup. BBCode has no escapes, so it loses its
// brackets.
fn escape(text: Str, format: Format) -> Text {
  if format is :bbcode { return text.replace("[", "(").replace("]", ")") }
  var escaped = ""
  for c in text.chars {
    if c is '\\' | '*' | '_' | '[' | ']' | '`' | '<' { escaped.push('\\') }
    escaped.push_char(c)
  }

  escaped
}

proof fn is_inside(before: [u8], middle: [u8], after: [u8]) {
  claim (before + middle + after).contains(middle)
  claim every part: Text {
    if middle.contains(part) { (before + middle + after).contains(part) }
  }
}

// Joining texts keeps whatever is in each, and adds only the gaps.
proof fn joined_keeps_all(texts: [Text], gap: Str) {
  claim every text in texts { texts.join(gap).contains(text) }
  claim every text in texts {
    every part: Text {
      if text.contains(part) { texts.join(gap).contains(part) }
    }
  }

  claim if texts.size > 0 {
    texts.join(gap).size + gap.size == texts.sum(text => text.size + gap.size)
  }

  if texts.size > 1 {
    joined_keeps_all(texts[..texts.size - 1], gap)
    is_inside(texts[..texts.size - 1].join(gap) + gap, texts[texts.size - 1], "")
  }
}
