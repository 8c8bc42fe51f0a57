import ./helpers { next_friday, summary }
import ./paste { read_paste }
import ./words { words_of }

test "the first line is the title, and other words before the first heading are a post" {
  text = "\nKettle Pass\nIs it open?\n\nHank - 6:20\nYes."
  expect read_paste(text, next_friday()).title == "Kettle Pass"
  expect summary(text) == ["#1 Unknown: Is it open?", "#2 Hank: Yes."]
}

test "text with no headings has no posts" {
  expect read_paste(each("", "Just a sentence.\nAnd another."), next_friday()).posts.is_empty()
}

test "whatever a post says comes through unchanged" (middles: List<Text>) {
  // The ">" keeps a generated line from being a heading, which would rightly start a new post.
  bodies = middles.map(text => "  >{text.replace("\r", "").replace("\n", "\n\n> ")}| ")
  text = bodies.map(body => "Rita — Jan 8, 2027 6:12\n{body}\n").join("\n")
  expect read_paste(text, next_friday()).posts.map(post => post.body) == bodies
}

// Each layout of heading may turn up in any paste, so many of these lines only look like headings.
type Drawn = ruled | stacked | chat | loose | bare | undated | words | quoted | blank | spaces

// Every word that ends in "x" is used just once.
fn Drawn.written(self, at: Int) -> Text {
  match self {
    :ruled => "Al{at}x — Jan 8, 2027 6:12"
    :stacked => "Al{at}x\n6:12"
    :chat => "[6:12] Al{at}x: one{at}x: > two{at}x"
    :loose => "Al{at}x (6:12):"
    :bare => "Al{at}x 6:12"
    :undated => "Al{at}x: one{at}x: two{at}x"
    :words => "  one{at}x, two{at}x."
    :quoted => "> one{at}x"
    :blank => ""
    :spaces => " \u{a0}\t"
  }
}

fn marked_words(text: Str) -> List<Text> {
  words_of(text).map(word => word.key).filter(word => word.ends_with("x"))
}

test "wherever a paste is cut, each of its words is in the title, a name or a post, once" (
  lines: List<Drawn>,
  is_from_windows: Bool,
) {
  text = List.filled_by(lines.size, at => lines[at].written(at)).join("\n")
  paste = read_paste(if is_from_windows { text.replace("\n", "\r\n") } else { text }, next_friday())
  if paste.posts.is_empty() {
    expect not lines.any(line => line is :ruled | :chat) and paste.problem() == :no_posts
    return
  }

  // The times are all the same, so the order is too.
  kept = [paste.title] + paste.posts.map(post => "{post.author} {post.body}")
  expect marked_words(kept.join(" ")) == marked_words(text)
  expect paste.posts.all(post => text.contains(post.body))
}
