import ./helpers { Step, board_after, post_of }

fn example() -> Board {
  var board = Board("Pass")
  lines = [
    "Ann: Open?",
    "Big_Bob: > Open?\nYes. Try the [pie].",
    "Cy: > the pie\nWhich?",
    "Di: Hm.",
  ]
  for at, line in lines { board.add(post_of(line, at)) }
  _ = board.lift_out(2, "Pie")
  board
}

test "each topic is written in reading order, with its pointers and its doubts" {
  expect all_transcripts(example(), :plain) == """
    Pass
    ====

    --- #1 Ann · 0:00
    Open?

    --- #2 Big_Bob · 1:00 · replying to #1 Ann
    > Open?
    Yes. Try the [pie].
    [Answered by #3 Cy in “Pie”: Which?]


    Pie
    ===

    --- #3 Cy · 2:00 · replying to #2 Big_Bob
    [Answers #2 Big_Bob in “Pass”: Yes. Try the [pie].]
    > the pie
    Which?

    --- #4 Di · 3:00 · probably replying to #3 Cy
    Hm.

    """
}

test "markup is escaped in what the page adds" {
  expect transcript_of(example(), 1, :markdown).lines()[..7] == [
    "# Pie",
    "",
    `**#3 Cy · 2:00 · replying to #2 Big\_Bob**`,
    "",
    `*Answers #2 Big\_Bob in “Pass”: Yes. Try the \[pie\].*`,
    "",
    "> the pie",
  ]
  expect transcript_of(example(), 1, :bbcode).lines()[2..5] == [
    "[b]#3 Cy · 2:00 · replying to #2 Big_Bob[/b]",
    "[i]Answers #2 Big_Bob in “Pass”: Yes. Try the (pie).[/i]",
    "> the pie",
  ]
}

test "each post is written once, whatever has been done" (steps: List<Step>, format: Format) {
  board = board_after(steps)
  lines = all_transcripts(board, format).lines()
  for at in 0..board.size() { expect lines.count(line => line == "word{at}") == 1 }
}

// What a reader is told by a line that the page adds, or else the line itself.
fn meaning_of(line: Str) -> Text {
  (lead, some(rest)) = line.cut_last('#') else return line
  if lead.contains("Answers") { return "back to {rest.cut(' ').0}" }
  if lead.contains("Answered by") { return "on to {rest.cut(' ').0}" }
  author = line.cut('#').1?.cut(' ').0 else ""
  "post {author}{if lead.contains("replying to") { " under {rest.cut(' ').0}" } else { "" }}"
}

// In these boards, a post answers its parent and each post whose word it quotes.
fn needs_pointer(board: Board, reply: Size, source: Size) -> Bool {
  is_quoted = board.post(reply).body.lines().has("> word{source}")
  board.homes[reply] != board.homes[source] and (is_quoted or board.parent(reply) == source)
}

fn expected_beneath(board: Board, topic: Size, above: Size?) -> List<Text> {
  var lines = List<Text>()
  for at in board.positions().filter(at => board.homes[at] == topic and board.above(at) == above) {
    under = if board.parent(at) is some(parent) { " under {parent + 1}" } else { "" }
    lines.push("post {at + 1}{under}")
    for source in 0..at {
      if needs_pointer(board, at, source) { lines.push("back to {source + 1}") }
    }

    for line in board.post(at).body.lines() { lines.push(line) }
    for reply in at + 1..board.size() {
      if needs_pointer(board, reply, at) { lines.push("on to {reply + 1}") }
    }

    lines.append(expected_beneath(board, topic, at))
  }

  lines
}

test "an export reads back as its topic's posts, in order, each between its pointers" (
  steps: List<Step>,
) {
  board = board_after(steps)
  format = each(Format.all)
  for topic in board.topics() {
    (_, posts) = transcript_of(board, topic, format).cut_text("\n\n")
    lines = (posts else "").lines().filter(line => not line.is_empty())
    expect lines.map(meaning_of) == expected_beneath(board, topic, none)
  }
}
