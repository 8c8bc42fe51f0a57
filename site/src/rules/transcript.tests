import ./helpers { Step, board_after, post_of }

fn example() -> Board {
  var board = Board("Pass")
  lines = [
    "Ann: Open?",
    "Big_Bob: > Open?\nYes. Try the [pie].",
    "Cy: > the pie\nWhich?",
    "Di: Hm.",
  ]
  for at, line in lines { board.add(post_of(line, at)) }
  _ = board.lift_out(2, "Pie")
  board
}

test "each topic is written in reading order, with its pointers and its doubts" {
  expect all_transcripts(example(), :plain) == """
    Pass
    ====

    --- #1 Ann · 0:00
    Open?

    --- #2 Big_Bob · 1:00 · replying to #1 Ann
    > Open?
    Yes. Try the [pie].
    [Answered by #3 Cy in “Pie”: Which?]


    Pie
    ===

    --- #3 Cy · 2:00 · replying to #2 Big_Bob
    [Answers #2 Big_Bob in “Pass”: Yes. Try the [pie].]
    > the pie
    Which?

    --- #4 Di · 3:00 · probably replying to #3 Cy
    Hm.

    """
}

test "markup is escaped in what the page adds" {
  expect transcript_of(example(), 1, :markdown).lines()[..7] == [
    "# Pie",
    "",
    `**#3 Cy · 2:00 · replying to #2 Big\_Bob**`,
    "",
    `*Answers #2 Big\_Bob in “Pass”: Yes. Try the \[pie\].*`,
    "",
    "> the pie",
  ]
  expect transcript_of(example(), 1, :bbcode).lines()[2..5] == [
    "[b]#3 Cy · 2:00 · replying to #2 Big_Bob[/b]",
    "[i]Answers #2 Big_Bob in “Pass”: Yes. Try the (pie).[/i]",
    "> the pie",
  ]
}

test "each post is written once, whatever has been done" (steps: List<Step>, format: Format) {
  board = board_after(steps)
  lines = all_transcripts(board, format).lines()
  for at in 0..board.size() { expect lines.count(line => line == "word{at}") == 1 }
}
