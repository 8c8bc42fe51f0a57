import ./helpers { thread_of }

type Markup = marked | marked_lines | tagged | inline

// A post that quotes any of the sentences before it, and then adds three. The picks are wrapped to
// fit. `is_bulletin` says that it brings its three in from outside, as a quotation.
data Turn { picks: List<u8>, markup: Markup, is_misquoted: Bool, is_bulletin: Bool }
  where picks.size <= 4

type Turns = List<Turn> where it.size <= 6

// The post at position `number / 3` is the first to have this sentence.
fn sentence(number: Int) -> Text { "Is road{number} open{[".", "?", "!"][number % 3]}" }

fn quoted(numbers: [Int], markup: Markup, is_misquoted: Bool) -> Text {
  sentences = numbers.map(sentence)
  slip = if is_misquoted { "So " } else { "" }
  match markup {
    :marked => "> {slip}{sentences.join(" ")}"
    :marked_lines => "> {slip}{sentences.join("\n> ")}"
    :tagged => "[quote]{slip}{sentences.join(" ")}[/quote]"
    :inline => "“{slip}{sentences.join(" ")}”"
  }
}

fn written(at: Int, is_bulletin: Bool) -> Text {
  "Look.\n{if is_bulletin { "> " } else { "" }}{[0, 1, 2].map(it => sentence(3 * at + it)).join(" ")} Bye."
}

// The posts that a further post would be said to quote, each once, if none of them is in doubt.
fn sources_for(words: Str, lines: [Text]) -> List<Int>? {
  thread = thread_of(lines.map(line => line[..]) + ["Zed: {words}"])
  var sources = List<Int>()
  for clue in thread.evidence[lines.size].clues {
    if clue.basis is :timing { continue }
    if clue.basis is not :exact { return none }
    _ = sources.push_unique(clue.source)
  }

  sources
}

test "quoted words lead to whoever wrote them, however others have quoted them since" (
  turns: Turns,
) {
  var lines: List<Text> = ["Ann: {written(0, false)}"], blocks = List<List<Int>>()
  for turn in turns {
    numbers = turn.picks.map(pick => Int(pick) % (3 * lines.size))
    quotation = quoted(numbers, turn.markup, turn.is_misquoted)
    lines.push("Bob: {quotation}\n{written(lines.size, turn.is_bulletin)}")
    blocks.push(numbers)
  }

  for number in 0..3 * lines.size {
    expect sources_for("> {sentence(number)}", lines) == [number / 3]
    expect sources_for("“road{number} open”", lines) == [number / 3]
  }

  // The same goes for trimming them just as someone else did.
  for numbers in blocks {
    var writers = List<Int>()
    for number in numbers { _ = writers.push_unique(number / 3) }
    expect sources_for(quoted(numbers, :marked, false), lines) == writers
  }
}
