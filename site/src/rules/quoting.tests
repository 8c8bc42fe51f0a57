import ./helpers { thread_of }

type Markup = marked | marked_lines | tagged | inline

// A post that quotes any of the sentences before it, and then adds three. The picks are wrapped to
// fit. `is_bulletin` says that it brings its three in from outside, as a quotation.
data Turn { picks: List<u8>, markup: Markup, is_misquoted: Bool, is_bulletin: Bool }
  where picks.size <= 4

type Turns = List<Turn> where it.size <= 6

// The post at position `number / 3` is the first to have this sentence.
fn sentence(number: Int) -> Text { "Is road{number} open{[".", "?", "!"][number % 3]}" }

fn quoted(numbers: [Int], markup: Markup, is_misquoted: Bool) -> Text {
  sentences = numbers.map(sentence)
  slip = if is_misquoted { "So " } else { "" }
  match markup {
    :marked => "> {slip}{sentences.join(" ")}"
    :marked_lines => "> {slip}{sentences.join("\n> ")}"
    :tagged => "[quote]{slip}{sentences.join(" ")}[/quote]"
    :inline => "“{slip}{sentences.join(" ")}”"
  }
}

fn written(at: Int, is_bulletin: Bool) -> Text {
  "Look.\n{if is_bulletin { "> " } else { "" }}{[0, 1, 2].map(it => sentence(3 * at + it)).join(" ")} Bye."
}

// The posts that a further post would be said to quote, each once, if none of them is in doubt.
fn sources_for(words: Str, lines: [Text]) -> List<Int>? {
  thread = thread_of(lines.map(line => line[..]) + ["Zed: {words}"])
  var sources = List<Int>()
  for clue in thread.evidence[lines.size].clues {
    if clue.basis is :timing { continue }
    if clue.basis is not :exact { return none }
    _ = sources.push_unique(clue.source)
  }

  sources
}

test "quoted words lead to whoever wrote them, however others have quoted them since" (
  turns: Turns,
) {
  var lines: List<Text> = ["Ann: {written(0, false)}"], blocks = List<List<Int>>()
  for turn in turns {
    numbers = turn.picks.map(pick => Int(pick) % (3 * lines.size))
    quotation = quoted(numbers, turn.markup, turn.is_misquoted)
    lines.push("Bob: {quotation}\n{written(lines.size, turn.is_bulletin)}")
    blocks.push(numbers)
  }

  for number in 0..3 * lines.size {
    expect sources_for("> {sentence(number)}", lines) == [number / 3]
    expect sources_for("“road{number} open”", lines) == [number / 3]
  }

  // The same goes for trimming them just as someone else did.
  for numbers in blocks {
    var writers = List<Int>()
    for number in numbers { _ = writers.push_unique(number / 3) }
    expect sources_for(quoted(numbers, :marked, false), lines) == writers
  }
}

// Each of these is part of another, so only whole words can tell them apart.
table Term | lower: Str | upper: Str {
  ice      | "icé"      | "ICÉ"
  iced     | "icéd"     | "Icéd"
  nice     | "nicé"     | "NICÉ"
}

table Gap   | text: Str {
  space     | " "
  comma     | ", "
  stop      | ". "
  dash      | "—"
  line      | "\n"
  paragraph | "!\n\n"
  inches    | `" `
}

type Said = List<(Term, Bool, Gap)> where it.size <= 6
type Earlier = List<Said> where 1 <= it.size <= 4
type Quoted = List<Term> where 2 <= it.size <= 3

fn has_run(said: Said, wanted: [Term]) -> Bool {
  terms = said.map(it => it.0)
  any start in 0..terms.size { terms[start..].starts_with(wanted) }
}

test "a quotation is exact just when one post has its words in a row, however it's marked" (
  earlier: Earlier,
  wanted: Quoted,
) {
  (opener, closer) = each(
    ("> ", "\n"),
    ("Well.\n\nSomebody wrote:\n  >", "\n\n"),
    ("[QUOTE=Somebody]", "[/QUOTE]"),
    ("Somebody said:\n", "\n\n"),
    ("Somebody wrote: ↑Jan 6, 2027 9:00 am\n", "\n\n"),
    ("Originally Posted by Somebody\n", "\n\nClick to expand...\n"),
    ("You say “", "”. "),
    (`You say "`, `". `),
  )
  var lines = earlier.map(said => {
    words = said.map(
      ((term, is_upper, gap)) => "{if is_upper { term.upper } else { term.lower }}{gap.text}"
    )
    Text("Ann: {words.join("")}")
  })

  // Both the name and the timing point at Bob.
  lines.push("Bob: Parking is full.")
  lines.push("Cy: {opener}{wanted.map(it => it.lower).join(" ")}{closer}Bob, parking is full.")
  guess = thread_of(lines.map(line => line[..])).evidence.last()?.guess else panic("no guess")

  sources = List.filled_by(earlier.size, at => at).filter(at => has_run(earlier[at], wanted))
  match sources {
    [] => expect guess.basis is not :exact | :shared
    [source] => expect guess.basis is :exact and guess.source == source and not guess.is_doubtful
    else => expect guess.basis is :shared and guess.source == sources.last() and guess.is_doubtful
  }
}

type Wrapper = marked | credited | credit_inside | tagged
type Wrappers = List<Wrapper> where 1 <= it.size <= 4

fn Wrapper.around(self, words: Str) -> Text {
  marked = "> {words.replace("\n", "\n> ")}"
  match self {
    :marked => marked
    :credited => "Somebody wrote:\n{marked}"
    :credit_inside => "> Somebody wrote:\n{marked}"
    :tagged => "[quote=Somebody]{words}[/quote]"
  }
}

test "however quotations are nested, a reply leads to the outermost words that it quotes" (
  layers: List<Wrappers>,
) {
  // Each post quotes the whole of the one before it.
  var body = "Road0 open", lines: List<Text> = ["Ann: {body}"]
  for wrappers in layers.first_items(4) {
    for wrapper in wrappers { body = wrapper.around(body) }
    body.add("\n\nRoad{lines.size} open")
    lines.push("Bob: {body}")
  }

  thread = thread_of(lines.map(line => line[..]))
  for at in 1..lines.size {
    expect thread.readings[at].own_text.trim() == "Road{at} open"
    guess = thread.evidence[at].guess else panic("no guess")
    expect guess.basis is :exact and guess.source == at - 1
  }
}

table Format | opener: Str                   | closer: Str {
  plain      | ""                            | ""
  bold       | "[b]"                         | "[/b]"
  italic     | "[I]"                         | "[/I]"
  underlined | "[u]"                         | "[/u]"
  struck     | "[s]"                         | "[/s]"
  colored    | "[color=#c00]"                | "[/color]"
  sized      | "[size]"                      | "[/size]"
  typeface   | `[font="Times New Roman"]`    | "[/font]"
  linked     | "[url=http://a.example/...?]" | "[/url]"
}

table Apostrophe | text: Str {
  dropped        | ""
  straight       | "'"
  curly          | "’"
}

// How one side writes the words. The tags go around those from one place up to another.
data Styling { format: Format, from: u8, to: u8, apostrophe: Apostrophe }

fn Styling.written(self, words: Str) -> Text {
  (from, to) = (Int(@from) % (words.size + 1), Int(@to) % (words.size + 1))
  (start, end) = (min(from, to), max(from, to))
  "{words[..start]}{@format.opener}{words[start..end]}{@format.closer}{words[end..]}".replace(
    "'",
    @apostrophe.text,
  )
}

test "a unique exact quotation outweighs timing, however either side is formatted" (
  source: Styling,
  reply: Styling,
) {
  (opener, closer) = each(
    ("\n> ", "\n"),
    ("[quote]", "[/quote]"),
    ("\nAnn said:\n", "\n\n"),
    (`"`, `"`),
    ("'", "'"),
    ("‘", "’"),
  )
  before =
    each("", "Use the [quote] button. ", "Hang 'em, all 6\" of 'em. ", "I'm haulin' [/quote] ")
  lines: List<Text> = [
    "Ann: {source.written("Well, don't stop at the drivers' lounge, folks.")}",
    "Bob: Parking is full at the drivers' end. Don't stop at all.",
    "Cy: {before}{opener}{reply.written("don't stop at the drivers' lounge")}{closer} Parking's full.",
  ]
  thread = thread_of(lines.map(line => line[..]))
  guess = thread.evidence[2].guess else panic("no guess")
  expect guess.basis is :exact and guess.source == 0 and not guess.is_doubtful
  expect thread.posts().map(post => "{post.author}: {post.body}") == lines
}
