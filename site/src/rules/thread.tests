import ./helpers { post_of, thread_of }

// The guess for the last post, such as "exact 0", with a question mark if it's doubtful.
fn last_guess(lines: [Str]) -> Text {
  guess = thread_of(lines).evidence.last()?.guess else return "none"
  "{guess.basis.name} {guess.source}{if guess.is_doubtful { "?" } else { "" }}"
}

const ice = "Ann: Black ice below the north tunnel, so take it slow."
const pie = "Bob: The pie at the summit diner is famous."

test "a unique exact quotation outweighs timing and shared words" {
  quotation = each(
    "> black ice below\n",
    "[quote]BLACK ICE, below[/quote]",
    "“the north tunnel”",
    "> Black ice … take it slow\n",
    "Bob wrote:\n> take it slow\n",
  )
  expect last_guess([ice, pie, "Cy: {quotation} Famous summit diner pie!"]) == "exact 0"
}

test "the words on each side of an ellipsis have to be in that order" {
  other = "Bob: Take it slow on black ice."
  expect last_guess([ice, other, "Cy: > Black ice … take it slow\nWill do."]) == "exact 0"
  expect last_guess([ice, pie, "Cy: > take it slow … Black ice\nWill do."]) == "loose 0?"
}

test "a word with an apostrophe or a hyphen is one word in quotation marks" {
  word = each("two-hour", "it's", "it’s", "it‘s")
  expect last_guess(["Ann: Yes, {word}.", pie, "Cy: Bob, did you say “{word}”?"]) == "named 1"
}

test "part of a word, or one word in quotation marks, isn't a quotation" {
  expect last_guess([ice, pie, "Cy: > lack ic\nHm."]) == "timing 1?"
  expect last_guess([ice, pie, `Cy: Call that "slow"? Try the summit pie.`]) == "timing 1?"
}

test "a post that quoted the words first isn't their source" {
  first = each("Bob: > north tunnel\nBad.", `Bob: "Below the north tunnel" is bad.`)
  expect last_guess([ice, first, "Cy: > north tunnel\nWorse."]) == "exact 0"
}

test "a post that trimmed some words, or misquoted them in a sentence, isn't their source" {
  (first, quotation) = each(
    ("> Open? Icy?\nYes.", "> Open? Icy?"),
    (`"I've got apples on board," you say.`, "> apples on"),
    ("> So is it steep?\nIn places.", "> apples on … is it steep"),
  )
  thread = thread_of(["Ann: Open? Apples on. Icy? Is it steep?", "Bob: {first}", "Cy: {quotation}"])
  expect not thread.evidence[2].clues.any(
    clue => clue.source == 1 and clue.basis is :exact | :shared
  )
}

test "a post that quotes words and then says them itself is a source too" {
  first = each("> take it slow\nYes, take it slow.", `"Take it slow." Yes, take it slow.`)
  expect last_guess([ice, "Bob: {first}", pie, "Cy: > take it slow\nWill do."]) == "shared 1?"
}

test "a sentence that has a quotation inside it belongs to the post that wrote the sentence" {
  sentence = `So "the north tunnel" is still there.`
  expect last_guess([ice, "Bob: {sentence}", pie, "Cy: > {sentence}\nYes."]) == "exact 1"
}

test "a block's sentences of three words or more are traced one by one, in order" {
  (block, guess) = each(
    ("The pie at. Black ice below", "exact 1"),
    ("Black ice below! The pie at", "exact 0"),
    ("Who said this? The pie at", "exact 1"),
    ("The pie\n> Black ice below", "exact 0"),
    ("It's famous. Black ice below", "exact 0"),
    ("Black ice. The pie.", "timing 0?"),
    ("Ice by the tunnel. It's the north end.", "loose 0?"),
  )
  expect last_guess([ice, pie, "Di: It's famous.", "Cy: > {block}\nHm."]) == guess
}

test "two blocks that a post quotes apart aren't read as one" {
  bob = "Bob: > So, take it slow.\nAnd:\n> The road is shut."
  expect last_guess([ice, bob, "Cy: > Take it slow. The road is shut.\nOh."]) == "exact 0"
}

test "a block that one post has whole isn't cut up" {
  both = "Take it slow. The plows have quit."
  thread = thread_of([ice, "Bob: {both}", "Cy: > {both}\nWill do."])
  expect thread.evidence[2].clues.map(clue => clue.basis) == [:exact, :timing]
}

test "each sentence keeps its block's credit, and may be a misquotation" {
  block = "[quote=Ann]Take it slow. The famous pie of the summit.[/quote]Yes."
  thread = thread_of([ice, "Di: Take it slow.", pie, "Cy: {block}"])
  expect thread.evidence[3].clues[..2].map(clue => "{clue.basis.name} {clue.source}")
    == ["shared 0", "loose 2"]
}

test "a quotation of a reply leads to the reply, and not to what that quoted" {
  reply = "Bob: > north tunnel\nSanded by now."
  expect last_guess([ice, reply, pie, "Cy: > > north tunnel\n> Sanded by now.\nGood."]) == "exact 1"
}

test "a block that holds nothing but a quotation quotes that" {
  block = each(
    "> Ann wrote:\n> Black ice below",
    ">> Black ice below",
    "> Ann wrote:\n> [quote]Black ice below[/quote]",
    "> Di wrote:\n> Ann wrote:\n> > Black ice below",
    "[quote]Ann said:\nBlack ice below[/quote]",
  )
  expect last_guess([ice, pie, "Cy: {block}\nFamous summit diner pie!"]) == "exact 0"
}

test "a tag inside a block of marked lines stays in that block" {
  reply = "[quote]north tunnel[/quote] Sanded by now."
  posts = [ice, "Bob: {reply}", "Cy: > {reply}\nGood.", "Di: > Sanded by now\nOh."]
  expect last_guess(posts[..3]) == "exact 1" and last_guess(posts) == "exact 1"
}

test "an answer after a quotation from the screen can be quoted, and can name someone" {
  reply = "Cy: Ann said:\nBlack ice below\nSanded by now, Bob."
  quotation = each("> Sanded by now", "> Ann said:\n> Black ice below\n> Sanded by now, Bob.")
  expect last_guess([ice, pie, reply, "Di: {quotation}\nGood."]) == "exact 2"
  expect thread_of([ice, pie, reply]).evidence[2].clues.any(clue => clue.basis is :named)
}

test "a post that brings in a bulletin is its source" {
  expect last_guess([
    ice,
    "Bob: > Chains required\nSays the sign.",
    pie,
    "Cy: > Chains required\nUgh.",
  ]) == "exact 1"
}

test "a bulletin is still new if the thread has some of its words" {
  (bulletin, quotation) = each(
    ("Take it slow. Chains required.", "Take it slow. Chains required."),
    ("Take it slow. Chains required.", "Chains required"),
    ("The north tunnel is shut until noon.", "north tunnel … until noon"),
    ("Black ice. Summit diner.", "Black ice. Summit diner."),
  )
  expect last_guess([ice, pie, "Di: > {bulletin}\nSays the sign.", "Cy: > {quotation}\nUgh."])
    == "exact 2"
}

test "words that two posts have are doubtful, unless the credit says whose they are" {
  also = "Bob: Take it slow, everyone."
  expect last_guess([ice, also, pie, "Cy: > take it slow\nWill do."]) == "shared 1?"
  expect last_guess([ice, also, pie, "Cy: [quote=Ann]take it slow[/quote]Will do."]) == "shared 0"
}

test "a misquotation is traced, and is doubtful" {
  misquotation = "> ice by the tunnel's north side\nThanks."
  expect last_guess([ice, pie, "Cy: > ice by the tunnel's north end\nThanks."]) == "loose 0?"
  expect last_guess([ice, "Bob: {misquotation}", "Cy: > tunnel ice, up north\nYes."]) == "loose 0?"
}

test "of two quotations the first is the guess, and a later post is never a source" {
  expect last_guess([ice, pie, "Cy: > is famous\nYes.\n> Black ice\nNo."]) == "exact 1"
  thread = thread_of([pie, "Cy: > Black ice\nWhere?", ice])
  expect thread.evidence[1].guess?.basis == :timing
}

test "timing favors a recent post by someone else, and above all one with the same words" {
  expect last_guess([ice]) == "none"
  expect last_guess([ice, "Bob: Thanks."]) == "timing 0"
  expect last_guess([ice, pie, "Cy: Thanks."]) == "timing 1?"
  expect last_guess([ice, pie, "Cy: Which tunnel?"]) == "timing 0?"
  expect last_guess([ice, pie, "Bob: Thanks."]) == "timing 0?"
}

test "a name outweighs timing, whole or shortened" {
  rita = "BigRigRita: Is it open?"
  words = each("@bigrigrita yes", "BigRigRita, yes", "It is, Rita.", "@rita yes", "Rita's early.")
  expect last_guess([rita, pie, "Cy: {words}"]) == "named 0"
  expect last_guess(["Old Hank: Open?", pie, "Cy: Yes old hank"]) == "named 0"
}

test "a quotation outweighs a name" {
  expect last_guess([ice, pie, "Cy: Bob, look:\n> Black ice"]) == "exact 0"
}

test "an ordinary word isn't a name, and nor is one that two authors share" {
  dan = "DieselDan: Cheap diesel here."
  expect last_guess([dan, pie, "Cy: Diesel and pie at the summit."]) == "timing 1?"
  expect last_guess([dan, pie, "Cy: Diesel, try the summit pie."]) == "named 0"
  expect last_guess(["Will: Open?", pie, "Cy: Will do."]) == "timing 1?"
  expect last_guess([dan, "Dan Webb: Hello.", pie, "Cy: Thanks, Dan."]) == "timing 2?"
  expect last_guess(["Dan: Hi.", "Dan Webb: Hello.", pie, "Cy: Thanks, Dan Webb."]) == "named 1"
}

test "of an author's posts, shared words pick one, or else the latest is a doubtful guess" {
  later = "Ann: Parking is full."
  expect last_guess([ice, later, pie, "Cy: Ann, which tunnel had ice?"]) == "named 0"
  expect last_guess([ice, later, pie, "Cy: Thanks, Ann."]) == "named 1?"
}

test "an older post is refused" {
  var thread = thread_of([ice, pie])
  expect thread.add(post_of("Cy: Late.", 0)) fails OutOfOrder {}
  expect thread.size() == 2
}

test "formatting tags don't hide a quotation's marks, and aren't words in common" {
  expect last_guess([ice, pie, "Cy: [i]> Black ice below[/i]\nSummit pie."]) == "exact 0"
  red = "[color=red][size=9]Go[/size][/color]"
  expect last_guess(["Ann: {red}", pie, "Cy: {red}"]) == "timing 1?"
}

test "a credit has a name that an apostrophe follows" {
  also = "Bob: Take it slow, everyone."
  expect last_guess([ice, also, "Cy: Ann's post said:\n> take it slow\nWill do."]) == "shared 0"
}

test "single marks quote two words or more that an earlier post has, on one line" {
  (words, guess) = each(
    ("Is 'take it slow' all?", "exact 0"),
    ("Hang 'em and ‘take it slow', I'm haulin' on.", "exact 0"),
    (`So 'the "north tunnel", so take' it is.`, "exact 0"),
    (`An unclosed " and then 'take it slow'.`, "exact 0"),
    ("Call that 'slow'?", "timing 1?"),
    ("Is 'take it\nslow' all?", "timing 1?"),
    ("Is'take it slow' all?", "timing 1?"),
    ("Is 'take it slow'all?", "timing 1?"),
    ("Is 'black north tunnel ice' all?", "timing 0?"),
  )
  expect last_guess([ice, pie, "Cy: {words} Summit diner pie."]) == guess
}

test "words in single marks are their author's own, unless they're a quotation" {
  expect last_guess([ice, "Bob: 'Take it slow', eh?", "Cy: > Take it slow\nYes."]) == "exact 0"
  expect last_guess([ice, "Bob: 'Take it easy', eh?", "Cy: > Take it easy\nYes."]) == "exact 1"
}

test "single marks inside double ones are part of that quotation" {
  bob = "Bob: Is 'take it slow' all?"
  expect last_guess([ice, bob, `Cy: "Is 'take it slow' all?" Yes.`]) == "exact 1"
}

test "a quoted heading credits its author, unless it's among the words of a post" {
  also = "Bob: Take it slow, everyone."
  expect last_guess([ice, also, "Cy: [quote]Ann - 0:00\ntake it slow[/quote]"]) == "shared 0"
  expect last_guess([ice, "Bob: Ann: take it slow", "Cy: > Ann: take it slow"]) == "exact 1"
}

test "a forum's credit says whose words they are, and its time names nobody" {
  credit = each("Ann said: ↑", "Ann wrote: ↑Wed Jan 06, 2027 9:00 am", "Originally Posted by Ann")
  also = "Jan: Take it slow, everyone."
  expect last_guess([ice, also, "Cy: {credit}\ntake it slow\nWill do."]) == "shared 0"
}
