import ./helpers { thread_of }
import ./words { phrase_of }

test "marked lines are a quotation, with the line that credits them" {
  expect passages_of("Well.\nHank wrote:\n\n> Two feet\n>of snow\n\nNo way.", [])
    == [:own("Well."), :quoted("Hank wrote:", "Two feet\nof snow"), :own("No way.")]
}

test "a quotation inside another stays in its text" {
  expect passages_of("> > Open?\n> Yes.\nGood.", [])
    == [:quoted("", "> Open?\nYes."), :own("Good.")]
  expect passages_of(`[QUOTE="Hank"][quote]Open?[/quote]Yes.[/QUOTE]Good.`, [])
    == [:quoted("Hank", "[quote]Open?[/quote]Yes."), :own("Good.")]
}

test "a quotation that was copied from the screen ends with its paragraph" {
  expect passages_of("Hank said:\nTwo feet\n\nNo way.", [])
    == [:quoted("Hank said:", "Two feet"), :own("No way.")]
  expect passages_of("Hank said:\nTwo feet\nClick to expand...\nNo way.", [])[0]
    == :quoted("Hank said:", "Two feet")
}

const earlier_posts = [
  "Rita: Is it open? Take it slow.\nGood luck.",
  "Hank: > Is it open?\nTake it slow. Two feet of snow.\n:)\nHang iron.",
  "Tuck: Take it slow. Agreed.",
]

test "a quotation from the screen ends at the first line that isn't in the post that it quotes" {
  (credit, quotation, answer) = each(
    ("Hank said:", "Two feet of snow.\nHANG IRON", "No way.\nHang iron."),
    ("Hank said:", "Two feet of snow.", "Good luck."),
    ("Hank said:", "Take it slow.", "Agreed."),
    ("Hank said:", "Is it open?\nTwo feet", "No way."),
    ("Hank said:", "Two feet\n:)\n...\nHang iron.", ":("),
    ("Somebody said:", "Take it slow.\nTwo feet", "No way."),
  )
  expect passages_of("{credit}\n{quotation}\n{answer}", thread_of(earlier_posts).readings)
    == [:quoted(credit, quotation), :own(answer)]
}

test "a quotation from the screen isn't cut short if no post has its first line, or if it has an end" {
  (words, quotation) = each(
    ("Three feet\nHang iron.\nNo way.", "Three feet\nHang iron.\nNo way."),
    ("...\nThree feet", "...\nThree feet"),
    ("Two feet\nor so\nClick to expand...\nNo way.", "Two feet\nor so"),
    ("> Two feet\n> or so\nNo way.", "Two feet\nor so"),
    ("Two feet\n\nHang iron.", "Two feet"),
  )
  expect passages_of("Hank said:\n{words}", thread_of(earlier_posts).readings)[0]
    == :quoted("Hank said:", quotation)
}

test "a tag that's never closed, or a credit with nothing after it, is plain text" {
  body = each("[quote]Open?", "Yes [/quote]", "Hank wrote:")
  expect passages_of(body, []) == [:own(body)]
}

expect own_words(passages_of("> Open?\nYes.\n> Icy?\nVery.", [])) == "Yes.\nVery."

expect cut_at_quotation_marks(`6" of snow, "bare and wet" or “icy” and "unclosed`, []) == [
  :own(`6" of snow, `),
  :quoted("", "bare and wet"),
  :own(" or "),
  :quoted("", "icy"),
  :own(" and "),
  :own("unclosed"),
]

type Part = word(u8) | line | mark | open | close | credit

test "every word of a post is in a passage, in order" (parts: List<Part>) {
  body = parts
    .map(part => match part {
      :word(n) => " é{n} "
      :line => "\n"
      :mark => "\n> "
      :open => "[quote=Dan]"
      :close => "[/quote]"
      :credit => "\nHank wrote:\n"
    })
    .join("")
  shown = passages_of(body, thread_of(["Hank: é0 é1 é2"]).readings)
    .map(passage => match passage {
      :own(text) => text
      :quoted(credit, text) => "{credit} {text}"
    })
    .join(" ")
  expect phrase_of(shown.replace("quote", "")) == phrase_of(body.replace("quote", ""))
}

test "a tag that's never closed, or has no end, doesn't hide a later one" {
  stray = each("Use the [quote] button.", "[quote=Dan][QUOTE]", "[quote me [/quote]")
  expect passages_of("{stray}\n[quote=Al][quote]a[/quote]b[/quote]c", [])
    == [:own(stray), :quoted("Al", "[quote]a[/quote]b"), :own("c")]
}

test "a forum's credit works as “Hank said:” does" {
  credit = each(
    "Hank said: ↑",
    "Hank wrote: ↑",
    "Hank wrote:\u{a0}↑Wed Jan 06, 2027 9:00 am",
    "Hank wrote: ↑ 2 hours ago",
    "Originally Posted by Hank",
  )
  words = each(
    "Two feet of snow.\nNo way.",
    "Two feet of snow.\n\nNo way.",
    "> Two feet of snow.\nNo way.",
  )
  expect passages_of("{credit}\n{words}", thread_of(earlier_posts).readings)
    == [:quoted(credit, "Two feet of snow."), :own("No way.")]
}

test "a line that only resembles a credit is its author's own" {
  body = "{each("Hank said: ↑ is the way", "Look ↑", "Originally Posted by ", "Hank said: 9:00")}\nNo way."
  expect passages_of(body, []) == [:own(body)]
}

test "“Click to expand” ends a quotation after blank lines, unless another credit comes first" {
  credit = each("Hank said:", "Hank said: ↑", "Originally Posted by Hank")
  ending = "Click to expand...\nNo way."
  expect passages_of("{credit}\nTwo feet\n\n> Icy?\n\nHang iron.\n\n{ending}", [])
    == [:quoted(credit, "Two feet\n\n> Icy?\n\nHang iron."), :own(ending)]
  expect passages_of("{credit}\nTwo feet\n\nReally?\nTuck said: ↑\nAgreed.\n\nGo.\n{ending}", [])
    == [
      :quoted(credit, "Two feet"),
      :own("Really?"),
      :quoted("Tuck said: ↑", "Agreed.\n\nGo."),
      :own(ending),
    ]
}

test "marked lines between two quotations from the screen are a quotation" {
  (first, second) =
    ("Hank said:\nTwo feet\nClick to expand...", "Al said:\nIcy\nClick to expand...")
  gap = each("\n", "\n\n")
  passages = passages_of("{first}{gap}> Open?{gap}{second}\nNo way.", [])
  expect passages.filter_map(it => if it is :quoted(_, text) { text } else { none })
    == ["Two feet", "Open?", "Icy"]
}
