expect phrase_of("Don’t   STOP, Zoë!") == " dont stop zoë "
expect phrase_of("'Em drivers' o'clock''s") == " em drivers oclock s "
expect phrase_of("峠は open") == " 峠 は open "

expect words_of("é, bc")
  == [Word { key: "é", start: 0, end: 2 }, Word { key: "bc", start: 4, end: 6 }]

expect keywords_of("The chains and a chain, parked at 6am on the pass")
  == Set.of<Text>(["chain", "park", "pass"])

expect excerpt("Is the\npass open, or not?", 19) == "Is the pass open…"
expect excerpt("Short.", 19) == "Short."

test "each word's place holds that word" (text: Text) {
  for word in words_of(text) {
    expect unicode.lower_simple(text[word.start..word.end]) == word.key
  }
}

test "each letter and digit is in a word, and nothing else is" (text: Text) {
  letters = words_of(text).flat_map(word => text[word.start..word.end].char_list())
  expect letters == text.char_list().filter(c => unicode.is_word_char(c))
}

expect without_formatting("un[B]believ[/b]able [url=a.example]link[/url]") == "unbelievable link"

test "brackets that hold no formatting tag are kept" {
  text = each("[snip]", "[bold]", "[quote=b]", "[b", "b]", "[[]]", "[size=1\n2]")
  expect without_formatting(text) == text
}
