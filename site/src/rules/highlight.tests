import ./helpers { thread_of }

fn marked(source: Str, reply: Str) -> Text {
  readings = thread_of(["Ann: {source}", "Bob: {reply}"]).readings
  spans = highlight(readings[0], readings[1])
  spans.map(span => if span.is_marked { "[{span.text}]" } else { span.text }).join("")
}

expect marked("Slow, black ice. Black night.", "> slow black ice\nNight!")
  == "[Slow, black ice]. Black night."

expect marked("The chains are (very) old.", "Which chain is the one?")
  == "The [chains] are (very) old."

test "an answer after a quotation from the screen is outside the extract's quotation marks" {
  readings = thread_of(["Ann: Icy.", "Bob: Ann said:\nIcy.\nNot now.", "Cy: Oh."]).readings
  expect highlight(readings[1], readings[2]) == [Span { text: "“Icy.” Not now.", is_marked: false }]
}

expect marked("👍", "Yes.") == "👍"

expect marked("{"a ".repeat(50)}ice{" b".repeat(50)}", "> ice")
  == "…{"a ".repeat(12)}[ice]{" b".repeat(27)}…"

expect marked("Look:\n> Pass shut\nGo round.", "> Pass shut") == "Look: “[Pass shut]” Go round."

expect marked("So [b]don't[/b] stop here.", "> dont stop") == "So [don't stop] here."
