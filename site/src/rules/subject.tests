import ./helpers { thread_of }
import ./highlight { highlight }

test "“Click to expand” is nobody's words, even if its quotation is inside another, or has no answer" {
  inner = "Ann said:\nIs it open?\nClick to expand...\nChains on."
  body = each(
    "Ann said:\nIs it open?\nClick to expand...",
    "Bob said:\n{inner}\nClick to expand...\nWhy?",
    "Bob said:\n\n{inner.replace("\n", "\n\n")}\nClick to expand...\nWhy?",
    "[quote=Bob]{inner}[/quote]",
    "[quote=Bob]{inner}[/quote]Why?",
    "> {inner.replace("\n", "\n> ")}",
    "> > {inner.replace("\n", "\n> > ")}\nWhy?",
    "[b]Ann said:[/b]\nIs it open?\n[i]Click to expand...[/i]\nYes.",
  )
  reading = thread_of(["Ann: Is it open?", "Cy: {body}"]).readings[1]
  extract = highlight(reading, reading).map(it => it.text).join("")
  expect not "{reading.gist()} {extract} {reading.keywords.keys().join(" ")}".contains("expand")
  expect reading.post.body == body
}

test "“Click to expand” is its author's own words if it ends no quotation" {
  (quotation, words) = each(
    ("", "Click to expand...\nis all that I see."),
    ("> Is it open?\n", "Click to expand the map."),
    ("> Is it open?\n", "All I see is\nClick to expand..."),
    ("Ann said:\nIs it open?\nClick to expand...\n", "All I see is\nClick to expand..."),
  )
  reading = thread_of(["Ann: Is it open?", "Cy: {quotation}{words}"]).readings[1]
  expect reading.gist() == words.replace("\n", " ") and reading.keywords.has("expand")
}
