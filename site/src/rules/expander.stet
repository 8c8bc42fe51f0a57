// Some forums end a quotation with the line "Click to expand...", which shows when it's copied from
// the screen. The line is looked for in two ways, since a mistake costs something else in each.
import unicode
import ./words { without_formatting }

const expander = "Click to expand"

// For finding where a quotation from the screen ends. The words have to be at the very start, since
// a ">" before them puts them in a block. Anything may follow, since an end that's missed can take
// the answer into the quotation, and the line itself is kept.
pub fn ends_screen_quotation(line: Str) -> Bool { line.starts_with(expander) }

// For taking the words out, which gives the rest of the line. They may be inside a block or tags.
// But they need their ellipsis or the end of the line, since "Click to expand the map" is someone's
// own sentence.
pub fn after_expander(line: Str) -> Text? {
  plain = without_formatting(line)
  rest = try unicode.trim(plain).trim_start_chars(ascii_set("> ")).strip_prefix(expander)
  if rest.is_empty() { return "" }
  (rest.strip_prefix("...") else (try rest.strip_prefix("…"))).trim_start()
}

pub fn could_have_expander(text: Str) -> Bool { text.contains(expander) }
