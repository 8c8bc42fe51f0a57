// Spots branches that have wandered off, by a word that's common in them and rare elsewhere.
// These are only suggestions.
import unicode
import ./board { Board, main_topic }
import ./outline { Row, end_of_branch, outline_of }
import ./passage { own_words }
import ./subject { written_passages }
import ./words { keyword_of, words_of }

pub data Tangent { key root: Size, size: Size, title: Text }

// `uses` counts the branch's posts that have the keyword. `start` and `end` are places in an
// outline.
data Lead { keyword: Text, start: Size, end: Size, uses: Int }

const fewest_uses = 3

// A tangent starts at one of the first posts to use its keyword.
const starts_to_try = 3

pub fn find_tangents(board: Board) -> List<Tangent> {
  board.topics().flat_map(topic => tangents_in(board, topic)).sorted_by(tangent => tangent.root)
}

// A name for a branch, from the words that set it apart from the rest of the thread.
pub fn title_for(board: Board, root: Size) -> Text {
  branch = board.branch(root)
  names = name_words(board)
  var scores = Map<Text, Int>()
  for at, reading in board.thread.readings {
    for keyword in reading.keywords {
      if not names.has(keyword) {
        scores.get_or_insert(keyword, 0) += if branch[at] { 2 } else { -1 }
      }
    }
  }

  // A word needs two posts in its favor, and the second word needs three. Those in the branch's
  // first post come first, since the others may belong to a tangent within the tangent.
  opening = board.thread.readings[root].keywords
  var keywords = scores.keys().filter(it => scores[it] > 2)
  keywords.sort_by(it => (not opening.has(it), -scores[it]))
  keywords.truncate(if keywords.get(1) is some(second) and scores[second] > 4 { 2 } else { 1 })
  if keywords.is_empty() { return "From {board.post(root).label()}" }
  text = board.positions()
    .filter(at => branch[at])
    .map(at => own_words(written_passages(board.thread.readings[at])))
    .join("\n")
  capitalized(phrase_from(keywords.map(keyword => usual_form(keyword, text)), text))
}

// Two words make "tire chains" if that's how people wrote them, and otherwise "diner and pie".
fn phrase_from(words: [Text], text: Str) -> Text {
  [first, second] = words else return words.join("")
  pairs = ["{first} {second}", "{second} {first}"]
  pairs.first_where(pair => unicode.lower(text).contains(pair)) else "{first} and {second}"
}

fn usual_form(keyword: Str, text: Str) -> Text {
  forms = words_of(text).map(word => word.key).filter(form => keyword_of(form) == keyword)
  forms.max_by(form => forms.count(it => it == form)) else keyword
}

fn capitalized(text: Str) -> Text {
  initial = text.first_chars(1)
  "{unicode.upper(initial)}{text[initial.size..]}"
}

fn name_words(board: Board) -> Set<Text> {
  parts = board.thread.readings.flat_map(reading => reading.name.parts)
  Set.of(parts.filter_map(part => keyword_of(part)))
}

fn tangents_in(board: Board, topic: Size) -> List<Tangent> {
  rows = outline_of(board, topic)
  var kept = List<Lead>()
  for lead in leads_in(board, rows).sorted_by(lead => -lead.uses) {
    // A branch that's most of a tangent, or that's still on its subject, is part of that tangent.
    is_most_of_tangent = topic != main_topic and (lead.end - lead.start) * 3 > rows.size * 2
    keywords = board.thread.readings[rows[lead.start].at].keywords
    is_covered = kept.any(it => it.start <= lead.start < it.end and keywords.has(it.keyword))
    if not is_most_of_tangent and not is_covered { kept.push(lead) }
  }

  kept.map(lead => {
    root = rows[lead.start].at
    Tangent { root, size: lead.end - lead.start, title: title_for(board, root) }
  })
}

fn leads_in(board: Board, rows: [Row]) -> List<Lead> {
  var places = Map<Text, List<Size>>()
  for place, row in rows {
    for keyword in board.thread.readings[row.at].keywords {
      places.get_or_insert(keyword, []).push(place)
    }
  }

  names = name_words(board)
  var leads = List<Lead>()
  for keyword, users in places {
    // What the topic's first post talks about isn't a tangent.
    if users.size < fewest_uses or users[0] == 0 or names.has(keyword) { continue }
    starts = users.sorted_by(place => rows[place].at).first_items(starts_to_try).list()
    if starts.filter_map(start => lead_at(start, keyword, users, rows)).first() is some(lead) {
      leads.push(lead)
    }
  }

  leads
}

fn lead_at(start: Size, keyword: Str, users: [Size], rows: [Row]) -> Lead? {
  end = end_of_branch(rows, start)
  uses = users.count(place => start <= place < end)
  is_common_here = uses >= fewest_uses and uses * 3 >= end - start
  is_rare_elsewhere = uses > 2 * (users.size - uses)
  if is_common_here and is_rare_elsewhere { Lead { keyword, start, end, uses } } else { none }
}
