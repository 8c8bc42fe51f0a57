// What a post says and what it quotes, in the form in which posts are compared.
import ./name { Name, name_of }
import ./passage { in_quotation_marks, own_words, passages_of }
import ./post { Post }
import ./words { excerpt, keywords_of, phrase_of, words_of }

// `pieces` has a phrase for each stretch between the quotation's ellipses and blank lines.
pub data Quotation { text: Text, credit: Text, pieces: List<Text>, is_inline: Bool }

pub data Reading {
  post: Post,
  name: Name,
  own_text: Text,
  // The post's own words, and any that it brought in from outside the thread, such as a bulletin.
  phrase: Text,
  // What it took from earlier posts, inside its own sentences. It isn't the source of these.
  borrowed: List<Text>,
  keywords: Set<Text>,
  quotations: List<Quotation>,
}

// A single word in quotation marks is more often irony than a quotation.
const fewest_inline_words = 2

const gist_characters = 70
const omissions = ["[snip]", "…", "...", "\n\n"]

pub fn read_post(post: Post, earlier: [Reading]) -> Reading {
  claim result.post == post

  own_text = own_words(post.body)
  quotations = quotations_in(post.body)
  var said = copy own_text, borrowed = List<Text>()
  for quotation in quotations {
    is_from_thread = earlier.any(reading => reading.is_source_of(quotation))
    if quotation.is_inline and is_from_thread { borrowed.push(phrase_of(quotation.text)) }
    if not quotation.is_inline and not is_from_thread { said.add("\n{quotation.text}") }
  }

  keywords = keywords_of(said)
  name = name_of(post.author)
  Reading { post, name, own_text, phrase: phrase_of(said), borrowed, keywords, quotations }
}

// Whether the quotation is in this post word for word, and not as something that it quotes too.
pub fn Reading.is_source_of(self, quotation: Quotation) -> Bool {
  quotation.is_in(@phrase) and not @borrowed.any(phrase => quotation.is_in(phrase))
}

// Enough of the post to know it by.
pub fn Reading.gist(self) -> Text {
  excerpt(if @own_text.is_empty() { @post.body } else { @own_text }, gist_characters)
}

pub fn Reading.count_shared(self, keywords: Set<Text>) -> Int {
  var count = 0
  for keyword in keywords {
    if @keywords.has(keyword) { count += 1 }
  }

  count
}

fn Quotation.is_in(self, phrase: Str) -> Bool { @pieces.all(piece => phrase.contains(piece)) }

fn quotations_in(body: Str) -> List<Quotation> {
  var quotations = List<Quotation>()
  for passage in passages_of(body) {
    match passage {
      // What the quoted post was itself quoting says nothing about whom this one answers.
      :quoted(credit, text) => quotations.push(quotation_of(own_words(text), credit, false))
      :own(text) => for inline in in_quotation_marks(text) {
        if words_of(inline).size >= fewest_inline_words {
          quotations.push(quotation_of(inline, "", true))
        }
      }
    }
  }

  quotations.filter(quotation => not quotation.pieces.is_empty())
}

fn quotation_of(text: Str, credit: Str, is_inline: Bool) -> Quotation {
  var stretches: List<Str> = [text]
  for omission in omissions {
    stretches = stretches.flat_map(it => it.split_text(omission))
  }

  pieces = stretches.map(it => phrase_of(it)).filter(phrase => not phrase.is_blank())
  Quotation { text, credit, pieces, is_inline }
}
