// Guesses what a post answers when it neither quotes nor names anyone.
import ./clue { Clue }
import ./reading { Reading }

const posts_to_look_back = 12
const afterthought = 5m

// The guess is a recent post by someone else, and above all one that uses the same words.
pub fn guess_from_timing(reading: Reading, earlier: [Reading]) -> Clue? {
  claim (result is none) == earlier.is_empty()
  claim if result is some(clue) { clue.source < earlier.size and clue.basis is :timing }
  claim if earlier.size > 1 { result?.is_doubtful == true }

  if earlier.is_empty() { return none }
  var source: Size = earlier.size - 1
  for at in reverse max(earlier.size - posts_to_look_back, 0)..earlier.size {
    if score(reading, earlier, at) > score(reading, earlier, source) { source = at }
  }

  Clue { source, basis: :timing, is_doubtful: earlier.size > 1 }
}

fn score(reading: Reading, earlier: [Reading], at: Size) -> Int {
  other = earlier[at]
  gap = reading.post.moment - other.post.moment
  posts_between = earlier.size - 1 - at
  is_afterthought = posts_between == 0 and gap <= afterthought
  if other.post.author == reading.post.author and not is_afterthought { return -100 }
  4 * other.count_shared(reading.keywords) - posts_between - min(gap.ms() / 1h.ms(), 6)
}
