// A thread's posts in order of time, with what the page can tell about whom each one answers.
// Posts are known by their positions here. To put one among them, the thread is made again.
import ./clue { Clue, strongest }
import ./naming { trace_names }
import ./post { Post }
import ./quoting { is_only_source, trace_quotation }
import ./reading {
  Quotation, Reading, quotes, read_post, says_outright, traces_what_it_quotes, wrote_what_it_says,
}
import ./timing { guess_from_timing }

// `guess` is the strongest of the clues. Only the opening post has none.
pub data Evidence { clues: List<Clue>, guess: Clue? }

pub type OutOfOrder {}

pub type Thread { pub readonly readings: List<Reading>, pub readonly evidence: List<Evidence> }
  claim @evidence.size == @readings.size
  claim every later in 0..@readings.size {
    every earlier in 0..later {
      @readings[earlier].post.moment <= @readings[later].post.moment
    }
  }
  claim every at in 0..@readings.size { points_back(@evidence[at], at) }
  claim every at in 0..@readings.size { admits_doubt(@evidence[at], at) }
  claim every at in 0..@readings.size {
    follows_quotations(@evidence[at], @readings[at], @readings[..at])
  }
  claim every at in 0..@readings.size {
    is_worked_out(@evidence[at], @readings[at], @readings[..at])
  }

// All that's known about a post comes from the post itself and those before it.
spec fn is_worked_out(evidence: Evidence, reading: Reading, earlier: [Reading]) -> Bool {
  read_post(reading.post, earlier) returns _
    and weigh(reading, earlier) returns _
    and (if read_post(reading.post, earlier) returns again { identical(again, reading) })
    and (if weigh(reading, earlier) returns again { identical(again, evidence) })
}

// So the guesses needn't be saved.
pub proof fn posts_decide_guesses(first: Thread, second: Thread, count: Size) {
  require first.posts() == second.posts(), count <= first.size()
  claim identical(first.readings[..count], second.readings[..count])
  claim identical(first.evidence[..count], second.evidence[..count])

  if count > 0 { posts_decide_guesses(first, second, count - 1) }
}

spec fn points_back(evidence: Evidence, at: Int) -> Bool {
  (every clue in evidence.clues { clue.source < at })
    and (if evidence.guess is some(guess) { guess.source < at } else { at == 0 })
}

// A guess from timing or from a loose quotation is never sure, if there's another post to answer.
spec fn admits_doubt(evidence: Evidence, at: Int) -> Bool {
  if at > 1 and evidence.guess is some(guess) and guess.basis is :timing | :loose {
    guess.is_doubtful
  }
}

// If a post has a quotation that just one earlier post could be the source of, the guess is a post
// that it quotes in that way. Every other such post is among its clues.
spec fn follows_quotations(evidence: Evidence, reading: Reading, earlier: [Reading]) -> Bool {
  every quotation in reading.quotations {
    every source in 0..earlier.size {
      if is_only_source(earlier, quotation, source) {
        evidence.guess is some(guess)
          and guess.basis is :exact
          and (any quoted in reading.quotations { is_only_source(earlier, quoted, guess.source) })
          and (any clue in evidence.clues { clue.source == source and clue.basis is :exact })
      }
    }
  }
}

// The rule from end to end. If a reply quotes words that an earlier post says outright, and that no
// other earlier post has, then that post is among its clues, and its guess isn't from timing.
pub proof fn quotation_outweighs_timing(
  thread: Thread,
  reply: Size,
  writer: Size,
  quotation: Quotation,
) {
  require writer < reply < thread.size(), not quotation.pieces.is_empty()
  require any passage in thread.readings[reply].passages {
    quotes(passage, quotation, thread.readings[..reply])
  }

  require says_outright(thread.readings[writer].passages, quotation, thread.readings[..writer])
  require every at in 0..reply { at == writer or not thread.readings[at].has(quotation) }

  claim thread.evidence[reply].guess is some(guess) and guess.basis is :exact
  claim any clue in thread.evidence[reply].clues { clue.source == writer and clue.basis is :exact }

  wrote_what_it_says(thread.readings[writer].post, thread.readings[..writer], quotation)
  prove is_only_source(thread.readings[..reply], quotation, writer)
  traces_what_it_quotes(thread.readings[reply].post, thread.readings[..reply], quotation, writer)
  prove thread.readings[reply].quotations.has(quotation)
}

pub fn Thread.new() -> Thread {
  claim result.readings.is_empty()

  Thread { readings: [], evidence: [] }
}

pub fn Thread.of_posts(posts: [Post]) -> Thread {
  proved require posts.is_sorted_by(post => post.moment)
  claim never panics
  claim result.posts() == posts

  var thread = Thread()
  for post in posts {
    thread.add(post) catch _ { panic("the posts are in order of time") }
  }

  thread
}

pub fn Thread.size(self) -> Size { @readings.size }
pub fn Thread.post(self, at: Size) -> read Post { @readings[at].post }
pub fn Thread.posts(self) -> List<Post> { @readings.map(reading => reading.post) }

// A post that's older than the last one is refused, since others might have been answering it.
pub fn Thread.add(edit self, post: Post) {
  claim fails == ((old @readings).last() is some(last) and post.moment < last.post.moment)
  claim if fails { identical(self, old self) } else { @posts() == old @posts() + [post] }

  if @readings.last() is some(last) and post.moment < last.post.moment { fail OutOfOrder {} }
  reading = read_post(post, @readings)
  @evidence.push(weigh(reading, @readings))
  @readings.push(reading)
}

fn weigh(reading: Reading, earlier: [Reading]) -> Evidence {
  claim never panics
  claim terminates
  claim points_back(result, earlier.size) and admits_doubt(result, earlier.size)
  claim follows_quotations(result, reading, earlier)

  var clues = reading.quotations.filter_map(quotation => trace_quotation(quotation, earlier))

  // Naming someone adds nothing if the post quotes them too.
  quoted = clues.map(clue => earlier[clue.source].post.author)
  named = trace_names(reading, earlier)
  clues.append(named.filter(clue => not quoted.has(earlier[clue.source].post.author)))
  if guess_from_timing(reading, earlier) is some(clue) { clues.push(clue) }
  Evidence { guess: strongest(clues), clues }
}
