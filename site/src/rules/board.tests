import ./helpers { Step, board_after, board_of, post_of }

// 0 ─ 1 ─ 2 ─ 5
//   │   └ 4
//   └ 3
fn example() -> Board { board_of([0, 1, 0, 1, 2]) }

test "a tangent takes its answers with it, and keeps its parent" {
  var board = example()
  expect board.lift_out(1, "Chains") == 1
  expect board.homes == [0, 1, 1, 0, 1, 1]
  expect board.parent(1) == 0 and board.above(1) is none
}

test "answers that were moved elsewhere stay there" {
  var board = example()
  _ = board.lift_out(2, "Pie")
  _ = board.lift_out(1, "Chains")
  expect board.homes == [0, 2, 1, 0, 2, 1]
}

test "the opening post and a whole topic can't be lifted out" {
  var board = example()
  _ = board.lift_out(1, "Chains")
  expect board.lift_out(0, "All") fails Refusal.opening_post
  expect board.move_branch(0, 1) fails Refusal.opening_post
  expect board.lift_out(1, "Again") fails Refusal.whole_topic
  expect board.titles == ["Main", "Chains"]
}

test "a post can't go beneath itself or a later one" {
  var board = example()
  expect board.place_beneath(2, each(2, 3)) fails Refusal.not_earlier
}

test "a nested post follows its new parent, and a tangent's first post doesn't" {
  var board = example()
  _ = board.lift_out(2, "Pie")
  board.reparent(2, :beneath(0))
  board.reparent(4, :beneath(2))
  expect board.homes == [0, 0, 1, 0, 1, 1]
}

test "a post that's given back to the page's guess follows it, and one that's detached stays" {
  var board = example()
  _ = board.lift_out(3, "Parking")
  board.place_beneath(4, 3)
  var detached = copy board
  detached.reparent(4, :unattached)
  board.reparent(4, :inferred)
  expect detached.homes == [0, 0, 0, 1, 1, 0] and board.homes == [0, 0, 0, 1, 0, 0]
}

test "a choice outlasts moves and new posts, until it's taken back" {
  var board = example()
  board.place_beneath(5, 3)
  topic = board.lift_out(5, "Parking")
  board.add(post_of("Bob: > word5", 6))
  expect board.parent(5) == 3 and board.homes[6] == topic
  board.merge(topic, main_topic)
  expect board.parent(5) == 3 and board.topics() == [main_topic]
  board.reparent(5, :inferred)
  expect board.parent(5) == 2
}

test "posts that come in among the others join their parents, and leave topics and choices alone" {
  var board = example()
  board.place_beneath(5, 3)
  _ = board.lift_out(3, "Parking")
  var posts = board.thread.posts()
  posts.insert(4, post_of("Bob: > word3", 3))
  posts.insert(0, post_of("Bob: Hello.", 0))
  board.revise(posts, [1, 2, 3, 4, 6, 7])
  expect board.homes == [0, 0, 0, 0, 1, 1, 0, 1]
  expect board.positions().map(at => board.parent(at)) == [none, 0, 1, 2, 1, 4, 2, 4]
  expect board.choices.count(it => it is not :inferred) == 1 and board.choices[7] == :beneath(4)
}

// The posts are ten minutes apart.
fn minute(count: Int) -> Moment { Moment.from_ms(0) + 1m * count }

fn numbers(board: Board) -> List<Int> { board.thread.posts().map(post => post.number) }

test "a corrected post goes in at its time, after any others of that time" {
  (at, minutes, order) = each(
    (1, 35, [1, 3, 4, 2, 5, 6]),
    (1, 30, [1, 3, 4, 2, 5, 6]),
    (4, 10, [1, 2, 5, 3, 4, 6]),
    (4, -1, [5, 1, 2, 3, 4, 6]),
    (0, 50, [2, 3, 4, 5, 6, 1]),
    (2, 20, [1, 2, 3, 4, 5, 6]),
  )
  var board = example()
  to = board.correct_time(at, "then", minute(minutes))
  expect numbers(board) == order and order[to] == at + 1
  expect board.post(to).time_shown() == "then (corrected)"
}

test "a correction leaves topics and choices with their posts, and the guesses are made afresh" {
  var board = example()
  board.place_beneath(5, 3)
  _ = board.lift_out(3, "Parking")
  expect board.correct_time(2, "then", minute(60)) == 5
  expect board.homes == [0, 0, 1, 0, 1, 0] and board.choices[4] == :beneath(2)
  expect board.correct_time(3, "then", minute(5)) == 1
  expect numbers(board) == [1, 5, 2, 4, 6, 3] and board.parent(1) == 0 and board.parent(4) == 3
}

test "a correction can't put a reply before its chosen parent, from either end" {
  var board = example()
  board.place_beneath(4, 2)
  expect board.correct_time(4, "then", minute(19)) fails Clash.before_parent(4, 2)
  expect board.correct_time(2, "then", minute(40)) fails Clash.before_parent(4, 2)
  expect board.correct_time(4, "then", minute(20)) == 3 and board.parent(3) == 2
}

test "a correction can't have a tangent's post open the thread" {
  var board = example()
  _ = board.lift_out(1, "Chains")
  expect board.correct_time(4, "then", minute(-1)) fails Clash.opens_thread(4)
  expect board.correct_time(0, "then", minute(10)) fails Clash.opens_thread(1)
  expect board.correct_time(4, "then", minute(0)) == 1
}

// A post as the moderator knows it. `chosen` is its chosen parent's number.
data Known { number: Int, moment: Moment, words: Text, topic: Size, chosen: Int? }

fn known_of(board: Board) -> List<Known> {
  board.positions().map(at => {
    post = board.post(at)
    chosen = if board.choices[at] is :beneath(parent) {
      some(board.post(parent).number)
    } else {
      none
    }

    Known {
      number: post.number,
      moment: post.moment,
      words: post.body,
      topic: board.homes[at],
      chosen,
    }
  })
}

test "a correction does what a plain sort does, unless that would break a rule" (
  steps: List<Step>,
  corrections: List<(u8, u8)>,
) {
  var board = board_after(steps)
  for (pick, fives) in corrections.first_items(6) {
    (at, moment, before) = (pick % board.size(), minute(5 * (Int(fives % 16) - 1)), known_of(board))
    var posts = copy before
    post = posts.remove(at)
    posts.push(Known { ..post, moment })
    posts.sort_by(it => it.moment)
    is_allowed = posts[0].topic == 0 and every it in 0..posts.size {
      posts[it].chosen is none or posts[..it].any(other => other.number == posts[it].chosen)
    }

    _ = board.correct_time(at, "then", moment) catch _ { at }
    expect known_of(board) == if is_allowed { posts } else { before }
  }
}
