import ./helpers { board_of, post_of }

// 0 ─ 1 ─ 2 ─ 5
//   │   └ 4
//   └ 3
fn example() -> Board { board_of([0, 1, 0, 1, 2]) }

test "a tangent takes its answers with it, and keeps its parent" {
  var board = example()
  expect board.lift_out(1, "Chains") == 1
  expect board.homes == [0, 1, 1, 0, 1, 1]
  expect board.parent(1) == 0 and board.above(1) is none
}

test "answers that were moved elsewhere stay there" {
  var board = example()
  _ = board.lift_out(2, "Pie")
  _ = board.lift_out(1, "Chains")
  expect board.homes == [0, 2, 1, 0, 2, 1]
}

test "the opening post and a whole topic can't be lifted out" {
  var board = example()
  _ = board.lift_out(1, "Chains")
  expect board.lift_out(0, "All") fails Refusal.opening_post
  expect board.move_branch(0, 1) fails Refusal.opening_post
  expect board.lift_out(1, "Again") fails Refusal.whole_topic
  expect board.titles == ["Main", "Chains"]
}

test "a post can't go beneath itself or a later one" {
  var board = example()
  expect board.place_beneath(2, each(2, 3)) fails Refusal.not_earlier
}

test "a nested post follows its new parent, and a tangent's first post doesn't" {
  var board = example()
  _ = board.lift_out(2, "Pie")
  board.reparent(2, :beneath(0))
  board.reparent(4, :beneath(2))
  expect board.homes == [0, 0, 1, 0, 1, 1]
}

test "a post that's given back to the page's guess follows it, and one that's detached stays" {
  var board = example()
  _ = board.lift_out(3, "Parking")
  board.place_beneath(4, 3)
  var detached = copy board
  detached.reparent(4, :unattached)
  board.reparent(4, :inferred)
  expect detached.homes == [0, 0, 0, 1, 1, 0] and board.homes == [0, 0, 0, 1, 0, 0]
}

test "a choice outlasts moves and new posts, until it's taken back" {
  var board = example()
  board.place_beneath(5, 3)
  topic = board.lift_out(5, "Parking")
  board.add(post_of("Bob: > word5", 6))
  expect board.parent(5) == 3 and board.homes[6] == topic
  board.merge(topic, main_topic)
  expect board.parent(5) == 3 and board.topics() == [main_topic]
  board.reparent(5, :inferred)
  expect board.parent(5) == 2
}

test "posts that come in among the others join their parents, and leave topics and choices alone" {
  var board = example()
  board.place_beneath(5, 3)
  _ = board.lift_out(3, "Parking")
  var posts = board.thread.posts()
  posts.insert(4, post_of("Bob: > word3", 3))
  posts.insert(0, post_of("Bob: Hello.", 0))
  board.revise(posts, [1, 2, 3, 4, 6, 7])
  expect board.homes == [0, 0, 0, 0, 1, 1, 0, 1]
  expect board.positions().map(at => board.parent(at)) == [none, 0, 1, 2, 1, 4, 2, 4]
  expect board.choices.count(it => it is not :inferred) == 1 and board.choices[7] == :beneath(4)
}
