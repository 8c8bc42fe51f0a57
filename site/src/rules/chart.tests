import ./helpers { board_of, post_of }

test "dots run across in order of time, each in its topic's lane, and lines join the right ones" {
  var board = board_of([0, 0])
  board.add(post_of("Bob: > word1\nYes.\n> word2\nNo.", 3))
  _ = board.lift_out(2, "Pie")
  chart = chart_of(board)
  expect chart.height == 132.0
  expect chart.dots.map(dot => dot.text()) == ["12.5,57", "37.5,57", "62.5,114", "87.5,57"]
  expect chart.lines.map(line => "{line.stroke.name}: {line.path}") == [
    "sure: M 12.5,57 C 15,31 35,31 37.5,57",
    "sure: M 12.5,57 C 17.5,80 57.5,80 62.5,114",
    "sure: M 37.5,57 C 42.5,24 82.5,24 87.5,57",
    "aside: M 62.5,114 C 65,91 85,91 87.5,57",
  ]
}
