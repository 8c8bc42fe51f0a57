// Lays out the map of the thread. Time runs across it, and each topic has a lane.
import ./board { Board }
import ./pointer { answered_by }

// `x` is a percentage of the map's width, and `y` is in pixels.
pub data Point { x: F64, y: F64 }
pub data Lane { key topic: Size, y: F64 }

// A line to a parent is sure or doubtful. An aside leads to another post that a reply answers.
pub type Stroke = sure | doubtful | aside
pub data Line { source: Size, reply: Size, stroke: Stroke, path: Text }

pub data Chart { height: F64, lanes: List<Lane>, dots: List<Point>, lines: List<Line> }

const usual_height = 132.0
const narrowest_lane = 30.0
const bottom_margin = 18.0

pub fn chart_of(board: Board) -> Chart {
  topics = board.topics()
  lane_height = max((usual_height - bottom_margin) / F64(max(topics.size, 1)), narrowest_lane)
  lanes = List.filled_by(topics.size, lane => Lane {
    topic: topics[lane],
    y: lane_height * F64(lane + 1),
  })

  dots = board.positions().map(at => {
    lane = lanes.first_where(it => it.topic == board.homes[at]) else panic("each topic has a lane")
    Point { x: 100.0 * (F64(at) + 0.5) / F64(board.size()), y: lane.y }
  })

  lines = board.positions().flat_map(reply => answered_by(board, reply).map(source => {
    path = curve(dots[source], dots[reply], reply - source, lane_height)
    Line { source, reply, stroke: stroke_of(board, reply, source), path }
  }))

  Chart { height: lane_height * F64(topics.size) + bottom_margin, lanes, dots, lines }
}

fn stroke_of(board: Board, reply: Size, source: Size) -> Stroke {
  if board.parent(reply) != source { return :aside }
  if board.is_doubtful(reply) { :doubtful } else { :sure }
}

// A longer arc is taller, so that it clears those inside it, but it stays in its lane.
fn rise(distance: Int, lane_height: F64) -> F64 {
  lane_height * (0.3 + 0.95 * F64(distance) / (F64(distance) + 5.0))
}

// An arc within a lane, or a crossing that runs between the lanes to miss their dots. Both are one
// cubic curve, so that the browser can animate one into the other.
fn curve(from: Point, to: Point, distance: Int, lane_height: F64) -> Text {
  y = if from.y == to.y {
    to.y - rise(distance, lane_height)
  } else {
    to.y + lane_height * (if from.y < to.y { -0.6 } else { 0.6 })
  }

  inset = (to.x - from.x) * 0.1
  (first, second) = (Point { x: from.x + inset, y }, Point { x: to.x - inset, y })
  "M {from.text()} C {first.text()} {second.text()} {to.text()}"
}

fn Point.text(self) -> Text { "{@x.to_fixed(3).without_trailing_zeros()},{@y.to_fixed(0)}" }
