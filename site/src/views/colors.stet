const tangent_colors = 6

// The number in a topic's class, such as "topic-2". Only the main topic is green.
pub fn color_of(topic: Size) -> Int {
  if topic == 0 { 0 } else { (topic - 1) % tangent_colors + 1 }
}
