// What it would do to let go of a dragged post somewhere.
import ./board { Board, Refusal, main_topic }

pub type Target = post(Size) | topic(Size) | new_topic
pub type Outcome = allowed | refused(Refusal) | nothing

pub fn outcome_of(board: Board, held: Size, target: Target) -> Outcome {
  match target {
    :post(parent) if parent == held => :nothing
    :post(parent) if parent > held => :refused(:not_earlier)
    :topic(topic) if topic == board.homes[held] => :nothing
    :topic(topic) if held == 0 and topic != main_topic => :refused(:opening_post)
    :new_topic if board.refusal_to_lift(held) is some(refusal) => :refused(refusal)
    else => :allowed
  }
}

// How a target is written in an element's attribute.
pub fn Target.code(self) -> Text {
  match self {
    :post(at) => "post {at}"
    :topic(topic) => "topic {topic}"
    :new_topic => "new"
  }
}

pub fn Target.from_code(code: Str) -> Target? {
  match code.cut(' ') {
    ("post", some(number)) => :post(try Size.of(try number.to_int()))
    ("topic", some(number)) => :topic(try Size.of(try number.to_int()))
    ("new", none) => :new_topic
    else => none
  }
}
