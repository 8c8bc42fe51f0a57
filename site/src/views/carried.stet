// The tag that follows the pointer during a drag, and says what a drop would do.
import ../carry
import ../desk

pub view Carried() {
  if carry.held is some(at) and not carry.branch.is_empty() {
    replies = carry.branch.count(is_in => is_in) - 1
    <div
      class="carried"
      class.refused={carry.outcome is :refused(_)}
      role="status"
      style.--x="{carry.pointer.x}px"
      style.--y="{carry.pointer.y}px"
    >
      <strong>
        {desk.board.post(at).label()}
        if replies > 0 { " and {replies.with_noun("reply", "replies")}" }
      </strong>
      <span>{promise()}</span>
    </div>
  }
}

fn promise() -> Text {
  match (carry.outcome, carry.target) {
    (:refused(refusal), _) => desk.reason_for(refusal)
    (:allowed, some(:post(parent))) => "Put under {desk.board.post(parent).label()}"
    (:allowed, some(:topic(topic))) => "Move to “{desk.board.titles[topic]}”"
    (:allowed, some(:new_topic)) => "Lift out as a new topic"
    else => "Drop on an earlier post, or on a topic"
  }
}
