// Dragging a post. Nothing changes until it's dropped, so a drag that's cut short leaves no trace.
import browser
import extra/sortable/dragging
import ./desk
import ./rules/drop { Outcome, Target, outcome_of }

pub var held: Size? = none
pub var target: Target? = none

live drag = dragging.drag<Size>(
  on.lift: lift(value),
  on.follow: aim(),
  on.drop: put_down(),
  on.cancel: let_go(),
)

// Which posts are being carried. It's empty while none is.
pub live branch: List<Bool> = if @held is some(at) and at < desk.board.size() {
  desk.board.branch(at)
} else {
  []
}

pub live pointer = @drag.pointer

pub live outcome: Outcome = if @held is some(at)
    and @target is some(place)
    and not @branch.is_empty() {
  outcome_of(desk.board, at, place)
} else {
  :nothing
}

// Call this from `on.pointerdown`. A finger has to rest before it lifts a post, unless it's on a
// grip.
pub fn press(at: Size, event: PointerEvent, is_on_grip: Bool = false) {
  @drag.begin(at, event.handle, on_handle: is_on_grip)
}

pub fn is_carried(at: Size) -> Bool { @branch.get(at) == true }
pub fn is_too_late(at: Size) -> Bool { @held is some(root) and at > root and not is_carried(at) }
pub fn would_take(place: Target) -> Bool { @target == place and @outcome is :allowed }

fn reader() -> HTMLElement? { document.get_element_by_id("reader")?.as<HTMLElement>() }

fn lift(at: Size) {
  @held = at
  if reader() is some(element) { @drag.capture_in(element) }
  aim()
}

fn aim() {
  element = document.element_from_point(@drag.pointer.x, @drag.pointer.y)?.closest("[data-drop]")
  @target = if element?.get_attribute("data-drop") is some(code) {
    Target.from_code(code)
  } else {
    none
  }
}

fn put_down() {
  (at, place, is_ignored) = (copy @held, copy @target, @outcome is :nothing)
  let_go()
  if not is_ignored and at is some(root) and place is some(chosen) { desk.drop(root, chosen) }
}

pub fn cancel() {
  if @held is none { return }
  @drag.stop()
  let_go()
}

fn let_go() {
  @held = none
  @target = none
}

task scroll_while_held {
  run while @held is not none

  var last_frame = await Window.next_frame()
  loop {
    now = await Window.next_frame()

    // The map and the topics are beyond the outline's edge, and reaching for them mustn't scroll
    // it.
    is_over_outline =
      document.element_from_point(@drag.pointer.x, @drag.pointer.y)?.closest("#reader") is not none
    if is_over_outline and reader() is some(element) {
      @drag.scroll_near_edges(element, now - last_frame)
    }

    last_frame = now
    aim()
  }
}

// Undo or another tab may change the board in the middle of a drag.
task let_go_after_change {
  restart on desk.board

  cancel()
}
