// The open topic, as an outline of replies.
import ../desk
import ../rules/outline { Row }
import ../rules/rails { Rail, rails_of }
import ./post_card { PostCard }

pub view Outline(is_brief: Bool) {
  live rails = rails_of(desk.rows)

  <ol class="outline" class.brief={is_brief}>
    for place, row in desk.rows { <OutlineRow row={row} rails={@rails[place]} is_brief={is_brief}/> }
  </ol>
}

view OutlineRow(row: Row, rails: [Rail], is_brief: Bool) {
  <li aria-level={row.depth + 1} class.doubtful={desk.board.is_doubtful(row.at)}>
    for step, rail in rails key step { <span class="rail {rail.name}"></span> }
    <PostCard at={row.at} is_brief={is_brief}/>
  </li>
}
