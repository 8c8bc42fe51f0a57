// The open topic, as an outline of replies.
import ../desk
import ../rules/outline { Row }
import ../rules/rails { Rail, rails_of }
import ./post_card { PostCard }

const many_rows = 100

pub view Outline(is_brief: Bool) {
  live rails = rails_of(desk.rows)

  <ol id="outline" class="outline" class.brief={is_brief}>
    // In a long topic, only the rows near the window are drawn.
    if desk.rows.size > many_rows {
      for place, row in desk.rows row_height 120 {
        <OutlineRow row={row} rails={@rails[place]} is_brief={is_brief}/>
      }
    } else {
      for place, row in desk.rows {
        <OutlineRow row={row} rails={@rails[place]} is_brief={is_brief}/>
      }
    }
  </ol>
}

view OutlineRow(row: Row, rails: [Rail], is_brief: Bool) {
  <li aria-level={row.depth + 1} class.doubtful={desk.board.is_doubtful(row.at)}>
    for step, rail in rails key step { <span class="rail {rail.name}"></span> }
    <PostCard at={row.at} is_brief={is_brief}/>
  </li>
}
