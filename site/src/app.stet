import ./desk
import ./views/outline_view { Outline }

view Page() {
  <main class="topic-0">
    <h2>{desk.board.titles[desk.topic]}</h2>
    <Outline/>
  </main>
}
