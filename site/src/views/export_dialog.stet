// The finished topics, to copy or download.
import browser
import icons { Icon }
import widgets/dialog { Dialog }
import widgets/tabs { Panel, Tabs }
import widgets/toasts
import ../desk
import ../rules/transcript { Format, all_transcripts, transcript_of }
import ../rules/words { phrase_of }

var is_open = false
var format = Format.plain

pub fn open() { @is_open = true }

pub view ExportDialog() {
  if @is_open {
    <Dialog class="wide-dialog" aria-label="Export" on.close={@is_open = false}>
      <Transcripts/>
    </Dialog>
  }
}

view Transcripts() {
  var wanted = desk.topic
  live topic = if desk.topics.has(@wanted) { @wanted } else { desk.topic }
  live transcript = transcript_of(desk.board, @topic, @format)

  <div class="export">
    <header>
      <h2>"Export"</h2>
      <div class="segmented" role="group" aria-label="Format">
        for choice in Format.all {
          <button aria-pressed={@format == choice} on.click={@format = choice}>
            {choice.label}
          </button>
        }
      </div>
    </header>
    <Tabs
      id="exported"
      aria-label="Topic to export"
      items={desk.topics}
      selected={@topic}
      on.select={@wanted = value}
    >
      view label(it) { {desk.board.titles[it]} }
    </Tabs>
    <Panel id="exported" class="sheet" key={@topic}><pre>{@transcript}</pre></Panel>
    <footer>
      <small>
        if not desk.doubts.is_empty() {
          "{desk.doubts.size.with_noun("link is", "links are")} still in doubt, and marked “probably”."
        }
      </small>
      <button class="ghost" on.click={@is_open = false}>"Done"</button>
      <button on.click={download()}><Icon name={icons.download}/>"Download all"</button>
      <button class="primary" on.click={copy_topic(@transcript)}>
        <Icon name={icons.clipboard_copy}/>"Copy this topic"
      </button>
    </footer>
  </div>
}

action copy_topic(transcript: Text) {
  skip if running

  if await Clipboard.write(transcript) {
    toasts.show("Copied.", kind: :success, duration: 2s)
  } else {
    toasts.show("This browser wouldn't copy it. Select the text, or download it.", kind: :warning)
  }
}

fn download() {
  name = phrase_of(desk.board.titles[0], ignores_apostrophes: false)
    .first_chars(60)
    .trim()
    .replace(" ", "-")
  file_name = "{if name.is_empty() { "thread" } else { name }}.{@format.extension}"
  Files.download(File([all_transcripts(desk.board, @format)], file_name))
}
