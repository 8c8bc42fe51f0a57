import ./helpers { thread_of }

type Style = marked | tagged | copied | copied_with_gap | copied_with_expander

// Quotes some of an earlier post's three lines, in any order. The numbers are wrapped to fit.
data Extract { post: u8, lines: List<u8>, style: Style } where 1 <= lines.size <= 3

// Each of a post's three lines may answer an extract that comes just before it.
type Replies = List<(Extract?, Extract?, Extract?)> where it.size <= 5

fn line(post: Int, number: Int) -> Text { "Line {number} of post {post}." }

fn Extract.written(self, posts: Int) -> Text {
  source = Int(@post) % posts
  words = @lines.map(number => line(source, Int(number) % 3)).join("\n")
  match @style {
    :marked => "Driver{source} said:\n> {words.replace("\n", "\n> ")}\n"
    :tagged => "[quote=Driver{source}]{words}[/quote]"
    :copied => "Driver{source} said:\n{words}\n"
    :copied_with_gap => "Driver{source} said:\n{words}\n\n"
    :copied_with_expander => "Driver{source} said:\n{words}\nClick to expand...\n"
  }
}

test "a post's own words are those that its author wrote, and the rest lead to their authors" (
  replies: Replies,
) {
  var posts: List<Text> = ["Driver0: {[0, 1, 2].map(number => line(0, number)).join("\n")}"]
  for reply in replies {
    at = posts.size
    var body = "", sources = Set<Int>()
    for number, slot in [reply.0, reply.1, reply.2] {
      if slot is some(extract) {
        body.add(extract.written(at))
        sources.add(Int(extract.post) % at)
      }

      body.add("{line(at, number)}\n")
    }

    posts.push("Driver{at}: {body}")
    thread = thread_of(posts.map(post => post[..]))
    own_lines = thread.readings[at].own_text.lines().filter(it => it != "Click to expand...")
    expect own_lines.join("|") == [0, 1, 2].map(number => line(at, number)).join("|")

    quoted = thread.evidence[at].clues.filter(clue => clue.basis is not :timing)
    expect quoted.all(clue => clue.basis is :exact)
    expect Set.of(quoted.map(clue => Int(clue.source))) == sources
  }
}
