// Compares the page with a plain model of the moderator's work, which shares no code with the
// rules.
import random
import test_tabs { BrowserTab, css, open_tab }
import ./helpers { begin_adding, card, link, paste_thread }

with test_tabs

// Each post after the first quotes the one at half its position, until it's edited on the forum or
// a missed post comes in before it.
data Placed {
  mark: Text,
  minute: Int,
  quotes: Int,
  parent: Int?,
  is_chosen: Bool = false,
  is_corrected: Bool = false,
  topic: Int,
}

data Work { posts: List<Placed>, topics: Int }

// The numbers are wrapped to fit the thread.
type Edit =
  | choose(u8, u8)
  | detach(u8)
  | reset(u8)
  | keep(u8)
  | lift(u8)
  | merge(u8)
  | add
  | insert(u8)
  | revise(u8, u8)
  | correct(u8)

type Act = make(Edit) | undo | redo | reload | switch_tabs

// Opening the page is what's slow, so the test takes a few long walks and not many short ones.
fn walk(seed: u64) -> List<Act> {
  var rng = random.new(seed)
  List.filled_by(40, _ => {
    (first, second) = (u8(rng.below(256)), u8(rng.below(256)))
    match rng.below(18) {
      0 | 1 => :make(:choose(first, second))
      2 => :make(:detach(first))
      3 => :make(:reset(first))
      4 => :make(:keep(first))
      5 | 6 => :make(:lift(first))
      7 => :make(:merge(first))
      8 => :make(:add)
      9 | 10 => :undo
      11 | 12 => :redo
      13 => :reload
      14 => :make(:revise(first, second))
      15 => :make(:insert(first))
      16 => :make(:correct(first))
      else => :switch_tabs
    }
  })
}

fn Work.pasted(self) -> Text {
  var text = ""
  for at, post in @posts {
    text.add("Ann - Jan 6, 2027 9:{10 + post.minute}\n")
    if at > 0 { text.add("> word{@posts[post.quotes].mark}\n") }
    text.add("word{post.mark}\n")
  }

  text
}

fn Work.reply_at(self, at: Int, mark: Str, minute: Int) -> Placed {
  Placed { mark, minute, quotes: at / 2, parent: at / 2, topic: @posts[at / 2].topic }
}

fn paste_again(tab: BrowserTab, work: Work) {
  begin_adding(tab, work.pasted())
  tab.click("Add the posts")
}

fn Work.above(self, at: Int) -> Int? {
  parent = try @posts[at].parent
  if @posts[parent].topic == @posts[at].topic { parent } else { none }
}

fn Work.is_within(self, at: Int, root: Int) -> Bool {
  at == root or (@above(at) is some(up) and @is_within(up, root))
}

fn Work.carry(edit self, root: Int, topic: Int) {
  is_carried = List.filled_by(@posts.size, at => @is_within(at, root))
  for at, edit post in @posts {
    if is_carried[at] { post.topic = topic }
  }
}

fn Work.relink(edit self, at: Int, parent: Int?, is_chosen: Bool) {
  if @above(at) is not none and parent is some(source) { @carry(at, @posts[source].topic) }
  @posts[at] = Placed { ..@posts[at], parent, is_chosen }
}

fn Work.shape(self, topic: Int, above: Int?, depth: Int) -> List<Text> {
  var rows = List<Text>()
  for at, post in @posts {
    if post.topic == topic and @above(at) == above {
      rows.push("{"-".repeat(depth)}{post.mark}")
      rows.append(@shape(topic, at, depth + 1))
    }
  }

  rows
}

// Selects any post but the first.
fn pick(tab: BrowserTab, work: Work, number: u8) -> Int {
  at = 1 + Int(number) % (work.posts.size - 1)
  open_topic(tab, work, work.posts[at].topic)
  tab.click(card(at + 1, ".words"))
  at
}

fn open_topic(tab: BrowserTab, work: Work, topic: Int) {
  place = Set.of(work.posts.map(post => post.topic).filter(other => other <= topic)).size
  tab.click(css("nav [role=tab]:nth-of-type({place})"))
}

fn make_edit(tab: BrowserTab, edit work: Work, step: Edit) {
  match step {
    :choose(number, other) => {
      at = pick(tab, work, number)
      tab.type("Find an earlier post", "#{work.posts[Int(other) % at].mark}")
      tab.press("enter")
      work.relink(at, Int(other) % at, true)
    }
    :detach(number) => {
      at = pick(tab, work, number)
      if work.posts[at].parent is none { return }
      tab.click("It isn't a reply")
      work.relink(at, none, true)
    }
    :reset(number) => {
      at = pick(tab, work, number)
      if not work.posts[at].is_chosen { return }
      tab.click("Reset to the guess")
      work.relink(at, work.posts[at].quotes, false)
    }
    :keep(number) => {
      at = pick(tab, work, number)
      tab.press("y")
      work.posts[at].is_chosen = true
    }
    :lift(number) => {
      at = pick(tab, work, number)
      leaves_a_post = any other in 0..work.posts.size {
        work.posts[other].topic == work.posts[at].topic and not work.is_within(other, at)
      }

      tab.press("t")
      if not leaves_a_post { return }
      work.carry(at, work.topics)
      work.topics += 1
    }
    :merge(number) => {
      tangent = work.posts[pick(tab, work, number)].topic
      if tangent == 0 { return }
      tab.click("Merge back")
      parent = work.posts.first_where(post => post.topic == tangent)?.parent
      origin = work.posts[parent else 0].topic
      for edit post in work.posts {
        if post.topic == tangent { post.topic = origin }
      }
    }
    :add => {
      at = work.posts.size
      minute = work.posts[at - 1].minute + 1
      work.posts.push(work.reply_at(at, "{minute + 1}", minute))
      paste_again(tab, work)
    }

    // A missed post has the time of the one after it, so the paste's order decides.
    :insert(number) => {
      at = 1 + Int(number) % (work.posts.size - 1)
      letters = work.posts.count(post => post.mark.to_int() is none)
      for edit post in work.posts {
        if post.quotes >= at { post.quotes += 1 }
        if post.parent is some(parent) and parent >= at { post.parent = parent + 1 }
      }

      work.posts.insert(at, work.reply_at(at, "{Char('A' + letters)}", work.posts[at].minute))
      paste_again(tab, work)
    }

    // An edited post stays in its topic, and keeps a parent that was chosen.
    :revise(number, other) => {
      at = 1 + Int(number) % (work.posts.size - 1)
      if work.posts[at].quotes == Int(other) % at { return }
      work.posts[at].quotes = Int(other) % at
      if not work.posts[at].is_chosen { work.posts[at].parent = Int(other) % at }
      paste_again(tab, work)
    }

    // This one moves no post, since the pastes here have them in the thread's order. Those that do
    // have a model in rules/board.tests.
    :correct(number) => {
      at = pick(tab, work, number)
      if work.posts.get(at + 1)?.minute == work.posts[at].minute { return }
      tab.click("Correct its time")
      tab.type("Date and time", "2027-01-06 09:{10 + work.posts[at].minute}")
      tab.press("enter")
      work.posts[at].is_corrected = true
    }
  }
}

fn expect_shown(tab: BrowserTab, work: Work) {
  expect helpers.topics(tab).size == Set.of(work.posts.map(post => post.topic)).size
  for topic in 0..work.topics {
    if not work.posts.any(post => post.topic == topic) { continue }
    open_topic(tab, work, topic)
    expect helpers.shape(tab) == work.shape(topic, none, 0).join(" ")
    for at, post in work.posts {
      if at == 0 or post.topic != topic { continue }
      expect tab.has_text(card(at + 1, ".stamp"), "(corrected)") == post.is_corrected
      expect link(tab, at + 1) == match post.parent {
        some(parent) => "to #{work.posts[parent].mark} · {if post.is_chosen { "your choice" } else { "quotes it" }}"
        none => "not a reply"
      }
    }
  }
}

test "two tabs show what a plain model does, through edits, Undo and reloads" {
  set_time_limit(120s)
  acts = walk(u64(each(0..10)))
  tabs = [open_tab("/"), open_tab("/")]
  posts = List.filled_by(6, at => Placed {
    mark: "{at + 1}",
    minute: at,
    quotes: at / 2,
    parent: if at > 0 { at / 2 } else { none },
    topic: 0,
  })

  var work = Work { posts, topics: 1 }, past = List<Work>(), future = List<Work>()
  paste_thread(tabs[0], work.pasted())
  tabs[0].reload()

  // Only the tab that made the latest change can undo anything.
  var current = 0, author = 0
  for act in acts {
    tab = tabs[current]
    match act {
      :make(step) => {
        before = copy work
        make_edit(tab, edit work, step)
        if work == before { continue }
        if author != current { past.clear() }
        past.push(before)
        future.clear()
        author = current
      }
      :undo => if author == current and past.pop() is some(earlier) {
        tab.click("Undo")
        future.push(replace(edit work, earlier))
      }
      :redo => if author == current and future.pop() is some(later) {
        tab.click("Redo")
        past.push(replace(edit work, later))
      }
      :reload => {
        tab.reload()
        if author == current {
          past.clear()
          future.clear()
        }
      }
      :switch_tabs => current = 1 - current
    }

    expect_shown(tabs[current], work)
    for number, open in tabs {
      expect open.is_disabled("Undo") == (author != number or past.is_empty())
      expect open.is_disabled("Redo") == (author != number or future.is_empty())
    }
  }

  expect_shown(tabs[1 - current], work)
}
