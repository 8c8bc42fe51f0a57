// A thread as the moderator has arranged it: whom each post answers, and which topic it's in.
// A topic is known by its position in `titles`, and one that has no posts isn't shown.
import json { Json }
import ./as_pasted { corrected }
import ./post { Post }
import ./thread { Thread }

pub const main_topic: Size = 0

// What the moderator has said about a post's parent.
pub type Choice = inferred | beneath(Size) | unattached
Choice is Json

pub type Refusal = not_earlier | opening_post | whole_topic

// Why a post can't be given a time. A reply would come before the parent that was chosen for it, or
// a post that's outside the main topic would open the thread.
pub type Clash = before_parent(reply: Size, parent: Size) | opens_thread(Size)

pub type Board {
  // The steps of Undo share the thread.
  pub readonly thread: Frozen<Thread>,
  pub readonly choices: List<Choice>,
  // Each post's topic. There's one number for each post, so it can't be in two topics, or in none.
  pub readonly homes: List<Size>,
  pub readonly titles: List<Text>,
}
  claim fits(@thread.readings.size, @choices, @homes, @titles.size)
  // Only a new choice replaces a choice. Revising or correcting may give it another position.
  claim every method except [choose, reparent, place_beneath, revise, correct_time] {
    @choices.starts_with(old @choices)
  }
  // No post is ever dropped, and only revising or correcting changes one.
  claim every method { @homes.size >= old @homes.size }
  claim every method except [revise, correct_time] {
    @thread.posts().starts_with((old @thread).posts())
  }
  // Only adding, revising or correcting posts changes the thread, and so the guesses.
  claim every method except [add, add_all, revise, correct_time] { identical(@thread, old @thread) }
  // Only renaming a topic changes its title.
  claim every method except [rename] { @titles.starts_with(old @titles) }

pub fn fits(posts: Size, choices: [Choice], homes: [Size], topics: Size) -> Bool {
  choices.size == posts
    and homes.size == posts
    and topics > 0
    and (every at in 0..posts { homes[at] < topics and is_possible(choices[at], at) })
    and (posts == 0 or homes[0] == main_topic)
}

fn is_possible(choice: Choice, at: Int) -> Bool {
  if choice is :beneath(parent) { parent < at } else { true }
}

pub fn Board.new(title: Str) -> Board {
  Board { thread: Frozen.of(Thread()), choices: [], homes: [], titles: [title] }
}

// Returns none if the arrangement can't be one of this thread.
pub fn Board.restore(
  take thread: Thread,
  choices: [Choice],
  homes: [Size],
  titles: [Text],
) -> Board? {
  claim (result is not none) == fits(thread.readings.size, choices, homes, titles.size)
  claim if result is some(board) {
    board.thread.posts() == thread.posts()
      and board.choices == choices
      and board.homes == homes
      and board.titles == titles
  }

  if not fits(thread.size(), choices, homes, titles.size) { return none }
  Board { thread: Frozen.of(thread), choices, homes, titles }
}

pub fn Board.size(self) -> Size {
  claim result == @thread.readings.size

  @homes.size
}

pub fn Board.positions(self) -> List<Size> { List.filled_by(@size(), at => Size(at)) }

pub fn Board.post(self, at: Size) -> read Post {
  require at < @size()
  claim result == @thread.posts()[at]

  @thread.readings[at].post
}

pub fn Board.parent(self, at: Size) -> Size? {
  require at < @size()
  claim if result is some(parent) { parent < at and @post(parent).moment <= @post(at).moment }
  claim if @choices[at] is :beneath(chosen) { result == chosen }
  claim if @choices[at] is :unattached { result is none }
  claim if @choices[at] is :inferred { result == @thread.evidence[at].guess?.source }

  match @choices[at] {
    :beneath(parent) => parent
    :unattached => none
    :inferred => @thread.evidence[at].guess?.source
  }
}

// The post that this one is shown beneath. That's its parent, if they're in the same topic.
pub fn Board.above(self, at: Size) -> Size? {
  require at < @size()
  claim every other in 0..@size() {
    (result == other) == (@parent(at) == other and @homes[other] == @homes[at])
  }

  parent = try @parent(at)
  if @homes[parent] == @homes[at] { parent } else { none }
}

pub fn Board.is_doubtful(self, at: Size) -> Bool {
  require at < @size()
  claim if @choices[at] is not :inferred { not result }
  claim if at > 1 and @choices[at] is :inferred and @thread.evidence[at].guess is some(guess) {
    result or guess.basis is not :timing | :loose
  }

  @choices[at] is :inferred and @thread.evidence[at].guess?.is_doubtful == true
}

pub fn Board.count_in(self, topic: Size) -> Size { @homes.count(home => home == topic) }

// The topics that have posts, with the main one first.
pub fn Board.topics(self) -> List<Size> {
  claim every topic: Size {
    result.count(it => it == topic) == if @homes.has(topic) { 1 } else { 0 }
  }

  var topics = List<Size>()
  for topic in 0..@titles.size {
    invariant every other: Size {
      topics.count(it => it == other) == if other < topic and @homes.has(other) { 1 } else { 0 }
    }

    if @homes.has(topic) { topics.push(topic) }
  }

  topics
}

// For each post, whether it's `root` or is shown somewhere beneath it.
pub fn Board.branch(self, root: Size) -> List<Bool> {
  require root < @size()
  claim result.size == @size()
  claim every at in 0..@size() {
    result[at] == (at == root or (@above(at) is some(up) and result[up]))
  }

  claim every at in 0..@size() {
    if result[at] { at >= root and @homes[at] == @homes[root] }
  }

  var branch = List<Bool>()
  for at in 0..@size() {
    branch.push(at == root or (@above(at) is some(up) and branch[up]))
  }

  branch
}

pub fn Board.branch_size(self, root: Size) -> Size { @branch(root).count(is_in => is_in) }

// A new post joins the topic of the post that it seems to answer.
pub fn Board.add(edit self, post: Post) {
  claim fails == (old @size() > 0 and post.moment < (old self).post(old @size() - 1).moment)
  claim if succeeds { @thread.posts() == (old @thread).posts() + [post] }
  claim @homes.starts_with(old @homes)
  claim if succeeds { has_joined(self, old @size()) }

  @thread.edit_value(thread => thread.add(post))
  guess = @thread.evidence[@homes.size].guess
  @homes.push(if guess is some(clue) { @homes[clue.source] } else { main_topic })
  @choices.push(:inferred)
}

pub fn Board.add_all(edit self, posts: [Post]) {
  claim never panics
  claim if succeeds { @thread.posts() == (old @thread).posts() + posts }
  claim @homes.starts_with(old @homes)

  // It takes any posts that are in order, and no older than its last.
  claim if posts.is_sorted_by(post => post.moment)
      and (posts.is_empty()
        or old @size() == 0
        or (old self).post(old @size() - 1).moment <= posts[0].moment) {
    succeeds
  }

  for post in posts { @add(post) }
}

// Takes another version of each post, with any new ones among them, and makes the guesses afresh.
// `places` has the position that each of the board's posts now has.
pub fn Board.revise(edit self, posts: [Post], places: [Size]) {
  require places.size == @size(), are_places(places, posts.size)
  claim never panics
  claim succeeds == posts.is_sorted_by(post => post.moment)
  claim if fails { identical(self, old self) } else { @thread.posts() == posts }
  claim if succeeds { keeps_work(old self, self, places) }
  claim if succeeds {
    every at in 0..posts.size { places.has(at) or has_joined(self, at) }
  }

  // Posts that only come after the thread's change none of its guesses.
  var thread: Thread = if posts.starts_with(@thread.posts()) { copy @thread } else { Thread() }
  for at in thread.size()..posts.size {
    invariant thread.posts() == posts[..at]

    thread.add(posts[at])
  }

  var choices = List<Choice>(), homes = List<Size>(), was: Size = 0
  for at, evidence in thread.evidence {
    invariant was <= places.size and (was == places.size or at <= places[was])
    invariant choices.size == at and homes.size == at
    invariant every it in 0..at { homes[it] < @titles.size and is_possible(choices[it], it) }
    invariant at == 0 or homes[0] == main_topic
    invariant every it in 0..was {
      places[it] < at
        and homes[places[it]] == @homes[it]
        and choices[places[it]] == moved(@choices[it], places)
    }

    invariant every it in 0..at {
      places.has(it)
        or (choices[it] is :inferred
          and if thread.evidence[it].guess is some(clue) { homes[it] == homes[clue.source] })
    }

    if places.get(was) == at {
      choices.push(moved(@choices[was], places))
      homes.push(@homes[was])
      was += 1
    } else {
      choices.push(:inferred)
      homes.push(if evidence.guess is some(clue) { homes[clue.source] } else { main_topic })
    }
  }

  self = Board { thread: Frozen.of(thread), choices, homes, titles: @titles }
}

fn moved(choice: Choice, places: [Size]) -> Choice {
  if choice is :beneath(parent) { :beneath(places[parent]) } else { choice }
}

// The positions rise, and are within a thread of this size.
pub fn are_places(places: [Size], size: Size) -> Bool {
  claim result == every later in 0..places.size {
    places[later] < size and every earlier in 0..later { places[earlier] < places[later] }
  }

  places.all(place => place < size) and every at in 1..places.size { places[at - 1] < places[at] }
}

// Each post is in the topic that it was in, and a chosen parent is the same post.
spec fn keeps_work(before: Board, after: Board, places: [Size]) -> Bool {
  every at in 0..before.size() {
    after.homes[places[at]] == before.homes[at] and match before.choices[at] {
      :beneath(parent) => after.choices[places[at]] == :beneath(places[parent])
      else => after.choices[places[at]] == before.choices[at]
    }
  }
}

// The post has no chosen parent, and is shown beneath its guess.
spec fn has_joined(board: Board, at: Size) -> Bool {
  at < board.size()
    and board.choices[at] is :inferred
    and board.above(at) == board.thread.evidence[at].guess?.source
}

// Gives a post the time that the moderator typed as `text`, and makes the guesses afresh. Returns
// the post's new position.
pub fn Board.correct_time(edit self, at: Size, text: Str, moment: Moment) -> Size {
  require at < @size()
  claim never panics
  claim fails == would_clash(old self, at, moment)
  claim if fails { identical(self, old self) }
  claim if succeeds { result < @size() and @size() == old @size() }

  // The post has the new time, and is after each other post that isn't later.
  claim if succeeds {
    @post(result).moment == moment and @post(result).correction == text
  }

  claim if succeeds {
    every later in result + 1..@size() { @post(later).moment > moment }
  }

  // Nothing else about it changes. The other posts are as they were, and in the same order.
  claim if succeeds {
    spec was = (old self).post(at)
    @post(result) == Post { ..was, moment, correction: text, pasted: @post(result).pasted }
      and @post(result).uncorrected() == was.uncorrected()
  }

  claim if succeeds {
    every other in 0..@size() {
      other == at or @post(shifted(other, at, result)) == (old self).post(other)
    }
  }

  claim if succeeds {
    keeps_work(old self, self, (old self).places_after(at, result))
  }

  to = @place_at(at, moment)
  if @clash(at, to) is some(clash) { fail clash }

  post = corrected(@thread.posts(), at, text, moment)
  self = @with_post_moved(at, to, post)
  to
}

// What a correction would break, if it took a post from one position to another.
fn Board.clash(self, from: Size, to: Size) -> Clash? {
  require from < @size(), to < @size()
  claim (result is none) == can_move(self, from, to)

  for reply, choice in @choices {
    if choice is :beneath(parent) and shifted(parent, from, to) >= shifted(reply, from, to) {
      return :before_parent(reply, parent)
    }
  }

  opening = shifted(0, to, from)
  if @homes[opening] == main_topic { none } else { :opens_thread(opening) }
}

spec fn can_move(board: Board, from: Size, to: Size) -> Bool {
  board.homes[shifted(0, to, from)] == main_topic and every reply in 0..board.size() {
    if board.choices[reply] is :beneath(parent) {
      shifted(parent, from, to) < shifted(reply, from, to)
    }
  }
}

// The board with `post` in place of the one at `from`, and moved to its place in time.
fn Board.with_post_moved(self, from: Size, to: Size, post: Post) -> Board {
  proved require from < @size(), to < @size(), can_move(self, from, to)
  proved require is_place_at(self, from, to, post.moment)
  claim never panics
  claim result.size() == @size() and result.titles == @titles and result.post(to) == post
  claim every at in 0..@size() {
    at == from or result.post(shifted(at, from, to)) == @post(at)
  }

  claim keeps_work(self, result, @places_after(from, to))

  (places, origins) = (@places_after(from, to), @places_after(to, from))
  posts: List<Post> = origins.map(was => if was == from { copy post } else { copy @post(was) })
  prove posts.is_sorted_by(it => it.moment)
  choices = origins.map(was => moved(@choices[was], places))
  homes = origins.map(was => @homes[was])
  prove fits(posts.size, choices, homes, @titles.size)
  Board { thread: Frozen.of(Thread.of_posts(posts)), choices, homes, titles: copy @titles }
}

spec fn would_clash(board: Board, at: Size, moment: Moment) -> Bool {
  (board.choices[at] is :beneath(parent) and moment < board.post(parent).moment)
    or (any reply in 0..board.size() {
      board.choices[reply] == :beneath(at) and board.post(reply).moment <= moment
    })
    or (board.homes[at] != main_topic and moment < board.post(0).moment)
    or (at == 0
      and board.size() > 1
      and board.homes[1] != main_topic
      and board.post(1).moment <= moment)
}

// The position that a post would have at this moment.
fn Board.place_at(self, at: Size, moment: Moment) -> Size {
  require at < @size()
  claim result < @size() and is_place_at(self, at, result, moment)

  end = @thread.readings.find_where(it => it.post.moment > moment) else @size()
  if end > at { end - 1 } else { end }
}

spec fn is_place_at(board: Board, from: Size, to: Size, moment: Moment) -> Bool {
  every other in 0..board.size() {
    other == from or (shifted(other, from, to) < to) == (board.post(other).moment <= moment)
  }
}

// Each post's position once one of them has gone from one position to another.
fn Board.places_after(self, from: Size, to: Size) -> List<Size> {
  require from < @size(), to < @size()

  List.filled_by(@size(), at => shifted(at, from, to))
}

fn shifted(at: Size, from: Size, to: Size) -> Size {
  if at == from { return to }
  if from < at <= to { return at - 1 }
  if to <= at < from { at + 1 } else { at }
}

// So no post is lost by a correction, and the others keep their order.
pub proof fn shifting_keeps_order(first: Size, second: Size, from: Size, to: Size) {
  require first < second
  claim shifted(from, from, to) == to and shifted(first, from, to) != shifted(second, from, to)
  claim first == from or second == from or shifted(first, from, to) < shifted(second, from, to)
}

// Records whom a post answers, and leaves it in its topic.
pub fn Board.choose(edit self, at: Size, choice: Choice) {
  require at < @size()
  claim never panics
  claim fails == (choice is :beneath(parent) and parent >= at)
  claim if fails { identical(self, old self) } else { has_chosen(old self, self, at, choice) }
  claim @homes == old @homes

  if not is_possible(choice, at) { fail Refusal.not_earlier }
  @choices[at] = choice
}

// Makes a post a reply to another, and takes its branch to that one's topic.
pub fn Board.place_beneath(edit self, at: Size, parent: Size) {
  require at < @size(), parent < @size()
  claim never panics
  claim fails == (parent >= at)
  claim if fails {
    identical(self, old self)
  } else {
    has_chosen(old self, self, at, :beneath(parent))
  }

  claim if succeeds {
    @above(at) == parent and has_moved(old self, self, at, old @homes[parent])
  }

  @choose(at, :beneath(parent))
  @move_branch(at, @homes[parent])
}

// A post that sits beneath its parent follows the new one. One that heads a branch stays where it
// is, or correcting a tangent's first link would undo the tangent.
pub fn Board.reparent(edit self, at: Size, choice: Choice) {
  require at < @size()
  claim never panics
  claim fails == (choice is :beneath(parent) and parent >= at)
  claim if fails { identical(self, old self) } else { has_chosen(old self, self, at, choice) }
  claim if succeeds {
    spec topic = if old @above(at) is not none and @parent(at) is some(parent) {
      (old @homes)[parent]
    } else {
      (old @homes)[at]
    }

    has_moved(old self, self, at, topic)
  }

  // Correcting a link never parts a post from its parent, and never moves an earlier post.
  claim if old @above(at) is not none { @above(at) == @parent(at) }
  claim @homes[..at] == (old @homes)[..at]

  is_nested = @above(at) is not none
  @choose(at, choice)
  if is_nested and @parent(at) is some(parent) { @move_branch(at, @homes[parent]) }
}

spec fn has_chosen(before: Board, after: Board, at: Size, choice: Choice) -> Bool {
  after.choices.size == before.choices.size and every other in 0..before.choices.size {
    after.choices[other] == if other == at { choice } else { before.choices[other] }
  }
}

// Moves a post, with all that's beneath it, to a topic. Its parent stays its parent.
pub fn Board.move_branch(edit self, root: Size, topic: Size) {
  require root < @size(), topic < @titles.size
  claim never panics
  claim fails == (root == 0 and topic != main_topic)
  claim if fails { identical(self, old self) } else { has_moved(old self, self, root, topic) }
  claim @choices == old @choices and @titles == old @titles
  claim @homes[..root] == (old @homes)[..root]

  if root == 0 and topic != main_topic { fail Refusal.opening_post }
  branch = @branch(root)
  @homes = List.filled_by(@size(), at => if branch[at] { topic } else { @homes[at] })
}

// No answer is stranded: each other post goes where the post above it goes, and one with no post
// above it stays.
spec fn has_moved(before: Board, after: Board, root: Size, topic: Size) -> Bool {
  after.size() == before.size() and after.homes[root] == topic and every at in 0..before.size() {
    at == root
      or after.homes[at]
        == if before.above(at) is some(up) { after.homes[up] } else { before.homes[at] }
  }
}

// Makes a post and all that's beneath it a new topic, which is returned.
pub fn Board.lift_out(edit self, root: Size, title: Str) -> Size {
  require root < @size()
  claim never panics
  claim fails == (old @refusal_to_lift(root) is not none)
  claim if fails { identical(self, old self) } else { has_moved(old self, self, root, result) }
  claim if succeeds { not (old @homes).has(result) and @titles[result] == title }

  if @refusal_to_lift(root) is some(refusal) { fail refusal }
  @titles.push(title)
  @move_branch(root, @titles.size - 1)
  @titles.size - 1
}

pub fn Board.refusal_to_lift(self, root: Size) -> Refusal? {
  require root < @size()
  claim never panics
  claim (result == :opening_post) == (root == 0)

  // Any other post can be lifted out, if that leaves a post behind.
  claim if root > 0 {
    (result is none)
      == any at in 0..@size() { @homes[at] == @homes[root] and not @branch(root)[at] }
  }

  if root == 0 { return :opening_post }
  if @branch_size(root) == @count_in(@homes[root]) { :whole_topic } else { none }
}

// Puts all of a topic's posts in another.
pub fn Board.merge(edit self, topic: Size, into: Size) {
  require topic != main_topic, into < @titles.size
  claim never panics
  claim @homes == (old @homes).map(home => if home == topic { into } else { home })

  for edit home in @homes {
    if home == topic { home = into }
  }
}

// A blank title is ignored.
pub fn Board.rename(edit self, topic: Size, title: Str) {
  require topic < @titles.size
  claim never panics
  claim @homes == old @homes
  claim @titles
    == if title.is_blank() { old @titles } else { (old @titles).with_item_at(topic, title.trim()) }

  if not title.is_blank() { @titles[topic] = title.trim() }
}
