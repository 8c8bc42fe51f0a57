// The forum knows nothing of corrections, so its pages are compared with the thread as it was
// pasted: with the forum's times, and in the order that they gave it.
import ./post { Correction, Post }

pub fn as_pasted(posts: [Post]) -> List<Post> {
  claim never panics
  claim result == pasted_order(posts).map(at => posts[at].uncorrected())

  pasted_order(posts).map(at => posts[at].uncorrected())
}

// The posts' positions, in the order that they'd have if no time had been corrected.
pub fn pasted_order(posts: [Post]) -> List<Size> {
  claim never panics
  claim is_order(result, posts.size)

  var order = List<Size>(), corrected = List<(Size, Size)>()
  for at, post in posts {
    if post.correction is some(it) { corrected.push((it.pasted_place, at)) } else { order.push(at) }
  }

  // Only a save that was edited by hand has a place that's past the end.
  for (place, at) in corrected.sorted() { order.insert(min(place, order.size), at) }
  order
}

// It has each position once.
pub spec fn is_order(order: [Size], size: Int) -> Bool {
  order.size == size and (every at in 0..size { order.has(at) }) and every at in 0..size {
    order[at] < size and every other in 0..at { order[other] != order[at] }
  }
}

// The post at this position, with the time that the moderator typed as `text`.
pub fn corrected(posts: [Post], at: Size, text: Str, moment: Moment) -> Post {
  require at < posts.size
  claim never panics
  claim result.uncorrected() == posts[at].uncorrected()
  claim result.moment == moment and result.correction?.text == text

  pasted_place = pasted_order(posts).find(at) else panic("each post has a place")
  pasted_moment = posts[at].uncorrected().moment
  Post { ..posts[at], moment, correction: Correction { text, pasted_moment, pasted_place } }
}
