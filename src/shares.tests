type Sizes = List<(RootId, Int)>

fn shares_of(sizes: Sizes) -> Shares {
  var shares = Shares()
  for (root, seconds) in sizes { shares.lose(root, seconds) }
  shares
}

fn Shares.listed(self) -> Sizes {
  @offer(@total, late: 0).map(each => (each.root, each.seconds))
}

fn after_gain(sizes: Sizes, seconds: Int) -> Sizes {
  var shares = shares_of(sizes)
  shares.gain(seconds)
  shares.listed()
}

// What's left of the wait goes to cause 9.
fn after_wait(own: Sizes, theirs: Sizes, seconds: Int, late: Int = 60) -> Sizes {
  var shares = shares_of(own)
  shares.wait(seconds, shares_of(theirs).offer(seconds, late), root: 9, late)
  shares.listed()
}

test "a cause has one share, however often it comes up" {
  expect shares_of([(1, 30), (2, 40), (1, 20)]).listed() == [(1, 50), (2, 40)]
}

test "a gain comes off the smallest shares first" {
  expect after_gain([(1, 30), (2, 90), (3, 20)], 25) == [(2, 90), (1, 25)]
  expect after_gain([(1, 30), (2, 30)], 10) == [(1, 30), (2, 20)]
}

test "a train that's on time or early has no shares" {
  expect after_gain([(1, 30), (2, 90)], each(120, 121)) == []
}

test "a wait copies the other train's largest shares, then its own, and the rest is new" {
  own: Sizes = [(1, 20), (2, 70)]
  theirs: Sizes = [(3, 40), (4, 100)]
  expect after_wait(own, theirs, 110) == [(4, 100), (2, 70), (1, 20), (3, 10)]
  expect after_wait(own, theirs, 215) == [(2, 140), (4, 100), (3, 40), (1, 25)]
  expect after_wait(own, theirs, 235) == [(2, 140), (4, 100), (1, 40), (3, 40), (9, 5)]
}

test "of equal shares, the earlier cause is copied first" {
  expect after_wait([], [(2, 50), (1, 50)], 60) == [(1, 50), (2, 10)]
}

test "a train's own shares are copied as they stood before the wait" {
  expect after_wait([(1, 60)], [(1, 100)], 500) == [(9, 340), (1, 220)]
  expect after_wait([(1, 59)], [(2, 100)], 500) == [(9, 400), (2, 100), (1, 59)]
}

test "nothing is copied from a train that's less late than --late" {
  expect after_wait([], [(1, 30), (2, 29)], 100) == [(9, 100)]
  expect after_wait([], [(1, 30), (2, 30)], 100) == [(9, 40), (1, 30), (2, 30)]
}
