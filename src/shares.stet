// Divides one train's lateness into shares, one for each original cause.
import sorted { SortedSet }

// Stands for an original cause. Of two equal shares, the one with the lower number counts as
// larger.
pub type RootId = Size

pub data Share { root: RootId, seconds: Int }

pub spec fn has_share(shares: [Share], root: RootId) -> Bool {
  any share in shares { share.root == root }
}

pub type Shares {
  pub readonly total: Int = 0,
  pub readonly sizes: Map<RootId, Int> = Map(),
  // The same shares, largest first. A train that's stabled can collect one from each that goes by.
  order: SortedSet<(Int, RootId)> = SortedSet(),
}
  claim @total == @sizes.values().sum()
  claim every _, seconds in @sizes { seconds > 0 }

pub fn Shares.new() -> Shares { Shares {} }

pub fn Shares.lose(edit self, root: RootId, seconds: Int) {
  require seconds > 0
  claim @total == old @total + seconds
  claim every each, _ in @sizes { each == root or (old @sizes).has(each) }

  @resize(root, (@sizes.get(root) else 0) + seconds)
}

// A gain comes off the smallest shares first. If it's more than they come to, the train is early.
pub fn Shares.gain(edit self, seconds: Int) {
  require seconds >= 0
  claim @total == max(old @total - seconds, 0)
  claim every root, size in @sizes { (old @sizes).get(root) is some(before) and size <= before }

  var left = seconds
  while left > 0 and @total > 0 {
    invariant left >= 0 and @total - left == old @total - seconds

    (_, root) = @order.last() else panic("a late train has a share")
    size = @sizes[root]
    part = min(size, left)
    @resize(root, size - part)
    left -= part
  }
}

// Lists the shares that a wait of this length can copy, largest first. A train that's less late
// than `late` offers none.
pub fn Shares.offer(self, seconds: Int, late: Int) -> List<Share> {
  claim every share in result { @total >= late and @sizes.get(share.root) == share.seconds }

  var offered = List<Share>(), covered = 0
  if @total < late { return offered }
  for (_, root) in @order.iter() {
    if covered >= seconds { break }
    offered.push(Share { root, seconds: @sizes[root] })
    covered += @sizes[root]
  }

  offered
}

// A wait goes to what the other train offered, then to this one's own causes, and then to `root`.
pub fn Shares.wait(edit self, seconds: Int, theirs: [Share], root: RootId, late: Int) {
  require seconds > 0
  claim @total == old @total + seconds
  claim every each, _ in @sizes {
    each == root or (old @sizes).has(each) or has_share(theirs, each)
  }

  var left = seconds
  for share in theirs + @offer(seconds, late) {
    invariant left >= 0 and @total + left == old @total + seconds

    if left == 0 { break }
    part = min(share.seconds, left)
    @lose(share.root, part)
    left -= part
  }

  if left > 0 { @lose(root, left) }
}

fn Shares.resize(edit self, root: RootId, seconds: Int) {
  require seconds >= 0

  if @sizes.swap_remove(root) is some(before) {
    _ = @order.remove((-before, root))
    @total -= before
  }

  if seconds > 0 {
    @sizes[root] = seconds
    _ = @order.add((-seconds, root))
    @total += seconds
  }
}
