// Divides one train's lateness into shares, one for each original cause.
import sorted { SortedSet }

// Stands for an original cause. Of two equal shares, the one with the lower number counts as
// larger.
pub type RootId = Size

pub data Share { root: RootId, seconds: Int }

pub type Shares {
  pub readonly total: Int = 0,
  pub readonly sizes: Map<RootId, Int> = Map(),
  // The same shares, largest first. A train that's stabled can collect one from each that goes by.
  order: SortedSet<(Int, RootId)> = SortedSet(),
}

pub fn Shares.new() -> Shares { Shares {} }

pub fn Shares.lose(edit self, root: RootId, seconds: Int) {
  require seconds > 0

  @resize(root, (@sizes.get(root) else 0) + seconds)
}

// A gain comes off the smallest shares first. If it's more than they come to, the train is early.
pub fn Shares.gain(edit self, seconds: Int) {
  require seconds >= 0

  var left = seconds
  while left > 0 and @total > 0 {
    (_, root) = @order.last() else panic("a late train has a share")
    size = @sizes[root]
    part = min(size, left)
    @resize(root, size - part)
    left -= part
  }
}

// Lists the shares that a wait of this length can copy, largest first. A train that's less late
// than `late` offers none.
pub fn Shares.offer(self, seconds: Int, late: Int) -> List<Share> {
  var offered = List<Share>(), covered = 0
  if @total < late { return offered }
  for (_, root) in @order.iter() {
    if covered >= seconds { break }
    offered.push(Share { root, seconds: @sizes[root] })
    covered += @sizes[root]
  }

  offered
}

// A wait goes to what the other train offered, then to this one's own causes, and then to `root`.
pub fn Shares.wait(edit self, seconds: Int, theirs: [Share], root: RootId, late: Int) {
  require seconds > 0

  var left = seconds
  for share in theirs + @offer(seconds, late) {
    if left == 0 { break }
    part = min(share.seconds, left)
    @lose(share.root, part)
    left -= part
  }

  if left > 0 { @lose(root, left) }
}

fn Shares.resize(edit self, root: RootId, seconds: Int) {
  require seconds >= 0

  if @sizes.swap_remove(root) is some(before) {
    _ = @order.remove((-before, root))
    @total -= before
  }

  if seconds > 0 {
    @sizes[root] = seconds
    _ = @order.add((-seconds, root))
    @total += seconds
  }
}
