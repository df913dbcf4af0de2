// Rounds the flows of time through a network to whole minutes, so that each node still balances.

// A figure in a network, where as much time goes into each node as comes out of it. The nodes are
// numbered from 0.
pub data Flow { from: Size, to: Size, seconds: Int }

// These are the seconds rounded up or down. A whole number of minutes can only stay as it is.
pub spec fn is_rounded(minutes: Int, seconds: Int) -> Bool { (60 * minutes - seconds).abs() < 60 }

// Half a minute goes up.
pub fn nearest(seconds: Int) -> Int {
  claim -30 < 60 * result - seconds <= 30

  (seconds + 30).floor_div(60)
}

type Network {
  flows: [Flow],
  minutes: List<Int>,          // for each flow
  spare: List<Int>,            // for each node, the minutes that go in less those that come out
  touching: List<List<Size>>,  // and the flows that it may round the other way
}
  claim @minutes.size == @flows.size
  claim every i, flow in @flows { is_rounded(@minutes[i], flow.seconds) }

// Returns each flow's minutes, with as many going into each node as come out. They're the nearest
// if that balances, and the first flow's always are. Such a rounding is known to exist for every
// network, but it takes a search to find one.
pub fn balance(flows: [Flow]) -> List<Int> {
  claim result.size == flows.size
  claim every i, flow in flows { is_rounded(result[i], flow.seconds) }

  var network = Network(flows)

  // Allowing a second more at a time keeps the worst error as small as it can be.
  for max_error in 30..60 {
    while network.spare.any(each => each > 0) and network.pass_on_spare(max_error) {}
  }

  network.minutes
}

fn Network.new(flows: [Flow]) -> Network {
  var nodes = 0
  for flow in flows { nodes = max(nodes, max(flow.from, flow.to) + 1) }

  minutes = flows.map(flow => nearest(flow.seconds))
  var spare = List.filled(nodes, 0), touching = List.filled(nodes, List<Size>())
  for i, flow in flows {
    spare[flow.from] -= minutes[i]
    spare[flow.to] += minutes[i]
  }

  // Of equal flows, the first is the first to go up, and the last is the first to go down.
  for i in 1..flows.size { touching[flows[i].from].push(i) }
  for i in reverse 1..flows.size { touching[flows[i].to].push(i) }
  Network { flows, minutes, spare, touching }
}

// Where a node's spare minute would go if a flow were rounded the other way. That's on along one
// that goes up, or back along one that goes down.
fn Network.across(self, node: Size, index: Size, max_error: Int) -> Size? {
  flow = @flows[index]
  error = 60 * @minutes[index] - flow.seconds
  if 60 - error.abs() > max_error { return none }
  (from, to) = if error < 0 { (flow.from, flow.to) } else { (flow.to, flow.from) }
  if from == node { to } else { none }
}

// How few flows it takes to bring a spare minute to each node.
fn Network.distances(self, max_error: Int) -> List<Int?> {
  var distances: List<Int?> = List.filled(@spare.size, none), queue = Deque<(Size, Int)>()
  for node, spare in @spare {
    if spare > 0 { queue.push_back((node, 0)) }
  }

  while queue.pop_front() is some((node, distance)) {
    if distances[node] is not none { continue }
    distances[node] = distance
    for index in @touching[node] {
      if @across(node, index, max_error) is some(next) { queue.push_back((next, distance + 1)) }
    }
  }

  distances
}

// Moves spare minutes by the shortest ways to nodes that lack them, and says whether any moved.
// This is a round of Dinic's algorithm, which tries each flow only once from each end.
fn Network.pass_on_spare(edit self, max_error: Int) -> Bool {
  distances = @distances(max_error)
  var tried = List.filled(@spare.size, 0), has_moved = false
  for start in 0..@spare.size {
    var path: List<Size> = [start]
    while @spare[start] > 0 and path.last() is some(node) {
      if @spare[node] < 0 {
        for each in path[..path.size - 1] { @round_other_way(@touching[each][tried[each]]) }
        path.truncate(1)
        has_moved = true
      } else if @touching[node].get(tried[node]) is some(index) {
        if @across(node, index, max_error) is some(next) and distances[next] == path.size {
          path.push(next)
        } else {
          tried[node] += 1
        }
      } else {
        _ = path.pop()
        if path.last() is some(before) { tried[before] += 1 }
      }
    }
  }

  has_moved
}

fn Network.round_other_way(edit self, index: Size) {
  flow = @flows[index]
  change = (flow.seconds - 60 * @minutes[index]).sign()
  @minutes[index] += change
  @spare[flow.from] -= change
  @spare[flow.to] += change
}
