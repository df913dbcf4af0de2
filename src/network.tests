test nearest {
  0    => 0
  28   => 0
  29   => 0
  30   => 1
  89   => 1
  150  => 3
  6574 => 110
}

// Rounds a total, and then the parts of it.
fn with_total(parts: [Int]) -> List<Int> {
  flows: List<Flow> = [Flow { from: 0, to: 1, seconds: parts.sum() }]
  balance(flows + parts.map(seconds => Flow { from: 1, to: 0, seconds }))
}

test "the parts that are nearest to half a minute give way to their total" {
  expect with_total([150, 28]) == [3, 3, 0]
  expect with_total([100, 91, 100]) == [5, 2, 1, 2]
  expect with_total([20, 25, 120]) == [3, 0, 1, 2]
}

test "of equal parts, a later one is never the larger" {
  expect with_total([90, 90]) == [3, 2, 1]
  expect with_total([20, 20, 20]) == [1, 1, 0, 0]
}

type Line = u8 where it < 3
type Cell { row: Line, column: Line, seconds: u8 }

// The total goes to each row, through the cells to the columns, and back.
fn grid(cells: [Cell]) -> List<Flow> {
  var flows: List<Flow> = [Flow { from: 0, to: 1, seconds: cells.sum(cell => Int(cell.seconds)) }]
  for line in 0..3 {
    row = cells.filter(cell => cell.row == line).sum(cell => Int(cell.seconds))
    column = cells.filter(cell => cell.column == line).sum(cell => Int(cell.seconds))
    flows.push(Flow { from: 1, to: 2 + line, seconds: row })
    flows.push(Flow { from: 5 + line, to: 0, seconds: column })
  }

  flows + cells.map(cell => Flow { from: 2 + cell.row, to: 5 + cell.column, seconds: cell.seconds })
}

fn is_balanced(flows: [Flow], minutes: [Int]) -> Bool {
  var spare = [0; 8]
  for i, flow in flows {
    spare[flow.from] -= minutes[i]
    spare[flow.to] += minutes[i]
  }

  spare.all(each => each == 0)
}

fn worst_error(flows: [Flow], minutes: [Int]) -> Int {
  List.filled_by(flows.size, i => (60 * minutes[i] - flows[i].seconds).abs()).max() else 0
}

test "a grid adds up both ways, and is rounded to the nearest if that does" (cells: List<Cell>) {
  flows = grid(cells)
  minutes = balance(flows)
  plain = flows.map(flow => (flow.seconds + 30) / 60)
  expect is_balanced(flows, minutes) and worst_error(flows, minutes) < 60
  expect minutes[0] == plain[0]
  if is_balanced(flows, plain) { expect minutes == plain }
}

test "no other rounding that adds up has a smaller worst error" (cells: [Cell; 6]) {
  flows = grid(cells)
  found = balance(flows)
  for ups in 0..1 << (flows.size - 1) {
    var other: List<Int> = [found[0]]
    for i, flow in flows[1..] { other.push(flow.seconds / 60 + ((ups >> i) & 1)) }
    if is_balanced(flows, other) {
      expect worst_error(flows, other) >= worst_error(flows, found)
    }
  }
}
