// The track. The line is a chain of blocks, and a block has one section, or two side by side.
import ./clock { Seconds }
import ./sheet { Mistake, Row }

pub type Track = main | side

// Down is the order in which the layout lists the blocks.
pub table Direction | step: Int {
  down              | 1
  up                | -1
}

pub data Section {
  block: Size,
  track: Track,
  has_points: Bool,  // whether a train can change tracks between this block and the one before
}

pub data Block {
  main: Text,
  side: Text?,
  place: Text?,
  running_time: Seconds,  // from entering this block to entering the next, without stopping
}

pub type Layout {
  pub readonly blocks: List<Block> = [],
  sections: Map<Text, Section> = Map(),
  places: Map<Text, Size> = Map(),
}

pub fn are_connected(a: Section, b: Section) -> Bool {
  (first, second) = if a.block < b.block { (a, b) } else { (b, a) }
  second.block == first.block + 1 and (first.track == second.track or second.has_points)
}

pub fn direction(from_block: Size, to_block: Size) -> Direction {
  if from_block < to_block { :down } else { :up }
}

pub fn Layout.section_called(self, name: Str) -> Section? { try @sections.get(name) }

// Returns the block that has this place's name.
pub fn Layout.place_called(self, name: Str) -> Size? { try @places.get(name) }

pub fn Layout.is_end(self, block: Size) -> Bool { block == 0 or block == @blocks.size - 1 }

pub fn Layout.name(self, section: Section) -> Str {
  match section.track {
    :main => @blocks[section.block].main
    :side => @blocks[section.block].side else panic("a side section comes from a block with one")
  }
}

// The block's place, or else its main section.
pub fn Layout.place_name(self, block: Size) -> Str { @blocks[block].place else @blocks[block].main }

// Reads a row for each block, from one end of the line to the other.
pub fn read(text: Str) -> Layout {
  var layout = Layout {}, last_line = 1
  sheet.each_row(text, ["main", "side", "place", "seconds"], ["crossover"], row => {
    layout.add_block(row)
    last_line = row.line()
  })

  if layout.blocks.size < 2 {
    fail Mistake { line: last_line, message: "a line needs at least two rows" }
  }

  if layout.blocks[layout.blocks.size - 1].place is none {
    fail Mistake { line: last_line, message: unnamed_end }
  }

  layout
}

const unnamed_end = "each end of the line needs a place name"

fn Layout.add_block(edit self, row: Row) {
  index = @blocks.size
  block = read_block(row)
  if block.place is some(place) {
    if @places.has(place) { fail row.mistake("there's already a place called {place}") }
    @places[place] = index
  } else if index == 0 {
    fail row.mistake(unnamed_end)
  }

  // Two tracks always join where the line becomes single.
  is_double = block.side is not none and @blocks.last()?.side is not none
  has_points = has_crossover(row) or not is_double
  @add_section(row, block.main, Section { block: index, track: :main, has_points })
  if block.side is some(side) {
    @add_section(row, side, Section { block: index, track: :side, has_points })
  }

  @blocks.push(block)
}

fn Layout.add_section(edit self, row: Row, name: Str, section: Section) {
  if @sections.has(name) { fail row.mistake("there's already a section called {name}") }
  @sections[name] = section
}

fn read_block(row: Row) -> Block {
  seconds = row.text("seconds")
  if seconds.to_int() is some(number) and number > 0 and Seconds.of(number) is some(running_time) {
    return Block {
      main: row.text("main"),
      side: row.optional("side"),
      place: row.optional("place"),
      running_time,
    }
  }

  fail row.mistake("\"{seconds}\" isn't a running time in whole seconds, above 0")
}

fn has_crossover(row: Row) -> Bool {
  match row.optional("crossover") else "no" {
    "yes" => true
    "no" => false
    else => fail row.mistake("crossover has to be yes, no or blank")
  }
}
