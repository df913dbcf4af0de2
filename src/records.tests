fn read_rows(rows: Str) -> Log {
  line = layout.read("main,side,place,seconds\nA,,Aby,60\nB,,Bruck,60\n")
  read("time,section,state\n{rows}", line)
}

// Takes records such as "5 A occupied, 9 A clear", whose times are in seconds.
fn paired(changes: Str) -> Text {
  rows = changes.split(',').map(change => {
    words = change.words().list()
    "1970-01-01 00:00:{words[0].pad_start(2, '0')},{words[1]},{words[2]}\n"
  })

  log = read_rows(rows.join(""))
  spells = log.occupations.map(each => {
    start = if each.is_initial { "" } else { "{each.start}" }
    end = match each.end {
      :cleared(time) => "{time}"
      :unrecorded => "?"
      :still_occupied => ""
    }

    "{["A", "B"][each.section.block]} {start}-{end}"
  })

  (spells + log.repeats.map(record => "repeat at {record.time}")).join(", ")
}

test "records are paired, in whatever order they come" {
  expect paired("1 A occupied, 5 B occupied, 7 A clear, 9 B clear") == "A 1-7, B 5-9"
  expect paired("9 B clear, 7 A clear, 5 B occupied, 1 A occupied") == "A 1-7, B 5-9"
  expect paired("1 B occupied, 1 A occupied") == "B 1-, A 1-"
  expect read_rows("").occupations.is_empty()
}

test "a section whose first record is a clear was occupied from the start" {
  expect paired("1 B occupied, 4 A clear") == "A -4, B 1-"
}

test "a lost record is noticed" {
  expect paired("1 A occupied, 5 A occupied, 9 A clear") == "A 1-?, A 5-9, repeat at 5"
  expect paired("1 A occupied, 5 A clear, 9 A clear") == "A 1-5, repeat at 9"
}

test "changes within one second are taken in the order that makes sense" {
  expect paired("1 A occupied, 5 A occupied, 5 A clear, 9 A clear") == "A 1-5, A 5-9"
  expect paired("1 A occupied, 2 A clear, 5 A clear, 5 A occupied") == "A 1-2, A 5-5"
  expect paired("1 A occupied, 1 A occupied, 5 A clear, 5 A clear") == "A 1-5"
  expect paired("1 A occupied, 1 A clear, 1 A occupied, 5 A clear") == "A 1-5"
}

test "each occupation is linked to its section's one before and after" {
  rows = ["00:01,A,occupied", "00:02,B,occupied", "00:03,A,clear", "00:04,A,Occupied"]
  log = read_rows(rows.map(row => "1970-01-01 {row}\n").join(""))
  expect log.occupations.map(each => (each.id, each.previous, each.next))
    == [(0, none, 2), (1, none, none), (2, 0, none)]
}

test "an unknown section, state or time is a mistake" {
  expect read_rows("2027-01-08 07:00,Z,clear") fails sheet.Mistake {
    line: 2,
    message: "the layout has no section Z",
  }

  expect read_rows("2027-01-08 07:00,A,free") fails sheet.Mistake {
    line: 2,
    message: "state has to be occupied or clear",
  }

  expect read_rows("07:00,A,clear") fails sheet.Mistake {
    line: 2,
    message: "\"07:00\" isn't a time like 2027-01-08 07:05:30",
  }
}
