// Runs the real main on a simulated machine. The tests here are of its options and exit codes. The
// tests of what it prints are in cases/, which has a file for each subject and uses these helpers.
import server/scenarios { CommandResult, run_command, start_command, write_file }
import ./fixtures { due_at, even_line, short_line, to_carr }

pub const files = "layout timetable records"

// Writes the three files, and then runs the scene. fixtures.tests says how to give spells and rows.
pub fn on_line(layout: Str, spells: [Text], rows: Str, scene: fn()) {
  scenarios.run(main, autostart: false, () => {
    write_file("layout", layout)
    write_file("timetable", fixtures.timetable_text(rows))
    write_file("records", fixtures.records_text(spells.join(",")))
    scene()
  })
}

// Returns one part of the report, without its title.
pub fn printed(title: Str, options: Str = "") -> Text {
  result = run_command("{files} {options}")
  expect result.exit_code == 0 and result.stderr == ""
  (_, some(rest)) = result.stdout.cut_text("{title}\n") else panic("every part is printed")
  paragraphs = rest.split_text("\n\n").list()
  end = paragraphs.find_where(each => is_title(each.lines()[0])) else paragraphs.size
  paragraphs[..end].join("\n\n").trim_end()
}

fn is_title(line: Str) -> Bool { line.bytes.all(c => c is 'A'..='Z' | ' ') }

// Each journey's name and how late it left, and then the departures that weren't seen.
pub fn departures(options: Str = "") -> Text {
  seen = printed("JOURNEYS", options).split_text("\n\n").map(journey => {
    name = journey.cut(',').0
    journey.cut_text("Left ").1.map(rest => "{name} {rest.cut(',').0}") else "{name}"
  })

  "{seen.join(", ")}; not seen: {printed("DEPARTURES NOT SEEN", options)}"
}

// Expects all that --causes prints on the short line.
pub fn expect_causes(spells: [Text], rows: Str, expected: Str, options: Str = "") {
  on_line(short_line, spells, rows, () => {
    expect run_command("{files} --causes {options}")
      == CommandResult { exit_code: 0, stdout: "{expected}\n" }
  })
}

test "each kind of failure has its exit code" with scenarios {
  on_line(even_line, ["Z 0-5"], "", () => {
    expect run_command(files) == CommandResult {
      exit_code: 1,
      stderr: "whowaited: records, line 2: the layout has no section Z\n",
    }

    expect run_command("layout x records")
      == CommandResult { exit_code: 2, stderr: "whowaited: \"x\": no such file or folder\n" }
    expect run_command("layout").exit_code == 2
    expect run_command("{files} --max-delay 9000h").exit_code == 2
  })
}

test "a timetable row that's given twice is refused" with scenarios {
  rows = "101 Aby Carr 07:00, 101 Aby Carr 07:00:00, 103 Aby Carr 08:00"
  on_line(short_line, [to_carr(0), to_carr(60), to_carr(90)], rows, () => {
    expect run_command(files) == CommandResult {
      exit_code: 1,
      stderr: "whowaited: timetable, line 3: 101 is given twice, first on line 2\n",
    }
  })
}

test "--minutes without --causes is a wrong option" with scenarios {
  on_line(short_line, [to_carr(2)], due_at([0]), () => {
    expect run_command("{files} --minutes") == CommandResult {
      exit_code: 2,
      stderr: "whowaited: --minutes is only for use with --causes (see --help)\n",
    }
  })
}

test "a reader that goes away ends the tool with 141" with scenarios {
  on_line(even_line, ["A1 0-5"], "", () => {
    process = start_command(files)
    process.close_output()
    expect process.wait_for_exit(1m) == 141
  })
}
