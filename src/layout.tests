const header = "main,side,place,seconds,crossover\n"

test "tracks join where the line is single, and at a crossover" {
  line = read(header + "A,,Aby,60,\nB1,B2,,60,\nC1,C2,,60,\nD1,D2,,60,yes\nE,,Eke,60,\n")
  names = ["A", "B1", "B2", "C1", "C2", "D1", "D2", "E"]
  sections = names.map(name => line.section_called(name) else panic("it's in the layout"))
  neighbors =
    sections.map(a => sections.filter(b => are_connected(a, b)).map(b => line.name(b)).join(" "))
  expect neighbors
    == ["B1 B2", "A C1", "A C2", "B1 D1 D2", "B2 D1 D2", "C1 C2 E", "C1 C2 E", "D1 D2"]
  expect line.place_called("Eke") == 4 and line.place_called("E") is none
}

fn mistake_in(rows: Str) -> Text {
  _ = read(header + rows) catch e { return "{e.line}: {e.message}" }
  "none"
}

test mistake_in {
  "A,,Aby,60,\nB,,Bruck,1,no\n"    => "none"
  ""                               => "1: a line needs at least two rows"
  "A,,,60,\nB,,Bruck,60,\n"        => "2: each end of the line needs a place name"
  "A,,Aby,60,\nB,,,60,\n"          => "3: each end of the line needs a place name"
  "A,A,Aby,60,\n"                  => "2: there's already a section called A"
  "A,,Aby,60,\nB,,Aby,60,\n"       => "3: there's already a place called Aby"
  ",A,Aby,60,\n"                   => "2: main is blank"
  "A,,Aby,0,\n"                    => "2: \"0\" isn't a running time in whole seconds, above 0"
  "A,,Aby,60,\nB,,Bruck,60,here\n" => "3: crossover has to be yes, no or blank"
}
