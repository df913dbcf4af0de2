fn names(text: Str) -> List<Text> {
  var found = List<Text>()
  each_row(text, ["name"], ["note"], row => found.push(row.text("name")))
  found
}

test "columns come in any order and case, and cells are trimmed" {
  expect names("\u{feff}Note, Name\r\nx, Aby \r\n\r\n,\"Bruck, East\"\r\n")
    == ["Aby", "Bruck, East"]
}

test "a mistake names its line" {
  expect names("") fails Mistake { line: 1, message: "there's no column called name" }
  expect names("name,notes\n") fails Mistake { line: 1, .. }
  expect names("name,note\na,\n\n,x\n") fails Mistake { line: 4, message: "name is blank" }
  expect names("name\na\nb,c\n") fails Mistake { line: 3, .. }
  expect names("name\na\u{1b}[2J\n") fails Mistake {
    line: 2,
    message: "name has a control character in it",
  }
}
