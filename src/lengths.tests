// Reads the lengths of time back out of what was printed.

// Reads a word such as "+1h02m05s" or "40s,", or returns none for any other.
pub fn seconds_in(word: Str) -> Int? {
  var total = 0, digits = ""
  for c in word.trim_chars(ascii_set("+-,.")).bytes {
    if c.is_digit() {
      digits.push(c)
    } else {
      unit = match c {
        'h' => 3600
        'm' => 60
        's' => 1
        else => return none
      }

      total += unit * try digits.to_int()
      digits.clear()
    }
  }

  if not digits.is_empty() { return none }
  if word.starts_with("-") { -total } else { total }
}

// The lengths of time on a line, with "early" as a minus and "on time" as 0.
pub fn figures(line: Str) -> List<Int> {
  words = line.replace("on time", "0s").words().map(word => "{word}")
  List.filled_by(words.size, i => i).filter_map(i => {
    seconds = try seconds_in(words[i])
    is_early = not words[i].starts_with("-") and (words.get(i + 1) else "").starts_with("early")
    if is_early { -seconds } else { seconds }
  })
}
