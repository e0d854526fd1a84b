// Gives each line with its number, as in "2 text", and marks one that's too long.
fn split(text: Str, chunk_size: Int) -> List<Text> {
  var at = 0, found = List<Text>()
  for_each(
    () => {
      chunk = text.bytes[at..].first_items(chunk_size)
      at += chunk.size
      if chunk.is_empty() { none } else { copy chunk }
    },
    line => {
      found.push(
        "{line.number} {line.bytes.utf8_lossy()}{if line.is_too_long { "..." } else { "" }}"
      )
    },
  )

  found
}

test "line ends, trailing spaces and a byte-order mark are dropped, however the file is chunked" {
  size = each(1, 2, 3, 100)
  expect split("\u{feff}a b  \r\n\r\n  c\t\nd \r", size) == ["1 a b", "2 ", "3   c\t", "4 d"]
  expect split("a\rb\n", size) == ["1 a\rb"]
  expect split("", size) == []
}

test "any number of trailing spaces is ignored" {
  longest = "x".repeat(1000)
  expect split("{longest}{" ".repeat(5000)}\r\ny", 64) == ["1 {longest}", "2 y"]
}

test "nothing is read after a line that's too long, which is cut between two characters" {
  expect split("a\n{"x".repeat(1001)}\nb", 64) == ["1 a", "2 {"x".repeat(1000)}..."]
  expect split("€".repeat(334), 64) == ["1 {"€".repeat(333)}..."]
}

test "a file that never ends is given up at its first line, if that never ends" {
  var count = 0
  for_each(() => List.filled(4096, u8(0)), _ => { count += 1 })
  expect count == 1
}
