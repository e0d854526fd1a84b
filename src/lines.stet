// Splits a file into lines as it's read, in a small amount of memory however large the file is.

// No line of a maze file needs even a third of this. Trailing spaces don't count.
pub const max_bytes = 1000

// `number` counts every line, from 1. If a line is too long, `bytes` has only its beginning.
pub data Line { number: Size, bytes: [u8], is_too_long: Bool }

const padding = ascii_set(" \r")
const byte_order_mark = "\u{feff}"

// Passes on each line without its ending or trailing spaces, up to the first that's too long.
pub fn for_each<E>(next_chunk: fn() -> List<u8>? fails E, handle: fn(Line) fails E) {
  var number = 1, kept = List<u8>()
  while next_chunk() is some(chunk) {
    for byte in chunk {
      if byte == '\n' {
        handle(Line { number, bytes: trimmed(kept), is_too_long: false })
        kept.clear()
        number += 1
      } else if kept.size < max_bytes {
        kept.push(byte)
      } else if not padding.has(byte) {
        handle(Line { number, bytes: trimmed(kept).trim_partial_char(), is_too_long: true })
        return
      }
    }
  }

  if not kept.is_empty() {
    handle(Line { number, bytes: trimmed(kept), is_too_long: false })
  }
}

// Any line may begin with a byte-order mark, since files can be joined.
fn trimmed(bytes: [u8]) -> [u8] {
  line = bytes.trim_end_chars(padding)
  line.strip_prefix(byte_order_mark) else line
}
