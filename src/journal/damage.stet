// Telling a write that a crash tore, which is dropped, from damage, which is refused.
part of journal

// What follows each checksum. It can't come inside an entry, where a text's quotes are escaped.
const entry_mark = ` {"at"`

// Each line is synced before the next is written, so a crash can only spoil the last one.
fn may_be_torn(bad_line: [u8], is_last: Bool) -> Bool { is_last and not hides_entry(bad_line) }

// Whether a bad line has a whole entry with its checksum, and more besides than a spoiled newline.
// No torn write looks like that, so it's several lines that have been run together.
fn hides_entry(line: [u8]) -> Bool {
  var from = 0
  while line[from..].find_bytes(entry_mark) is some(found) {
    space = from + found
    from = space + 1
    expected = line.slice(space - checksum_bytes, space) else continue
    (text, _) = line[from..].cut_bytes(entry_mark)

    var sum: u32 = 0
    for at, byte in text {
      sum = crc.crc32(sum, [byte])
      other_bytes = line.size - (checksum_bytes + 1) - (at + 1)
      if byte == '}' and sum.hex(checksum_bytes).bytes == expected and other_bytes > 1 {
        return true
      }
    }
  }

  false
}

fn damaged(file: io.File, line_number: Int) -> error.Error {
  error.other("line {line_number} of {file.name} is damaged")
}
