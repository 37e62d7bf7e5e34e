// The format of a line: a checksum, a space and an entry in JSON.
part of journal

const checksum_bytes = 8

const sector_bytes = 512  // Every disk's blocks are a multiple of this.

// Returns an entry's line, without its newline. If that would begin a block, a space moves it on,
// since a new block whose sync has failed stays lost even when it's written again.
fn line_at(start: Size, entry: Entry) -> Text {
  var text = json.encode(entry)
  if (start + checksum_bytes + 1 + text.size) % sector_bytes == 0 {
    text.insert(text.size - 1, " ")
  }

  "{checksum(text)} {text}"
}

fn checksum(text: [u8]) -> Text { crc.crc32(0, text).hex(checksum_bytes) }

// Returns a line's JSON, if it matches its checksum.
fn verified(line: [u8]) -> [u8]? {
  (sum, some(text)) = line.cut(' ') else return none
  if sum == checksum(text).bytes { text } else { none }
}
