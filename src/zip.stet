// Takes one file out of a zip, and leaves the others packed.
must not panic

import crc
import cursor { Cursor }
import ./inflate { inflate }

pub type ZipError =
  | cut_off
  | corrupt
  | wrong_checksum
  | missing
  | too_large
  | unsupported  // It has a password, or is neither stored nor deflated.

const file_mark = "PK\u{3}\u{4}"
const entry_mark = "PK\u{1}\u{2}"
const end_mark = "PK\u{5}\u{6}"
const zip64_locator_mark = "PK\u{6}\u{7}"

// This includes a zip that's cut off inside its first mark.
pub fn is_zip(contents: [u8]) -> Bool {
  start = contents.first_items(4)
  start.size >= 2 and (file_mark.starts_with(start) or end_mark.starts_with(start))
}

pub fn unpack(zip: [u8], name: Str, max_size: Size) -> List<u8> fails ZipError {
  claim if succeeds { result.size <= max_size }

  entry = find_entry(directory_of(zip), name) catch cursor.Error(_) { fail ZipError.corrupt }
  if entry.size > max_size { fail ZipError.too_large }
  if entry.has_password { fail ZipError.unsupported }

  packed = packed_bytes(zip, entry) catch cursor.Error(_) { fail ZipError.corrupt }
  contents: List<u8> = match entry.method {
    0 => packed
    8 => inflate(packed, entry.size) catch _ { fail ZipError.corrupt }
    else => fail ZipError.unsupported
  }

  if contents.size != entry.size { fail ZipError.corrupt }
  if crc.crc32(0, contents) != entry.checksum { fail ZipError.wrong_checksum }
  contents
}

// The list of files. It's found from the end record, after which only a comment may come.
fn directory_of(zip: [u8]) -> [u8] {
  for at in reverse max(zip.size - 0x10000 - 22, 0)..zip.size {
    if zip[at..].starts_with(end_mark) {
      return directory_before(zip, at) catch _ { continue }
    }
  }

  fail ZipError.cut_off
}

// Fails if the mark at `end` is just part of a comment or a sound.
fn directory_before(zip: [u8], end: Size) -> [u8] {
  var record = cursor_at(zip, end + 12), record_at = end
  var size = u64(record.le32()), start = u64(record.le32())
  _ = record.bytes(record.le16())
  if end >= 20 and zip[end - 20..].starts_with(zip64_locator_mark) {
    record = cursor_at(zip, end - 12)
    record_at = size_of(record.le64())
    record = cursor_at(zip, record_at + 40)
    size = record.le64()
    start = record.le64()
  }

  if size_of(start) + size_of(size) != record_at { fail ZipError.corrupt }
  record = cursor_at(zip, size_of(start))
  record.bytes(size_of(size))
}

data Entry {
  has_password: Bool,
  method: u16,
  checksum: u32,
  packed_size: Size,
  size: Size,
  start: Size,
}

// Two files with the name are refused, since either might be the one that Scratch opens.
fn find_entry(directory: [u8], name: Str) -> Entry {
  var input = cursor.new(directory), found: Entry? = none
  while not input.is_at_end() {
    fixed = input.bytes(46)
    if not fixed.starts_with(entry_mark) { fail ZipError.corrupt }
    is_wanted = input.bytes(fixed.load_le16(28)) == name.bytes
    extras = input.bytes(fixed.load_le16(30))
    _ = input.bytes(fixed.load_le16(32))
    if not is_wanted { continue }
    if found is not none { fail ZipError.corrupt }

    var wide = cursor.new(zip64_numbers(extras))
    found = Entry {
      has_password: fixed.load_le16(8) & 1 == 1,
      method: fixed.load_le16(10),
      checksum: fixed.load_le32(16),
      size: widened(fixed.load_le32(24), edit wide),
      packed_size: widened(fixed.load_le32(20), edit wide),
      start: widened(fixed.load_le32(42), edit wide),
    }
  }

  found else fail ZipError.missing
}

fn zip64_numbers(extras: [u8]) -> [u8] {
  var input = cursor.new(extras)
  while input.remaining() >= 4 {
    kind = input.le16()
    field = input.bytes(input.le16())
    if kind == 1 { return field }
  }

  []
}

// The largest number means that the real one is the next of the entry's zip64 numbers.
fn widened(number: u32, edit wide: Cursor) -> Size {
  size_of(if number == u32.max_value() { wide.le64() } else { u64(number) })
}

fn packed_bytes(zip: [u8], entry: Entry) -> [u8] {
  var input = cursor_at(zip, entry.start)
  fixed = input.bytes(30)
  if not fixed.starts_with(file_mark) { fail ZipError.corrupt }
  _ = input.bytes(Int(fixed.load_le16(26)) + fixed.load_le16(28))
  input.bytes(entry.packed_size)
}

fn cursor_at(zip: [u8], at: Int) -> Cursor {
  var input = cursor.new(zip)
  _ = input.bytes(at)
  input
}

fn size_of(number: u64) -> Size { Size.of(number) else fail ZipError.corrupt }
