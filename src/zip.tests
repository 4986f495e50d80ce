import codec

// Python made these zips. In each, the file "b" holds this.
const greeting = "kia ora, kia ora"

const stored = """
  UEsDBBQAAAAAAAAAKF7+ahCKBAAAAAQAAAAFAAAAYS53YXZtZW93UEsDBBQAAAAAAAAAKF5Ej8KAEAAAABAAAAABAAAAYmtp
  YSBvcmEsIGtpYSBvcmFQSwECFAMUAAAAAAAAAChe/moQigQAAAAEAAAABQAAAAAAAAAAAAAAgAEAAAAAYS53YXZQSwECFAMU
  AAAAAAAAACheRI/CgBAAAAAQAAAAAQAAAAAAAAAAAAAAgAEnAAAAYlBLBQYAAAAAAgACAGIAAABWAAAAAAA=
  """

// This has its sizes after the file, and a comment that looks like the end of a zip.
const streamed = """
  UEsDBBQACAAIAAAAKF4AAAAAAAAAAAAAAAABAAAAYsvOTFTIL0rUUciGMABQSwcIRI/CgA0AAAAQAAAAUEsBAhQDFAAIAAgA
  AAAoXkSPwoANAAAAEAAAAAEAAAAAAAAAAAAAAIABAAAAAGJQSwUGAAAAAAEAAQAvAAAAPAAAABYAUEsFBgAAAAAAAAAAAAAA
  AAAAAAAAAA==
  """

const zip64 = """
  UEsDBC0AAAAIAAAAKF7+ahCK//////////8BABQAYQEAEAAEAAAAAAAAAAYAAAAAAAAAy03NLwcAUEsDBC0AAAAIAAAAKF5E
  j8KA//////////8BABQAYgEAEAAQAAAAAAAAAA0AAAAAAAAAy85MVMgvStRRyIYwAFBLAQItAy0AAAAIAAAAKF7+ahCK////
  //////8BABQAAAAAAAAAAACAAQAAAABhAQAQAAQAAAAAAAAABgAAAAAAAABQSwECLQMtAAAACAAAACheRI/CgP//////////
  AQAcAAAAAAAAAAAAgAH/////YgEAGAAQAAAAAAAAAA0AAAAAAAAAOQAAAAAAAABQSwYGLAAAAAAAAAAtAC0AAAAAAAAAAAAC
  AAAAAAAAAAIAAAAAAAAAjgAAAAAAAAB5AAAAAAAAAFBLBgcAAAAABwEAAAAAAAABAAAAUEsFBgAAAAACAAIAjgAAAHkAAAAA
  AA==
  """

fn sample(base64: Str) -> List<u8> {
  codec.from_base64_wrapped(base64) else panic("a sample isn't base64")
}

test "a file is found by its name, unless it's too large" {
  zip = sample(each(stored, streamed, zip64))
  expect is_zip(zip)
  expect unpack(zip, "b", greeting.size).utf8() == greeting
  expect unpack(zip, "b", greeting.size - 1) fails ZipError.too_large
  expect unpack(zip, "c", 99) fails ZipError.missing
}

test "a zip that's cut off anywhere is refused" {
  zip = sample(each(stored, streamed, zip64))
  for size in 2..zip.size {
    expect is_zip(zip[..size])
    expect unpack(zip[..size], "b", 99) fails ZipError.cut_off
  }
}

test "a changed bit never gives other contents" {
  zip = sample(each(stored, streamed, zip64))
  for bit in 0..8 * zip.size {
    var changed = copy zip
    changed[bit / 8] ^= u8(1 << (bit % 8))
    contents = unpack(changed, "b", 99) catch _ { continue }
    expect contents.utf8() == greeting
  }
}

test "only the wanted file's checksum is looked at" {
  expect unpack(sample(stored).replace("meow", "woof"), "b", 99).utf8() == greeting
  expect unpack(sample(stored).replace("ora", "oha"), "b", 99) fails ZipError.wrong_checksum
}
