import codec

fn unpacked(base64: Str, size: Size) -> List<u8> {
  inflate(codec.from_base64_wrapped(base64) else panic("a sample isn't base64"), size)
}

// zlib packed these samples.
test "stored, fixed and own codes are all unpacked, to just the size that's given" {
  squares = """
    FY3RFQAhCMNW6QiWqyj7L3bxqw8awpIVjdyqra+VUUfX8lpykQktxIDA1Cbv6KvAcw2XkDfaNdqn1XBNHubD/tIP3PTz
    cuiFwUbl53Qh9/e+5L3b5R8=
    """
  long = """
    7d0xAQAgDAMwRSjrg4UJwNXwtQdcJEaSrnTtexYAAAAAAAAAAAAAAAAAAAAAAAAAAAAAAAAAAAAAAADAkx+hDw==
    """
  (packed, text): (Text, Text) = each(
    ("AwA=", ""),
    ("AQcA+P9LaWEgb3Jh", "Kia ora"),
    ("ys5MVAAAAAD//8svStRRyIYwAA==", "kia ora, kia ora"),
    (squares, List.filled_by(40, i => "{i * i}").join(" ")),
    (long, "kākāpō{"-".repeat(32000)}kākāpō"),
  )
  expect unpacked(packed, text.size).utf8() == text
  expect unpacked(packed, each(text.size + 1, max(text.size / 2, 1))) fails Corrupt {}
}

test "any bytes are unpacked or refused" (packed: List<u8>, size: u16) {
  _ = inflate(packed, size) catch _ {}
}

test "an unknown kind of block, a copy from before the start and a wrong length are refused" {
  packed: List<u8> = each([0x07], [0x03, 0x02, 0x00], [0x01, 0x03, 0x00, 0x00, 0x00, 1, 2, 3])
  expect inflate(packed, 3) fails Corrupt {}
}
