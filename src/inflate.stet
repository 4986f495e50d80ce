// Unpacks deflated bytes, as RFC 1951 describes.
must not panic

import cursor/low_bits { Reader }

pub data Corrupt {}

// Stops as soon as there's more than `size`, so a small file can't fill the memory.
pub fn inflate(packed: [u8], size: Size) -> List<u8> fails Corrupt {
  claim if succeeds { result.size == size }

  var input = low_bits.reader(packed), output = List<u8>()
  read_blocks(edit input, edit output, size) catch _ { fail Corrupt {} }
  if output.size != size { fail Corrupt {} }
  output
}

fn read_blocks(edit input: Reader, edit output: List<u8>, size: Size) {
  loop {
    is_last = input.unsigned(1) == 1
    match input.unsigned(2) {
      0 => read_stored(edit input, edit output, size)
      1 => read_coded(edit input, edit output, size, fixed_codes)
      2 => {
        codes = read_codes(edit input)
        read_coded(edit input, edit output, size, codes)
      }
      else => fail Corrupt {}
    }

    if is_last { return }
  }
}

fn read_stored(edit input: Reader, edit output: List<u8>, size: Size) {
  _ = input.align()
  count = input.unsigned(16)
  if input.unsigned(16) != 0xffff - count or count > size - output.size { fail Corrupt {} }
  for _ in 0..count { output.push(u8(input.unsigned(8))) }
}

const end_of_block = 256

fn read_coded(edit input: Reader, edit output: List<u8>, size: Size, codes: Codes) {
  loop {
    symbol = codes.symbols.read(edit input)
    if symbol == end_of_block { return }
    if symbol < end_of_block {
      if output.size >= size { fail Corrupt {} }
      output.push(u8(symbol))
      continue
    }

    count = read_count(edit input, symbol - end_of_block - 1)
    distance = read_distance(edit input, codes.distances)
    if distance > output.size or count > size - output.size { fail Corrupt {} }
    for _ in 0..count { output.push(output[output.size - distance]) }
  }
}

// After the first few, each four symbols have one more extra bit.
fn read_count(edit input: Reader, symbol: Int) -> Int {
  match symbol {
    0..=7 => 3 + symbol
    8..=27 => {
      extra = symbol / 4 - 1
      3 + ((4 + symbol % 4) << extra) + input.unsigned(extra)
    }
    28 => 258
    else => fail Corrupt {}
  }
}

// After the first few, each two symbols have one more extra bit.
fn read_distance(edit input: Reader, code: Code) -> Int {
  symbol = code.read(edit input)
  match symbol {
    0..=3 => 1 + symbol
    4..=29 => {
      extra = symbol / 2 - 1
      1 + ((2 + symbol % 2) << extra) + input.unsigned(extra)
    }
    else => fail Corrupt {}
  }
}

data Codes { symbols: Code, distances: Code }

const fixed_codes: Codes = Codes {
  symbols: Code(List.filled(144, 8) + List.filled(112, 9) + List.filled(24, 7) + List.filled(8, 8)),
  distances: Code(List.filled(32, 5)),
}

const length_order = [16, 17, 18, 0, 8, 7, 9, 6, 10, 5, 11, 4, 12, 3, 13, 2, 14, 1, 15]

// A block's own codes are given by their lengths, which are in a code themselves.
fn read_codes(edit input: Reader) -> Codes {
  symbol_count = 257 + input.unsigned(5)
  total = symbol_count + 1 + input.unsigned(5)
  given = 4 + input.unsigned(4)
  var own_lengths = List.filled(length_order.size, 0)
  for symbol in length_order[..given] { own_lengths[symbol] = input.unsigned(3) }

  length_code = Code(own_lengths)
  var lengths = List<Int>()
  while lengths.size < total {
    (length, times) = match length_code.read(edit input) {
      16 => (lengths.last() else fail Corrupt {}, 3 + input.unsigned(2))
      17 => (0, 3 + input.unsigned(3))
      18 => (0, 11 + input.unsigned(7))
      plain => (plain, 1)
    }

    lengths.grow_by(times, length)
  }

  if lengths.size > total { fail Corrupt {} }
  Codes { symbols: Code(lengths[..symbol_count]), distances: Code(lengths[symbol_count..]) }
}

// A Huffman code, as the symbols whose codes have 1 bit, 2 bits and so on.
type Code { by_length: [List<Size>; 15] }

// A symbol whose length is 0 isn't used.
fn Code.new(lengths: [Int]) -> Code {
  var by_length = [List<Size>(); 15]
  for symbol, length in lengths {
    if 1 <= length <= 15 { by_length[length - 1].push(symbol) }
  }

  Code { by_length }
}

// The codes of one length are consecutive numbers, and `rank` counts from the first of them.
fn Code.read(self, edit input: Reader) -> Size {
  var rank = 0
  for symbols in @by_length {
    rank = 2 * rank + input.unsigned(1)
    if rank < symbols.size { return symbols[rank] }
    rank -= symbols.size
  }

  fail Corrupt {}
}
