const heap_id = 0xa7

fn written(header: Header, at: Offset) -> List<u8> {
  var memory = List.filled(64, u8(0))
  header.write(edit memory, heap_id, at)
  memory
}

fn flip(edit memory: [u8], bit: Size) { memory[bit / 8] ^= u8(1) << (bit % 8) }

test span_of {
  0  => 16
  1  => 32
  16 => 32
  17 => 48
}

test "a header reads back as it was written" (header: Header) {
  expect Header.read(written(header, 16), heap_id, 16) == header
}

test "the bytes are laid out as the comment says" {
  memory = written(Header { stamp: 0x07_0605_0403_0201, owner: 0xaa, size: 0x0b0a_0908 }, 0)
  expect memory[..12] == [0xaa, 1, 2, 3, 4, 5, 6, 7, 8, 9, 10, 11]
}

// Tries each way of flipping up to `count` more bits, all of them below `limit`.
fn expect_flips_are_noticed(edit memory: [u8], limit: Size, count: Size) {
  if count == 0 { return }
  for bit in 0..limit {
    flip(edit memory, bit)
    expect Header.read(memory, heap_id, 0) is none
    expect_flips_are_noticed(edit memory, bit, count - 1)
    flip(edit memory, bit)
  }
}

test "any one, two or three flipped bits are noticed" {
  var memory = written(Header { stamp: 12_345, owner: 7, size: 100 }, 0)
  expect_flips_are_noticed(edit memory, 128, 3)
}

test "a header that's filled with one byte is noticed" {
  (id, at) = (each(0..256), each(0, 16, 48))
  for fill in 0..256 {
    expect Header.read(List.filled(64, u8(fill)), id, at) is none
  }
}

test "a header that's copied to another place is noticed" (header: Header) {
  var memory = written(header, 0)
  memory.copy_items(0, 32, header_size)
  expect Header.read(memory, heap_id, 32) is none
}

// Returns how the checksum is wrong, for each way of flipping up to `count` more bits below
// `limit`.
fn mismatches(edit memory: [u8], limit: Size, count: Size) -> List<u32> {
  expected =
    checksum(origin_of(heap_id, 0), memory.load_le32(0), memory.load_le32(4), memory.load_le32(8))
  var found: List<u32> = [memory.load_le32(12) ^ expected]
  if count == 0 { return found }
  for bit in 0..limit {
    flip(edit memory, bit)
    found.append(mismatches(edit memory, bit, count - 1))
    flip(edit memory, bit)
  }

  found
}

// The checksum is proved to be linear, so six flips could only cancel out if two sets of three had
// the same effect, and this one header stands for all.
test "any six flipped bits, or fewer, are noticed" {
  var memory = written(Header { stamp: 12_345, owner: 7, size: 100 }, 0)
  found = mismatches(edit memory, 128, 3)
  expect found.size == 1 + 128 + 128 * 127 / 2 + 128 * 127 * 126 / 6
  expect Set.of(found).size == found.size
}

test "any run of inverted bits is noticed" {
  for start in 0..128 {
    var memory = written(Header { stamp: 12_345, owner: 7, size: 100 }, 0)
    for bit in start..128 {
      flip(edit memory, bit)
      expect Header.read(memory, heap_id, 0) is none
    }
  }
}
