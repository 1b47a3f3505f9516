// The 16 bytes at the start of every block, which are four little-endian words:
//
//   0  the owner in the low 8 bits, and the stamp's low 24 bits above it
//   4  the stamp's high 32 bits
//   8  the size
//  12  the CRC-32C of the header's origin (its heap's id and its offset) and the other three words

part header_proofs, proofs/checksum

import crc
import ./layout { Offset, alignment }

pub const header_size = 16

// The caller's name for a heap. Heaps with the same id can't be told apart.
pub type HeapId = Int where 0 <= it <= 255

pub type Owner = u8

// Each allocation, resize or hand-over takes the next stamp, so a stamp both names a block and
// gives its age. They'd last 45 years at 50 million a second, and are never reused.
pub type Stamp = Int where 0 <= it < 1 << 56

// No live block has this stamp.
pub const free_stamp = 0

// A live block's size is what was asked for. A free block's is the most that it could hold.
pub data Header { stamp: Stamp, owner: Owner, size: u32 }

pub fn Header.is_free(self) -> Bool { @stamp == free_stamp }

// Returns how much of the heap a block of this size takes, including its header and padding.
pub fn span_of(size: Size) -> Int { header_size + size.round_up(alignment) }

pub inline fn Header.write(self, edit memory: [u8], heap_id: HeapId, at: Offset) {
  require at + header_size <= memory.size
  claim if memory.size <= 1 << 32 { stored_at(memory, heap_id, at) == self }
  claim is_same_outside(memory, old memory, at, at + header_size)

  low = (u32.wrap(@stamp) <<% 8) | u32(@owner)
  high = u32(@stamp >> 24)
  memory.store_le32(at, low)
  memory.store_le32(at + 4, high)
  memory.store_le32(at + 8, @size)
  memory.store_le32(at + 12, checksum(origin_of(heap_id, at), low, high, @size))
  prove ((Int(high) << 24) | Int(low >> 8)) == @stamp, u8.wrap(low) == @owner
}

// Returns none if the checksum is wrong.
pub inline fn Header.read(memory: [u8], heap_id: HeapId, at: Offset) -> Header? {
  require at + header_size <= memory.size

  low = memory.load_le32(at)
  high = memory.load_le32(at + 4)
  size = memory.load_le32(at + 8)
  if memory.load_le32(at + 12) != checksum(origin_of(heap_id, at), low, high, size) { return none }
  Header { stamp: (Int(high) << 24) | Int(low >> 8), owner: u8.wrap(low), size }
}

// What `Header.read` returns, or none past the end of memory.
pub spec fn stored_at(memory: [u8], heap_id: HeapId, at: Offset) -> Header? {
  opaque
  if at + header_size <= memory.size <= 1 << 32 { Header.read(memory, heap_id, at) } else { none }
}

pub spec fn is_same_outside(memory: [u8], earlier: [u8], start: Int, end: Int) -> Bool {
  memory.size == earlier.size
    and every at in 0..memory.size { start <= at < end or memory[at] == earlier[at] }
}

// An id and an offset have to share 32 bits, since that's all that a checksum can tell apart. Half
// of the id goes in the offset's low four bits, which are always 0, and half over its high four. So
// one id can't make up for another offset in the first 256 MiB.
inline fn origin_of(heap_id: HeapId, at: Offset) -> u32 { u32(at) ^ u32(heap_id).rotate_right(4) }

// In a CRC this short, a few flipped bits can't cancel out. In a hash they can.
fn checksum(origin: u32, low: u32, high: u32, size: u32) -> u32 {
  crc.crc32c(0, bytes_of(origin, low, high, size))
}

// The words are stored in pairs, since a CRC that loads 64 bits is slow after narrower stores.
inline fn bytes_of(a: u32, b: u32, c: u32, d: u32) -> [u8; 16] {
  claim result.load_le32(0) == a, result.load_le32(4) == b
  claim result.load_le32(8) == c, result.load_le32(12) == d

  var bytes = [u8(0); 16]
  bytes.store_le64(0, u64(a) | (u64(b) << 32))
  bytes.store_le64(8, u64(c) | (u64(d) << 32))
  bytes
}
