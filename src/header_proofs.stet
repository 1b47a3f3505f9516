// What the header's format guarantees. Only proofs use this.

part of header

pub fn write_then_read(header: Header, edit memory: [u8], heap_id: HeapId, at: Offset) -> Header? {
  require at + header_size <= memory.size
  claim result == header

  header.write(edit memory, heap_id, at)
  Header.read(memory, heap_id, at)
}

// A write leaves alone every header that it doesn't touch.
pub proof fn other_headers_are_kept(
  memory: [u8],
  earlier: [u8],
  heap_id: HeapId,
  start: Int,
  end: Int,
) {
  require is_same_outside(memory, earlier, start, end)
  claim every at: Offset {
    if at + header_size <= start or end <= at {
      stored_at(memory, heap_id, at) == stored_at(earlier, heap_id, at)
    }
  }
}

// Damage that's confined to one of an intact header's four words is always noticed.
pub proof fn damage_is_noticed(intact: [u8], damaged: [u8], heap_id: HeapId, at: Offset) {
  require at + header_size <= intact.size, damaged.size == intact.size
  require Header.read(intact, heap_id, at) is not none
  require [0, 4, 8, 12].count(word => damaged.load_le32(at + word) != intact.load_le32(at + word))
    == 1
  claim Header.read(damaged, heap_id, at) is none

  missed_flips_cancel_out(intact, damaged, heap_id, at)
  one_word_survives(
    flips(intact, damaged, at),
    flips(intact, damaged, at + 4),
    flips(intact, damaged, at + 8),
    flips(intact, damaged, at + 12),
  )
}

// So are up to three flipped bits, wherever they are in it.
pub proof fn flipped_bits_are_noticed(intact: [u8], damaged: [u8], heap_id: HeapId, at: Offset) {
  require at + header_size <= intact.size, damaged.size == intact.size
  require Header.read(intact, heap_id, at) is not none
  require 1 <= [0, 4, 8, 12].sum(word => flips(intact, damaged, at + word).count_ones()) <= 3
  claim Header.read(damaged, heap_id, at) is none

  missed_flips_cancel_out(intact, damaged, heap_id, at)
  three_bits_survive(
    flips(intact, damaged, at),
    flips(intact, damaged, at + 4),
    flips(intact, damaged, at + 8),
    flips(intact, damaged, at + 12),
  )
}

// A header that's copied to the same offset of a heap with another id is always noticed. So is one
// that's copied to another offset, if the id is the same or both are in the first 256 MiB.
pub proof fn copies_are_noticed(
  source: [u8],
  source_id: HeapId,
  from: Offset,
  target: [u8],
  target_id: HeapId,
  to: Offset,
) {
  require from + header_size <= source.size, to + header_size <= target.size
  require target[to..to + header_size] == source[from..from + header_size]
  require Header.read(source, source_id, from) is not none

  spec is_noticed = Header.read(target, target_id, to) is none
  claim if from == to and source_id != target_id { is_noticed }
  claim if from != to and source_id == target_id { is_noticed }
  claim if from != to
      and from % alignment == 0
      and to % alignment == 0
      and max(from, to) < 1 << 28 {
    is_noticed
  }

  origins_differ(u8(source_id), u32(from), u8(target_id), u32(to))
  origin_survives(
    origin_of(source_id, from),
    origin_of(target_id, to),
    source.load_le32(from),
    source.load_le32(from + 4),
    source.load_le32(from + 8),
  )
}

// The bits that differ in the word at `at`.
spec fn flips(intact: [u8], damaged: [u8], at: Int) -> u32 {
  require 0 <= at, at + 4 <= intact.size, at + 4 <= damaged.size
  claim (result == 0) == (intact.load_le32(at) == damaged.load_le32(at)) by {
    xor_laws(intact.load_le32(at), damaged.load_le32(at))
  }

  intact.load_le32(at) ^ damaged.load_le32(at)
}

// Whether damage is missed depends only on which bits flipped, and not on what the header held.
proof fn missed_flips_cancel_out(intact: [u8], damaged: [u8], heap_id: HeapId, at: Offset) {
  require at + header_size <= intact.size, damaged.size == intact.size
  require Header.read(intact, heap_id, at) is not none
  claim if Header.read(damaged, heap_id, at) is not none {
    flips(intact, damaged, at + 12) == effect_of(
      flips(intact, damaged, at),
      flips(intact, damaged, at + 4),
      flips(intact, damaged, at + 8),
    )
  }

  checksum_is_linear(
    origin_of(heap_id, at),
    [intact.load_le32(at), intact.load_le32(at + 4), intact.load_le32(at + 8)],
    [damaged.load_le32(at), damaged.load_le32(at + 4), damaged.load_le32(at + 8)],
  )
}
