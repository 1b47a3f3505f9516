// What the header's format guarantees. Only proofs use this.

part of header

pub fn write_then_read(header: Header, edit memory: [u8], at: Offset) -> Header? {
  require at + header_size <= memory.size
  claim result == header

  header.write(edit memory, at)
  Header.read(memory, at)
}

// A write leaves alone every header that it doesn't touch.
pub proof fn other_headers_are_kept(memory: [u8], earlier: [u8], start: Int, end: Int) {
  require is_same_outside(memory, earlier, start, end)
  claim every at: Offset {
    if at + header_size <= start or end <= at { stored_at(memory, at) == stored_at(earlier, at) }
  }
}

// Damage that's confined to one of a sound header's four words is always noticed.
pub proof fn damage_is_noticed(sound: [u8], damaged: [u8], at: Offset) {
  require at + header_size <= sound.size, damaged.size == sound.size
  require Header.read(sound, at) is not none
  require [0, 4, 8, 12].count(word => damaged.load_le32(at + word) != sound.load_le32(at + word))
    == 1
  claim Header.read(damaged, at) is none

  missed_flips_cancel_out(sound, damaged, at)
  one_word_survives(
    flips(sound, damaged, at),
    flips(sound, damaged, at + 4),
    flips(sound, damaged, at + 8),
    flips(sound, damaged, at + 12),
  )
}

// So are up to three flipped bits, wherever they are in it.
pub proof fn flipped_bits_are_noticed(sound: [u8], damaged: [u8], at: Offset) {
  require at + header_size <= sound.size, damaged.size == sound.size
  require Header.read(sound, at) is not none
  require 1 <= [0, 4, 8, 12].sum(word => flips(sound, damaged, at + word).count_ones()) <= 3
  claim Header.read(damaged, at) is none

  missed_flips_cancel_out(sound, damaged, at)
  three_bits_survive(
    flips(sound, damaged, at),
    flips(sound, damaged, at + 4),
    flips(sound, damaged, at + 8),
    flips(sound, damaged, at + 12),
  )
}

// The bits that differ in the word at `at`.
spec fn flips(sound: [u8], damaged: [u8], at: Int) -> u32 {
  require 0 <= at, at + 4 <= sound.size, at + 4 <= damaged.size
  claim (result == 0) == (sound.load_le32(at) == damaged.load_le32(at)) by {
    xor_laws(sound.load_le32(at), damaged.load_le32(at))
  }

  sound.load_le32(at) ^ damaged.load_le32(at)
}

// Whether damage is missed depends only on which bits flipped, and not on what the header held.
proof fn missed_flips_cancel_out(sound: [u8], damaged: [u8], at: Offset) {
  require at + header_size <= sound.size, damaged.size == sound.size
  require Header.read(sound, at) is not none
  claim if Header.read(damaged, at) is not none {
    flips(sound, damaged, at + 12) == effect_of(
      flips(sound, damaged, at),
      flips(sound, damaged, at + 4),
      flips(sound, damaged, at + 8),
    )
  }

  checksum_is_linear(
    at,
    [sound.load_le32(at), sound.load_le32(at + 4), sound.load_le32(at + 8)],
    [damaged.load_le32(at), damaged.load_le32(at + 4), damaged.load_le32(at + 8)],
  )
}
