// What the header's format guarantees. Only proofs use this.

part of header

pub fn write_then_read(header: Header, edit memory: [u8], at: Offset) -> Header? {
  require at + header_size <= memory.size
  claim result == header

  header.write(edit memory, at)
  Header.read(memory, at)
}

// A write leaves alone every header that it doesn't touch.
pub proof fn other_headers_are_kept(memory: [u8], earlier: [u8], start: Int, end: Int) {
  require is_same_outside(memory, earlier, start, end)
  claim every at: Offset {
    if at + header_size <= start or end <= at { stored_at(memory, at) == stored_at(earlier, at) }
  }
}

// Damage that's confined to one of a sound header's four words is always noticed.
pub proof fn damage_is_noticed(sound: [u8], damaged: [u8], at: Offset) {
  require at + header_size <= sound.size, damaged.size == sound.size
  require Header.read(sound, at) is not none
  require [0, 4, 8, 12].count(word => damaged.load_le32(at + word) != sound.load_le32(at + word))
    == 1
  claim Header.read(damaged, at) is none

  // Once the two checksums have differed, each later step keeps them different.
  start = seed ^ u32(at)
  (a0, a1, a2) = (sound.load_le32(at), sound.load_le32(at + 4), sound.load_le32(at + 8))
  (b0, b1, b2) = (damaged.load_le32(at), damaged.load_le32(at + 4), damaged.load_le32(at + 8))
  one_difference_survives(start, a0, start, b0)
  (a_state, b_state) = (scramble(start ^ a0), scramble(start ^ b0))
  one_difference_survives(a_state, a1, b_state, b1)
  one_difference_survives(scramble(a_state ^ a1), a2, scramble(b_state ^ b1), b2)
}

// So are up to three flipped bits, wherever they are in it.
pub proof fn flipped_bits_are_noticed(sound: [u8], damaged: [u8], at: Offset) {
  require at + header_size <= sound.size, damaged.size == sound.size
  require Header.read(sound, at) is not none
  require 1 <= [0, 4, 8, 12].sum(word => flips(sound, damaged, at + word).count_ones()) <= 3
  claim Header.read(damaged, at) is none
}

// The bits that differ in the word at `at`.
spec fn flips(sound: [u8], damaged: [u8], at: Int) -> u32 {
  sound.load_le32(at) ^ damaged.load_le32(at)
}

proof fn one_difference_survives(a_state: u32, a_word: u32, b_state: u32, b_word: u32) {
  claim if (a_state == b_state) != (a_word == b_word) {
    scramble(a_state ^ a_word) != scramble(b_state ^ b_word)
  }

  prove if (a_state == b_state) != (a_word == b_word) {
    (a_state ^ a_word) != (b_state ^ b_word)
  } by bits

  // If the two scrambled alike, undoing both would give the same word.
  scramble_can_be_undone(a_state ^ a_word)
  scramble_can_be_undone(b_state ^ b_word)
}

// This multiplier is the inverse of the one in `scramble`, modulo 2^32.
proof fn scramble_can_be_undone(word: u32) {
  claim fold(scramble(word)) *% 0x0e8b_2f51 == word

  fold_undoes_itself(word *% 0x9e37_79b1)
}

proof fn fold_undoes_itself(word: u32) { claim fold(fold(word)) == word by bits }
