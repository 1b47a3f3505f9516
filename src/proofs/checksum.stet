// Lemmas about the CRC, for the proofs that damage to a header is noticed.

part of header

const polynomial: u32 = 0x82f6_3b78

spec fn shifted(register: u32, count: Int) -> u32 {
  crc.Crc.shift_bits(register, polynomial, count)
}

// What the CRC does to its register after each word has been xored in.
spec fn scramble(word: u32) -> u32 {
  opaque

  claim (result == 0) == (word == 0), result.count_ones() % 2 == word.count_ones() % 2 by {
    shifts_keep_zero_and_parity(word, 32)
  }

  shifted(word, 32)
}

// The bits of the checksum that change when these bits of a header's first three words do.
spec fn effect_of(a: u32, b: u32, c: u32) -> u32 { scramble(scramble(scramble(a) ^ b) ^ c) }

// Flips in one word are never made up for by those in the checksum, `d`.
proof fn one_word_survives(a: u32, b: u32, c: u32, d: u32) {
  claim if [a, b, c, d].count(word => word != 0) == 1 { effect_of(a, b, c) != d }

  xor_laws(scramble(a), b)
  xor_laws(scramble(scramble(a) ^ b), c)
}

// Nor are three flips or fewer.
proof fn three_bits_survive(a: u32, b: u32, c: u32, d: u32) {
  require 1 <= a.count_ones() + b.count_ones() + c.count_ones() + d.count_ones() <= 3
  claim effect_of(a, b, c) != d

  // Flips that cancel out are even in number, which leaves just the pairs.
  xor_laws(scramble(a), b)
  xor_laws(scramble(scramble(a) ^ b), c)
  prove (a.count_ones() == 0) == (a == 0), (b.count_ones() == 0) == (b == 0) by bits
  prove (c.count_ones() == 0) == (c == 0), (d.count_ones() == 0) == (d == 0) by bits
  one_bit_spreads(a)
  one_bit_spreads(b)
  one_bit_spreads(c)
}

proof fn xor_laws(a: u32, b: u32) {
  claim ((a ^ b) == 0) == (a == b), ((a ^ b) == a) == (b == 0), ((a ^ b) == b) == (a == 0) by bits
  claim (a ^ b).count_ones() % 2 == (a.count_ones() + b.count_ones()) % 2 by bits
}

// One flipped bit never becomes just one bit of a later word.
proof fn one_bit_spreads(word: u32) {
  claim if word.count_ones() == 1 {
    scramble(word).count_ones() > 1
      and scramble(scramble(word)).count_ones() > 1
      and scramble(scramble(scramble(word))).count_ones() > 1
  }

  if word.count_ones() == 1 {
    prove word == u32(1) << word.trailing_zeros() by bits
    unfold scramble(word)
    unfold scramble(scramble(word))
    unfold scramble(scramble(scramble(word)))
    each_bit_spreads(word.trailing_zeros())
  }
}

// No algebra shows this, so it's worked out for each of the 32 bits.
proof fn each_bit_spreads(bit: Int) {
  require 0 <= bit < 32
  claim shifted(u32(1) << bit, 32).count_ones() > 1 by { cases bit }

  // The same for a bit that's two words from the checksum, and then three.
  claim shifted(shifted(u32(1) << bit, 32), 32).count_ones() > 1 by { cases bit }
  claim shifted(shifted(shifted(u32(1) << bit, 32), 32), 32).count_ones() > 1 by { cases bit }
}

proof fn shifts_keep_zero_and_parity(word: u32, count: Size) {
  claim (shifted(word, count) == 0) == (word == 0)
  claim shifted(word, count).count_ones() % 2 == word.count_ones() % 2

  if count > 0 {
    shifts_keep_zero_and_parity(word, count - 1)
    one_shift_keeps_zero_and_parity(shifted(word, count - 1))
  }
}

proof fn one_shift_keeps_zero_and_parity(word: u32) {
  claim (crc.Crc.shift_one_bit(word, polynomial) == 0) == (word == 0) by bits
  claim crc.Crc.shift_one_bit(word, polynomial).count_ones() % 2 == word.count_ones() % 2 by bits
}

proof fn checksum_is_linear(origin: u32, a: [u32; 3], b: [u32; 3]) {
  claim (checksum(origin, a[0], a[1], a[2]) ^ checksum(origin, b[0], b[1], b[2]))
    == effect_of(a[0] ^ b[0], a[1] ^ b[1], a[2] ^ b[2])

  checksum_goes_by_words(origin, a[0], a[1], a[2])
  checksum_goes_by_words(origin, b[0], b[1], b[2])
  start = scramble(~origin)
  scramble_is_linear(start, a[0], start, b[0])
  (a_state, b_state) = (scramble(start ^ a[0]), scramble(start ^ b[0]))
  prove (a_state ^ b_state) == scramble(a[0] ^ b[0])
  scramble_is_linear(a_state, a[1], b_state, b[1])
  scramble_is_linear(scramble(a_state ^ a[1]), a[2], scramble(b_state ^ b[1]), b[2])
  inverting_both_keeps_xor(
    scramble(scramble(a_state ^ a[1]) ^ a[2]),
    scramble(scramble(b_state ^ b[1]) ^ b[2]),
  )
}

// The same three words never have the same checksum at two origins.
proof fn origin_survives(a: u32, b: u32, low: u32, high: u32, size: u32) {
  claim if a != b { checksum(a, low, high, size) != checksum(b, low, high, size) }

  checksum_goes_by_words(a, low, high, size)
  checksum_goes_by_words(b, low, high, size)
  prove (~a ^ 0) == ~a, (~b ^ 0) == ~b by bits
  scramble_keeps_apart(~a, ~b, 0)
  (a_state, b_state) = (scramble(~a), scramble(~b))
  scramble_keeps_apart(a_state, b_state, low)
  (a_low, b_low) = (scramble(a_state ^ low), scramble(b_state ^ low))
  scramble_keeps_apart(a_low, b_low, high)
  scramble_keeps_apart(scramble(a_low ^ high), scramble(b_low ^ high), size)
}

proof fn scramble_keeps_apart(a: u32, b: u32, word: u32) {
  claim if a != b { scramble(a ^ word) != scramble(b ^ word) }

  scramble_is_linear(a, word, b, word)
  prove ((a ^ b) ^ (word ^ word)) == (a ^ b) by bits
  xor_laws(a, b)
}

proof fn origins_differ(a_id: u8, a: u32, b_id: u8, b: u32) {
  spec is_shared = origin_of(a_id, a) == origin_of(b_id, b)
  claim if is_shared { (a == b) == (a_id == b_id) } by bits
  claim if is_shared and a % 16 == 0 and b % 16 == 0 and a < 1 << 28 and b < 1 << 28 {
    a == b
  } by bits
}

proof fn inverting_both_keeps_xor(a: u32, b: u32) { claim (~a ^ ~b) == (a ^ b) by bits }

proof fn scramble_is_linear(a_state: u32, a_word: u32, b_state: u32, b_word: u32) {
  claim (scramble(a_state ^ a_word) ^ scramble(b_state ^ b_word))
    == scramble((a_state ^ b_state) ^ (a_word ^ b_word))

  (a, b) = (a_state ^ a_word, b_state ^ b_word)
  prove (a ^ b) == ((a_state ^ b_state) ^ (a_word ^ b_word)) by bits
  crc.shift_bits_xor(a, b, polynomial, 32)
}

// std defines a CRC a byte at a time. The rest of this file shows what it does to whole words.
proof fn checksum_goes_by_words(origin: u32, low: u32, high: u32, size: u32) {
  claim checksum(origin, low, high, size)
    == ~scramble(scramble(scramble(scramble(~origin) ^ low) ^ high) ^ size)

  bytes = bytes_of(origin, low, high, size)
  prove (0xffff_ffff ^ origin) == ~origin by bits
  prove checksum(origin, low, high, size) == ~register_at(bytes, 16)
  feeds_word(bytes, 0)
  feeds_word(bytes, 4)
  feeds_word(bytes, 8)
  feeds_word(bytes, 12)
}

spec fn register_at(bytes: [u8], at: Int) -> u32 {
  opaque

  require at <= bytes.size

  crc.Crc.register_after(0xffff_ffff, polynomial, bytes, at)
}

proof fn feeds_word(bytes: [u8], at: Size) {
  require at + 4 <= bytes.size
  claim register_at(bytes, at + 4) == scramble(register_at(bytes, at) ^ bytes.load_le32(at))

  word = bytes.load_le32(at)
  feeds_byte(bytes, at, word, word >> 8)
  feeds_byte(bytes, at + 1, word >> 8, word >> 16)
  feeds_byte(bytes, at + 2, word >> 16, word >> 24)
  feeds_byte(bytes, at + 3, word >> 24, 0)

  mixed = register_at(bytes, at) ^ word
  crc.shift_bits_add(mixed, polynomial, 8, 8)
  crc.shift_bits_add(mixed, polynomial, 16, 8)
  crc.shift_bits_add(mixed, polynomial, 24, 8)
}

// The rest of a word can be xored in early, since it only moves down while its low byte is fed in.
proof fn feeds_byte(bytes: [u8], at: Size, word: u32, rest: u32) {
  require at < bytes.size, u8.wrap(word) == bytes[at], rest == word >> 8
  claim shifted(register_at(bytes, at) ^ word, 8) == register_at(bytes, at + 1) ^ rest
}
