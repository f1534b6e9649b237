// Tables that rule a number out at one look, before a slower search for it. Adding a number marks
// its hash, so a table may say yes to one that was never added, but never no to one that was.
//
// Speed needs both shapes. `find_line` fills its table afresh for each number, and bytes are
// quicker to set: with bits, dense noise takes about a tenth longer. The memory keeps its table,
// and marks up to four times as many numbers, which would crowd a table of bytes. Bits give it
// eight times the hashes in the same 4 KB.

const byte_hash_bits = 12
const bit_hash_bits = 15
const word_size = 64
const word_count = (1 << bit_hash_bits) / word_size

// A multiplicative hash, whose high bits spread out aligned numbers such as file offsets.
inline fn hash(number: Int, bits: Int) -> Int {
  Int((u64.wrap(number) *% 0x9e37_79b9_7f4a_7c15) >> (word_size - bits))
}

pub data ByteMarks { is_marked: [Bool; 1 << byte_hash_bits] = [false; 1 << byte_hash_bits] }

pub fn ByteMarks.add(edit self, number: Int) { @is_marked[hash(number, byte_hash_bits)] = true }

pub fn ByteMarks.may_have(self, number: Int) -> Bool { @is_marked[hash(number, byte_hash_bits)] }

pub data BitMarks { words: [u64; word_count] = [0; word_count] }

pub fn BitMarks.add(edit self, number: Int) {
  bit = hash(number, bit_hash_bits)
  @words[bit / word_size] |= u64(1) << (bit % word_size)
}

pub fn BitMarks.may_have(self, number: Int) -> Bool {
  bit = hash(number, bit_hash_bits)
  ((@words[bit / word_size] >> (bit % word_size)) & 1) == 1
}
