// The search's way into the table of dead ends. It gives just the answers that the buckets would,
// but waits less for memory, since the buckets are too large for the processor's nearer caches.
//
// Each entry has a tag, which is its key's top byte. The tags take an eighth of the buckets' space,
// and they alone show that nearly every new position isn't in the table.
import ./buckets { Buckets, IndexBits, Work }

pub type DeadEnds {
  buckets: Buckets,
  // By bucket, a byte for each of its slots.
  tags: List<u64>,
}

pub fn DeadEnds.new(index_bits: IndexBits) -> DeadEnds {
  DeadEnds { buckets: Buckets.new(index_bits), tags: List.filled(1 << index_bits, 0) }
}

pub fn DeadEnds.clear(edit self) {
  @buckets.clear()
  @tags.fill(0)
}

pub inline fn DeadEnds.has(self, key: u64) -> Bool {
  // A key that isn't there will soon be recorded.
  @buckets.prefetch(key)
  has_byte(@tags[@buckets.home(key)], tag_of(key)) and @buckets.has(key)
}

// Stores a key that `has` didn't find.
pub inline fn DeadEnds.record(edit self, key: u64, work: Work) {
  shift = 8 * @buckets.record(key, work)
  edit tags = @tags[@buckets.home(key)]
  tags = (tags & ~(u64(0xff) << shift)) | (u64(tag_of(key)) << shift)
}

inline fn tag_of(key: u64) -> u8 { u8(key >> 56) }

// The xor makes a matching byte 0, and only a 0 can start a borrow.
inline fn has_byte(bytes: u64, byte: u8) -> Bool {
  ones: u64 = 0x0101_0101_0101_0101
  differences = bytes ^ (u64(byte) * ones)
  (differences -% ones) & ~differences & (ones << 7) != 0
}
