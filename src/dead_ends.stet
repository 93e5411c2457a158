// The search's way into the table of dead ends. It gives just the answers that the buckets would,
// but waits less for memory, since the buckets are too large for the processor's nearer caches.
//
// Each entry has a tag, made from its key's top byte. The tags take an eighth of the buckets'
// space, and they alone show that nearly every new position isn't in the table.
//
// A new dead end waits in a short queue, while its bucket is fetched. The queue is emptied before
// any lookup whose answer it could change.
import ./buckets { Buckets, IndexBits, Work }

const queue_size = 8

// The home of a place in the queue that holds nothing.
const nowhere = u32.max_value()

type Place = Int where 0 <= it < queue_size

pub type DeadEnds {
  buckets: Buckets,
  // By bucket, a byte for each of its slots.
  tags: List<u64>,
  // The queue is a ring. Its dead ends' buckets have an array of their own, which is one vector.
  homes: [u32; queue_size] = [nowhere; queue_size],
  keys: [u64; queue_size] = [0; queue_size],
  works: [Work; queue_size] = [1; queue_size],
  oldest: Place = 0,
}

pub fn DeadEnds.new(index_bits: IndexBits) -> DeadEnds {
  DeadEnds { buckets: Buckets.new(index_bits), tags: List.filled(1 << index_bits, 0) }
}

pub fn DeadEnds.clear(edit self) {
  // Most lost shuffles use only a few buckets.
  for home, tags in @tags {
    if tags != 0 { @buckets.clear(home) }
  }

  @tags.fill(0)
  @homes.fill(nowhere)
}

// Starts to fetch what it would take to look this key up, or to record it.
pub inline fn DeadEnds.prefetch(self, key: u64) {
  @tags.prefetch(@buckets.home(key))
  @buckets.prefetch(key)
}

pub inline fn DeadEnds.has(edit self, key: u64) -> Bool {
  home = u32(@buckets.home(key))
  var waiting: u32 = 0
  for place in 0..queue_size {
    waiting |= if @homes[place] == home { u32(1) << place } else { 0 }
  }

  if waiting != 0 {
    // A bucket always takes a newcomer, so if just one is waiting for it, that one will be there.
    if waiting & (waiting - 1) == 0 and @keys[waiting.trailing_zeros()] == key { return true }
    @empty_queue()
  }

  has_byte(@tags[home], tag_of(key)) and @buckets.has(key)
}

// Stores a key that `has` didn't find.
pub inline fn DeadEnds.record(edit self, key: u64, work: Work) {
  reused = @oldest
  @store(reused)
  @keys[reused] = key
  @works[reused] = work
  @oldest = (reused + 1) % queue_size

  // The homes are written as one vector, since the next lookup couldn't read them as one until a
  // narrower store had finished.
  (home, lane) = (u32(@buckets.home(key)), u32(reused))
  var homes = @homes
  for place in 0..queue_size {
    homes[place] = if u32(place) == lane { home } else { homes[place] }
  }

  @homes = homes
}

fn DeadEnds.empty_queue(edit self) {
  for turn in 0..queue_size { @store((@oldest + turn) % queue_size) }
  @homes.fill(nowhere)
}

// Puts the dead end that's waiting at that place, if there is one, in its bucket.
inline fn DeadEnds.store(edit self, place: Place) {
  if @homes[place] == nowhere { return }
  key = @keys[place]
  shift = 8 * @buckets.record(key, @works[place])
  edit tags = @tags[@buckets.home(key)]
  tags = (tags & ~(u64(0xff) << shift)) | (u64(tag_of(key)) << shift)
}

// An empty slot's tag is 0, so no key's is.
inline fn tag_of(key: u64) -> u8 { max(u8(key >> 56), 1) }

// The xor makes a matching byte 0, and only a 0 can start a borrow.
inline fn has_byte(bytes: u64, byte: u8) -> Bool {
  ones: u64 = 0x0101_0101_0101_0101
  differences = bytes ^ (u64(byte) * ones)
  (differences -% ones) & ~differences & (ones << 7) != 0
}
