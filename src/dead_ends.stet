// The search's way into the table of dead ends. It gives just the answers that the buckets would,
// but waits less for memory, since the buckets are too large for the processor's nearer caches.
//
// Each entry has a tag, made from its key's top byte. The tags take an eighth of the buckets'
// space, and they alone show that nearly every new position isn't in the table.
//
// A new dead end waits in a short queue, while its bucket is fetched. The queue is emptied before
// any lookup whose answer it could change.
part proofs/dead_ends

import ./buckets { Bucket, Buckets, IndexBits, Slot, Work }

const queue_size = 8

// The home of a place in the queue that holds nothing.
const nowhere = u32.max_value()

type Place = Int where 0 <= it < queue_size

pub type DeadEnds {
  buckets: Buckets,
  // By bucket, a byte for each of its slots.
  tags: List<u64>,
  // The queue is a ring. Its dead ends' buckets have an array of their own, which is one vector.
  homes: [u32; queue_size] = [nowhere; queue_size],
  keys: [u64; queue_size] = [0; queue_size],
  works: [Work; queue_size] = [1; queue_size],
  oldest: Place = 0,
}
  claim @tags.size == @buckets.buckets.size
  claim every home in 0..@tags.size { are_tags_of(@tags[home], @buckets.buckets[home]) }
  claim every place in 0..queue_size {
    @homes[place] == nowhere or @homes[place] == @buckets.home(@keys[place])
  }

pub fn DeadEnds.new(index_bits: IndexBits) -> DeadEnds {
  claim result.is_empty()

  DeadEnds { buckets: Buckets.new(index_bits), tags: List.filled(1 << index_bits, 0) }
}

pub fn DeadEnds.clear(edit self) {
  claim @is_empty() and @size() == (old self).size()
  claim every key: u64 { not @holds(key) }

  // Most lost shuffles use only a few buckets.
  for home, tags in @tags {
    invariant @buckets.buckets.size == @tags.size
    invariant every each in 0..@tags.size {
      @buckets.buckets[each]
        == if each < home { buckets.empty_bucket } else { old @buckets.buckets[each] }
    }

    if tags != 0 { @buckets.clear(home) }
  }

  @tags.fill(0)
  @homes.fill(nowhere)
}

// Starts to fetch what it would take to look this key up, or to record it.
pub inline fn DeadEnds.prefetch(self, key: u64) {
  @tags.prefetch(@buckets.home(key))
  @buckets.prefetch(key)
}

pub inline fn DeadEnds.has(edit self, key: u64) -> Bool {
  claim result == (old self).holds(key)
  claim @has_same_buckets(old self)

  home = u32(@buckets.home(key))
  var waiting: u32 = 0
  for place in 0..queue_size {
    invariant every k in 0..32 { has_bit32(waiting, k) == (k < place and @homes[k] == home) }

    waiting |= if @homes[place] == home { u32(1) << place } else { 0 }
  }

  if waiting != 0 {
    // A bucket always takes a newcomer, so if just one is waiting for it, that one will be there.
    proof if waiting & (waiting - 1) == 0 {
      prove every k in 0..32 { has_bit32(waiting, k) == (k == waiting.trailing_zeros()) } by bits
      one_waiting(self, home, waiting.trailing_zeros())
    }

    if waiting & (waiting - 1) == 0 and @keys[waiting.trailing_zeros()] == key { return true }
    @empty_queue()
  }

  proof none_waiting(self, home)
  proof tag_is_found(@tags[home], @buckets.buckets[home], key)
  has_byte(@tags[home], tag_of(key)) and @buckets.has(key)
}

// Stores a key that `has` didn't find.
pub inline fn DeadEnds.record(edit self, key: u64, work: Work) {
  // The table now holds this key, and no new one that doesn't collide with it.
  claim @holds(key)
  claim every other: u64 {
    if @holds(other) and not (old self).holds(other) {
      other % @size() == key % @size() and other >> 24 == key >> 24
    }
  }

  claim @size() == (old self).size()
  claim every home in 0..@size() {
    earlier = (old self).settled(home)
    @settled(home)
      == if home == key % @size() { buckets.after_recording(earlier, key, work) } else { earlier }
  }

  reused = @oldest
  @store(reused)
  @keys[reused] = key
  @works[reused] = work
  @oldest = (reused + 1) % queue_size

  // The homes are written as one vector, since the next lookup couldn't read them as one until a
  // narrower store had finished.
  (home, lane) = (u32(@buckets.home(key)), u32(reused))
  var homes = @homes
  for place in 0..queue_size {
    invariant every k in 0..queue_size {
      homes[k] == if k < place and k == reused { home } else { @homes[k] }
    }

    homes[place] = if u32(place) == lane { home } else { homes[place] }
  }

  @homes = homes
  prove every each in 0..@size() {
    every turns in 0..queue_size {
      @after_turns(each, turns) == (old self).after_turns(each, turns + 1)
    }
  }
}

fn DeadEnds.empty_queue(edit self) {
  claim @size() == (old self).size()
  claim @has_same_buckets(old self)
  claim every place in 0..queue_size { @homes[place] == nowhere }

  for turn in 0..queue_size {
    invariant every home in 0..@size() {
      @buckets.buckets[home] == (old self).after_turns(home, turn)
    }

    @store((@oldest + turn) % queue_size)
  }

  @homes.fill(nowhere)
  prove every home in 0..@size() { @settled(home) == @buckets.buckets[home] } by {
    none_waiting(self, home)
  }
}

// Puts the dead end that's waiting at that place, if there is one, in its bucket.
inline fn DeadEnds.store(edit self, place: Place) {
  claim @size() == (old self).size()
  claim every home in 0..@size() {
    @buckets.buckets[home] == (old self).after_place((old @buckets.buckets)[home], home, place)
  }

  if @homes[place] == nowhere { return }
  key = @keys[place]
  slot = @buckets.record(key, @works[place])
  edit tags = @tags[@buckets.home(key)]
  proof tags_follow(tags, (old @buckets.buckets)[@buckets.home(key)], key, @works[place], slot)
  tags = with_byte(tags, slot, tag_of(key))
}

inline fn with_byte(bytes: u64, slot: Slot, byte: u8) -> u64 {
  claim every each in 0..8 {
    byte_at(result, each) == if each == slot { byte } else { byte_at(bytes, each) }
  } by bits

  shift = 8 * slot
  (bytes & ~(u64(0xff) << shift)) | (u64(byte) << shift)
}

// An empty slot's tag is 0, so no key's is.
inline fn tag_of(key: u64) -> u8 { max(u8(key >> 56), 1) }

// The xor makes a matching byte 0, and only a 0 can start a borrow.
inline fn has_byte(bytes: u64, byte: u8) -> Bool {
  claim result == any slot in 0..8 { byte_at(bytes, slot) == byte } by bits

  ones: u64 = 0x0101_0101_0101_0101
  differences = bytes ^ (u64(byte) * ones)
  (differences -% ones) & ~differences & (ones << 7) != 0
}

// What the claims mean by the table: the buckets as they would be if nothing were waiting.
pub spec fn DeadEnds.settled(self, home: Int) -> Bucket {
  require 0 <= home < @size()

  @after_turns(home, queue_size)
}

pub spec fn DeadEnds.size(self) -> Int { @buckets.buckets.size }

pub spec fn DeadEnds.holds(self, key: u64) -> Bool { buckets.holds(@settled(key % @size()), key) }

pub spec fn DeadEnds.is_empty(self) -> Bool {
  every home in 0..@size() { @settled(home) == buckets.empty_bucket }
}

pub spec fn DeadEnds.has_same_buckets(self, other: DeadEnds) -> Bool {
  @size() == other.size() and every home in 0..@size() { @settled(home) == other.settled(home) }
}

// A bucket once that many places of the queue have been stored, from the oldest on.
spec fn DeadEnds.after_turns(self, home: Int, turns: Int) -> Bucket {
  require 0 <= home < @size(), 0 <= turns

  if turns == 0 { return @buckets.buckets[home] }
  @after_place(@after_turns(home, turns - 1), home, (@oldest + turns - 1) % queue_size)
}

spec fn DeadEnds.after_place(self, bucket: Bucket, home: Int, place: Place) -> Bucket {
  if @homes[place] != home { return bucket }
  buckets.after_recording(bucket, @keys[place], @works[place])
}

spec fn byte_at(bytes: u64, slot: Int) -> u64 {
  require 0 <= slot < 8

  (bytes >> (8 * slot)) & 0xff
}

spec fn are_tags_of(tags: u64, bucket: Bucket) -> Bool {
  opaque
  every slot in 0..buckets.bucket_entries {
    entry = buckets.entry_at(bucket, slot)
    byte_at(tags, slot) == if entry == 0 { 0 } else { max(entry >> 56, 1) }
  }
}
