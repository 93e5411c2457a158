// A transposition table of fixed size, for positions that can't be won.
//
// A key's low bits choose a bucket of eight entries, which is 64 bytes. An entry holds the key's
// top 40 bits, and under them the work that it took to establish, which is never 0. So an empty
// entry is 0, and is cheaper than any other. Two keys that share a bucket and their top 40 bits are
// taken for each other.

pub const bucket_entries = 8
const work_bits = 24
const work_mask: u32 = (1 << work_bits) - 1

pub const max_work = (1 << work_bits) - 1

// The number of positions that a search examined.
pub type Work = Int where 1 <= it <= max_work

// There can't be more, or the bits that choose a bucket would be among those in an entry.
pub type IndexBits = Int where 0 <= it <= work_bits

pub type Slot = Int where 0 <= it < bucket_entries

// Each entry is split in two, so that one vector holds the same half of all eight. A lookup then
// compares the high halves at once, and the works are all in the low ones.
pub type Bucket { highs: Halves, lows: Halves }
type Halves = [u32; bucket_entries]

pub const empty_bucket = Bucket { highs: [0; bucket_entries], lows: [0; bucket_entries] }

// Stet has no way to ask for an alignment, but it starts a large list on a cache line.
pub type Buckets { pub readonly buckets: List<Bucket> } where 0 < buckets.size <= 1 << work_bits
  claim @buckets.size.is_power_of_two()

pub fn Buckets.new(index_bits: IndexBits) -> Buckets {
  claim result.buckets.size == 1 << index_bits
  claim every bucket in result.buckets { bucket == empty_bucket }

  Buckets { buckets: List.filled(1 << index_bits, empty_bucket) }
}

pub fn Buckets.clear(edit self, home: Int) {
  claim @buckets == (old @buckets).with_item_at(home, empty_bucket)

  @buckets[home] = empty_bucket
}

pub inline fn Buckets.has(self, key: u64) -> Bool {
  claim result == holds(@buckets[@home(key)], key)

  bucket = @buckets[@home(key)]
  prove every slot in 0..bucket_entries {
    is_entry_for(entry_at(bucket, slot), key)
      == (bucket.highs[slot] == high_half(key) and is_low_half_for(bucket.lows[slot], key))
  } by {
    halves_match(bucket.highs[slot], bucket.lows[slot], key)
  }

  var matches: u32 = 0
  for slot in 0..bucket_entries {
    invariant every k in 0..32 {
      has_bit32(matches, k) == (k < slot and bucket.highs[k] == high_half(key))
    }

    matches |= if bucket.highs[slot] == high_half(key) { u32(1) << slot } else { 0 }
  }

  if matches == 0 { return false }
  if is_low_half_for(bucket.lows[matches.trailing_zeros()], key) { return true }

  // Another entry has the same high half. That's so rare that the usual path has no loop.
  var found = false
  for slot in 0..bucket_entries {
    invariant found == any k in 0..slot { is_entry_for(entry_at(bucket, k), key) }

    found |= (bucket.highs[slot] == high_half(key)) & is_low_half_for(bucket.lows[slot], key)
  }

  found
}

// Stores a key that `has` didn't find, in place of its bucket's cheapest entry, and returns
// that entry's slot.
pub inline fn Buckets.record(edit self, key: u64, work: Work) -> Slot {
  claim @has(key)
  claim @buckets.size == old @buckets.size

  // Only one entry is given up, and none in its bucket took less work.
  claim every index, bucket in old @buckets {
    every slot in 0..bucket_entries {
      entry_at(@buckets[index], slot) == entry_at(bucket, slot)
        or (index == @home(key) and slot == cheapest_slot(bucket))
    }
  }

  claim any slot in 0..bucket_entries {
    entry = entry_at(@buckets[@home(key)], slot)
    is_entry_for(entry, key) and work_of(entry) == work
  }

  spec earlier = (old @buckets)[(old self).home(key)]
  claim result == cheapest_slot(earlier)
  claim @buckets == (old @buckets).with_item_at(@home(key), after_recording(earlier, key, work))

  edit bucket = @buckets[@home(key)]
  cheapest = cheapest_slot(bucket)
  bucket.highs[cheapest] = high_half(key)
  bucket.lows[cheapest] = low_half(key) | u32(work)
  cheapest
}

pub inline fn Buckets.prefetch(self, key: u64) { @buckets[@home(key)].highs.prefetch(0) }

pub inline fn Buckets.home(self, key: u64) -> Int {
  claim 0 <= result < @buckets.size
  claim result == key % @buckets.size

  Int(key & u64(@buckets.size - 1))
}

inline fn high_half(key: u64) -> u32 { u32(key >> 32) }

// Leaves room for the work.
inline fn low_half(key: u64) -> u32 { u32.wrap(key) & ~work_mask }

// The xor leaves only the work if the rest matches. Less one, an empty entry's work wraps around.
inline fn is_low_half_for(low: u32, key: u64) -> Bool { (low ^ low_half(key)) -% 1 < work_mask }

pub inline fn cheapest_slot(bucket: Bucket) -> Int {
  claim 0 <= result < bucket_entries
  claim every slot in 0..bucket_entries {
    work_of(entry_at(bucket, result)) <= work_of(entry_at(bucket, slot))
  }

  // Each slot's number rides below its work, so one minimum finds it without a branch.
  var least = u32.max_value()
  for slot in 0..bucket_entries {
    // It's the least so far, and its low bits name the slot that it came from.
    invariant every k in 0..slot { least <= 8 * work_of(entry_at(bucket, k)) + k }
    invariant if slot == 0 {
      least == u32.max_value()
    } else {
      least / 8 == work_of(entry_at(bucket, least % 8))
    }

    least = min(least, ((bucket.lows[slot] & work_mask) << 3) | u32(slot))
  }

  Int(least & 7)
}

pub spec fn holds(bucket: Bucket, key: u64) -> Bool {
  any slot in 0..bucket_entries { is_entry_for(entry_at(bucket, slot), key) }
}

// What `record` makes of a bucket.
pub spec fn after_recording(bucket: Bucket, key: u64, work: Work) -> Bucket {
  opaque

  claim every slot in 0..bucket_entries {
    entry_at(result, slot)
      == if slot == cheapest_slot(bucket) { entry_for(key, work) } else { entry_at(bucket, slot) }
  }

  // It holds the new key, and no other that it didn't hold before.
  claim holds(result, key)
  claim every other: u64 {
    if holds(result, other) {
      holds(bucket, other) or other >> work_bits == key >> work_bits
    }
  }

  var later = bucket
  given_up = cheapest_slot(bucket)
  later.highs[given_up] = high_half(key)
  later.lows[given_up] = low_half(key) | u32(work)
  later
}

pub spec fn entry_for(key: u64, work: Work) -> u64 { u64(key - key % (1 << work_bits) + work) }

pub spec fn entry_at(bucket: Bucket, slot: Int) -> u64 {
  u64(bucket.highs[slot]) * (1 << 32) + bucket.lows[slot]
}

spec fn work_of(entry: u64) -> u64 { entry % (1 << work_bits) }

pub spec fn is_entry_for(entry: u64, key: u64) -> Bool {
  work_of(entry) != 0 and entry >> work_bits == key >> work_bits
}

proof fn halves_match(high: u32, low: u32, key: u64) {
  claim is_entry_for(u64(high) * (1 << 32) + low, key)
    == (high == high_half(key) and is_low_half_for(low, key)) by bits
}
