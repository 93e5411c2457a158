// A transposition table of fixed size, for positions that can't be won.
//
// A key's low bits choose a bucket of eight entries, which is 64 bytes. An entry holds the key's
// top 40 bits, and under them the work that it took to establish, which is never 0. So an empty
// entry is 0, and is cheaper than any other. Two keys that share a bucket and their top 40 bits are
// taken for each other.

const bucket_entries = 8
const work_bits = 24
const work_mask: u64 = (1 << work_bits) - 1

pub const max_work = (1 << work_bits) - 1

// The number of positions that a search examined.
pub type Work = Int where 1 <= it <= max_work

// There can't be more, or the bits that choose a bucket would be among those in an entry.
pub type IndexBits = Int where 0 <= it <= work_bits

type Bucket = [u64; bucket_entries]

// Stet has no way to ask for an alignment, but it starts a large list on a cache line.
pub type DeadEnds { buckets: List<Bucket> } where buckets.size > 0

pub fn DeadEnds.new(index_bits: IndexBits) -> DeadEnds {
  DeadEnds { buckets: List.filled(1 << index_bits, [u64(0); bucket_entries]) }
}

pub fn DeadEnds.clear(edit self) { @buckets.fill([0; bucket_entries]) }

pub inline fn DeadEnds.prefetch(self, key: u64) { @buckets.prefetch(@home(key)) }

pub inline fn DeadEnds.has(self, key: u64) -> Bool {
  claim result == @buckets[@home(key)].any(entry => is_entry_for(entry, key))

  // The xor leaves only the work if the tops match. Less one, an empty entry's work wraps around.
  var found = false
  for entry in @buckets[@home(key)] { found |= (entry ^ (key & ~work_mask)) -% 1 < work_mask }
  found
}

// Stores a key that `has` didn't find, in place of its bucket's cheapest entry.
pub inline fn DeadEnds.record(edit self, key: u64, work: Work) {
  claim @has(key)
  claim @buckets.size == old @buckets.size

  // Only one entry is given up, and none in its bucket took less work.
  claim every index, bucket in old @buckets {
    every slot, entry in bucket {
      @buckets[index][slot] == entry or (index == @home(key) and slot == cheapest_slot(bucket))
    }
  }

  claim any entry in @buckets[@home(key)] { is_entry_for(entry, key) and work_of(entry) == work }

  home = @home(key)
  slot = cheapest_slot(@buckets[home])
  @buckets[home][slot] = (key & ~work_mask) | u64(work)
}

inline fn DeadEnds.home(self, key: u64) -> Int {
  claim 0 <= result < @buckets.size

  Int(key & u64(@buckets.size - 1))
}

inline fn cheapest_slot(bucket: Bucket) -> Int {
  claim 0 <= result < bucket_entries
  claim every entry in bucket { work_of(bucket[result]) <= work_of(entry) }

  // Each slot's number rides below its work, so one minimum finds it without a branch.
  var least = u64.max_value()
  for slot in 0..bucket_entries {
    least = min(least, ((bucket[slot] & work_mask) << 3) | u64(slot))
  }

  Int(least & 7)
}

spec fn work_of(entry: u64) -> u64 { entry % (1 << work_bits) }

spec fn is_entry_for(entry: u64, key: u64) -> Bool {
  work_of(entry) != 0 and entry >> work_bits == key >> work_bits
}
