import random

fn key_of(top: Int, bucket: Int) -> u64 { (u64(top) << 24) | u64(bucket) }

test "an empty table has nothing, not even a key whose top is 0" {
  expect not Buckets.new(each(0, 4)).has(each(u64(0), 1, 1 << 24, u64.max_value()))
}

test "the extreme keys and works are kept, until their bucket is cleared" {
  var buckets = Buckets.new(4)
  key = each(u64(0), u64.max_value())
  _ = buckets.record(key, each(1, max_work))
  expect buckets.has(key) and not buckets.has(key ^ (1 << 24)) and not buckets.has(key ^ 1)
  buckets.clear(buckets.home(key))
  expect not buckets.has(key)
}

test "a full bucket gives up its cheapest entry, even for a cheaper one" {
  var buckets = Buckets.new(0)
  cheapest = each(0..8)
  for top in 0..8 {
    _ = buckets.record(key_of(top, 0), if top == cheapest { 7 } else { 100 - top })
  }

  expect buckets.record(key_of(8, 0), 1) == cheapest
  for top in 0..=8 { expect buckets.has(key_of(top, 0)) == (top != cheapest) }
}

test "it agrees with a plain list for each bucket" (seed: u64) {
  var buckets = Buckets.new(1), generator = random.new(seed)
  var model = List.filled(2, List<(Int, u64)>())

  // No two works are the same, so there's one right entry to give up.
  var works = List.filled_by(60, at => max_work - at * 99_991)
  generator.shuffle(edit works)
  for top, work in works {
    bucket = generator.below(2)
    _ = buckets.record(key_of(top, bucket), work)
    model[bucket].sort()
    if model[bucket].size == 8 { model[bucket].remove(0) }
    model[bucket].push((work, key_of(top, bucket)))
    for earlier in 0..=top {
      for index, kept in model {
        key = key_of(earlier, index)
        expect buckets.has(key) == kept.any(entry => entry.1 == key)
      }
    }
  }
}

test "keys that differ only in their entries' low halves are told apart" {
  var buckets = Buckets.new(0)
  high = each(0, 1 << 8)
  for top in 1..=6 { _ = buckets.record(key_of(high + top, 0), top) }
  for top in 0..=8 { expect buckets.has(key_of(high + top, 0)) == (1 <= top <= 6) }
}
