import random

// There are few enough keys that they often share a bucket, a tag or both, and come up again.
fn any_key(edit generator: random.Rng) -> u64 {
  tag = [0, 1, 0x7f, 0x80, 0x81, 0xff][generator.below(6)]
  (u64(tag) << 56) | (u64(generator.below(3)) << 24) | u64(generator.below(16))
}

test "it answers just as the buckets alone do" (seed: u64) {
  (index_bits, lookup_odds) = (Int(seed % 5), each(1, 4, 12))
  var dead_ends = DeadEnds.new(index_bits), plain = Buckets.new(index_bits)
  var generator = random.new(seed)
  for _ in 0..400 {
    key = any_key(edit generator)

    // A lookup often empties the queue, so some keys go without, to let it fill and go round.
    if generator.below(lookup_odds) == 0 { expect dead_ends.has(key) == plain.has(key) }
    if not plain.has(key) {
      work = 1 + generator.below(4)
      dead_ends.record(key, work)
      _ = plain.record(key, work)
    }

    if generator.below(200) == 0 {
      dead_ends.clear()
      plain = Buckets.new(index_bits)
    }
  }
}

test "a waiting dead end is found, until a later one for its bucket pushes it out" {
  var dead_ends = DeadEnds.new(0)
  for top in 1..=8 { dead_ends.record(u64(top) << 56, 100) }
  expect dead_ends.has(1 << 56)

  dead_ends.record(9 << 56, 1)
  expect dead_ends.has(9 << 56)
  dead_ends.record(10 << 56, 1)
  expect not dead_ends.has(9 << 56) and dead_ends.has(10 << 56)
}

test "clearing the table also forgets the dead ends that are waiting" {
  var dead_ends = DeadEnds.new(4)
  dead_ends.record(7, 1)
  dead_ends.clear()
  expect not dead_ends.has(7)
}

test "clearing the table empties a bucket whatever its one key's top byte is" {
  var dead_ends = DeadEnds.new(4)
  key = (each(u64(0), 1, 0xff) << 56) | 7
  dead_ends.record(key, 1)
  dead_ends.empty_queue()
  expect dead_ends.has(key)
  dead_ends.clear()
  expect not dead_ends.has(key) and not dead_ends.buckets.has(key)
}

test "a tag is found in any slot, and its neighbors aren't taken for it" {
  (slot, tag) = (each(0..8), each(u8(1), 0x7f, 0x80, 0xff))
  for byte in 0..=255 {
    expect has_byte(u64(tag) << (8 * slot), u8(byte)) == (byte == tag or byte == 0)
  }
}
