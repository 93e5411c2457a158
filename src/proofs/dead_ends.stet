// Lemmas about the tags and the queue.
part of dead_ends

proof fn tags_follow(tags: u64, bucket: Bucket, key: u64, work: Work, slot: Slot) {
  require are_tags_of(tags, bucket), slot == buckets.cheapest_slot(bucket)
  claim are_tags_of(with_byte(tags, slot, tag_of(key)), buckets.after_recording(bucket, key, work))
}

proof fn tag_is_found(tags: u64, bucket: Bucket, key: u64) {
  require are_tags_of(tags, bucket)
  claim if buckets.holds(bucket, key) { has_byte(tags, tag_of(key)) }
}

proof fn none_waiting(dead_ends: DeadEnds, home: Int) {
  require 0 <= home < dead_ends.size()
  require every place in 0..queue_size { dead_ends.homes[place] != home }
  claim dead_ends.settled(home) == dead_ends.buckets.buckets[home]
}

proof fn one_waiting(dead_ends: DeadEnds, home: Int, place: Place) {
  require 0 <= home < dead_ends.size()
  require every each in 0..queue_size { (dead_ends.homes[each] == home) == (each == place) }
  claim buckets.holds(dead_ends.settled(home), dead_ends.keys[place])

  prove every turns in 0..=queue_size {
    turns <= (place - dead_ends.oldest).floor_mod(queue_size)
      or buckets.holds(dead_ends.after_turns(home, turns), dead_ends.keys[place])
  }
}
