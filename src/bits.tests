import random

test "bits answer as a list of Bools does" (seed: u32) {
  var rng = random.new(seed)
  size = rng.below(if rng.below(8) == 0 { 5000 } else { 300 })
  percent = [0, 1, 50, 99, 100][rng.below(5)]
  flags = List.filled_by(size, _ => rng.below(100) < percent)

  // The bits start out longer and all set, as an earlier read may leave them.
  var bits = Bits {}
  bits.resize(size / 64 + 9)
  for at in 0..64 * bits.blocks { bits.put(at, at + 1, true) }
  bits.resize(size / 64 + 1)
  for at in 0..64 * bits.blocks { bits.put(at, at + 1, flags.get(at) == true) }

  end = rng.below(size + 1)
  start = rng.below(end + 1)
  span = flags[start..end]
  expect bits.count(start, end) == span.count(flag => flag)
  expect bits.next_set(start, end) == start + (span.find(true) else span.size)
  expect bits.next_clear(start) == start + (flags[start..].find(false) else size - start)
  expect bits.after_last_set(start, end) == start + 1 + (span.find_last(true) else -1)
  for k in 0..64 {
    expect bits.has(start + k) == (flags.get(start + k) == true)
    expect ((bits.from(start) >> k) & 1 == 1) == (flags.get(start + k) == true)
    expect ((bits.before(end) >> k) & 1 == 1) == (flags.get(end - 64 + k) == true)
  }

  var busy = List<Size>(), expected = List<Size>()
  bits.list_busy_blocks(edit busy)
  for block, chunk in flags.chunks(64).list() {
    if chunk.has(true) { expected.push(block) }
  }

  expect busy == expected
}

test "a run of bits may lie across two words" {
  for start in 56..68 {
    for size in 0..=4 {
      var bits = Bits {}
      bits.resize(2)
      bits.put(start, start + size, true)
      expect (bits.from(start), bits.count(0, 128)) == ((u64(1) << size) - 1, size)
      bits.put(start, start + size, false)
      expect bits.count(0, 128) == 0
    }
  }
}
