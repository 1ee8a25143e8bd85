test "a word is trailed once, however often it's written" {
  var memory = Memory(2, [7])
  memory.open_choice()
  expect memory.write(0, 1)
  for value in 0..100 { expect not memory.write(0, value) }
  expect memory.restore() == 1
  expect memory.words == [7, 0] and memory.peak_trail == 1
}

test "nothing is trailed while no choice is open" {
  var memory = Memory(1, [])
  expect not memory.write(0, 1)
  memory.open_choice()
  expect memory.write(0, 2)
  expect memory.commit_to(0) == 1
  expect not memory.write(0, 3)
  expect memory.words == [3] and memory.trail_size() == 0
}

test "a loop that chooses, writes and commits doesn't grow the trail" {
  var memory = Memory(1, [7])
  memory.open_choice()
  for value in 0..100 {
    memory.open_choice()
    _ = memory.write(0, value)
    _ = memory.commit_to(1)
  }

  expect memory.peak_trail == 2
  expect memory.restore() == 1 and memory.words == [7]
}

// With only three words, steps often write the same one.
type Address = Int where 0 <= it < 3
type Step = open | write(Address, Int) | restore | discard(u8)

// A whole copy of memory, and the words that were written while this was the newest choice.
type ModelChoice { words: List<Int>, written: Set<Int> = Set() }

test "it agrees with a copy of memory for each choice" (steps: List<Step>) {
  var memory = Memory(3, [1, 2, 3]), words: List<Int> = [1, 2, 3]
  var snapshots = List<ModelChoice>(), peak = 0
  for step in steps {
    newest = snapshots.size - 1
    match step {
      :open => {
        memory.open_choice()
        snapshots.push(ModelChoice { words })
      }
      :write(address, value) => {
        is_first = newest >= 0 and not snapshots[newest].written.has(address)
        expect memory.write(address, value) == is_first
        words[address] = value
        if is_first { snapshots[newest].written.add(address) }
      }
      :restore => if newest >= 0 {
        expect memory.restore() == snapshots[newest].written.size
        words = snapshots[newest].words
        snapshots[newest].written = Set()
      }
      :discard(count) => {
        depth = snapshots.size - Int(count) % (snapshots.size + 1)
        discarded = snapshots.split_off(depth)
        expect memory.commit_to(Depth(depth)) == discarded.sum(snapshot => snapshot.written.size)
        if depth > 0 {
          for snapshot in discarded { snapshots[depth - 1].written.add_all(snapshot.written) }
        }
      }
    }

    peak = max(peak, snapshots.sum(snapshot => snapshot.written.size))
    expect memory.words == words and memory.depth() == snapshots.size
    expect memory.trail_size() == snapshots.sum(snapshot => snapshot.written.size)
    expect memory.peak_trail == peak

    // Resuming gives back all of it, including the stamps.
    resumed = Memory.resume(memory.words, memory.saved_trail()) else panic("it was refused")
    expect resumed.words == words and resumed.stamps == memory.stamps
    expect resumed.trail == memory.trail and resumed.starts == memory.starts
    expect resumed.peak_trail == peak
  }

  // Every choice that's left can still be returned to.
  for depth, snapshot in reverse snapshots {
    expect memory.restore_and_close() == snapshot.written.size
    expect memory.words == snapshot.words and memory.depth() == depth
  }
}

fn can_resume(starts: [Int], addresses: [Int], peak: Int = 9) -> Bool {
  Memory.resume([7, 8], SavedTrail { starts, addresses, values: addresses, peak }) is not none
}

test "a trail that no writes could have left is refused" {
  expect can_resume([], []) and can_resume([0, 0, 2, 3], [0, 1, 0], peak: 3)

  // An entry belongs to no choice, or the stretches are out of order or run past the end.
  for starts in [List<Int>(), [1], [-1], [0, -1], [0, 2, 1], [0, 3], [0, Int.max_value()]] {
    expect not can_resume(starts, [0, 1])
  }

  // A word is outside memory, or is trailed twice for one choice.
  for address in [-1, 2, 1 << 32, 0] { expect not can_resume([0], [0, 1, address]) }
  for address in [-1, 2, 1 << 32] { expect not can_resume([0], [address]) }
  expect not can_resume([0, 1], [0, 0, 0])

  for peak in [-1, 1, Int.max_value()] { expect not can_resume([0], [0, 1], peak) }
  expect Memory.resume([7], SavedTrail { starts: [0], addresses: [0], values: [], peak: 1 }) is none
}
