// Ordinary memory, and the trail that takes it back to an earlier choice.
//
// Open choices are numbered from 1, oldest first. Each owns a stretch of the trail, which holds the
// old value of every word written since, until the next choice was opened. Each word is stamped
// with the newest choice that has its old value, so a write needs one comparison to know whether to
// trail it. With no choice open, the depth and every stamp are 0, and nothing is trailed.

// A number of open choices. A processor would need over 600 GB to outgrow it.
pub type Depth = u32

// A word's value and stamp from before it was trailed.
type Entry { value: Int, address: u32, stamp: Depth }

pub type Memory {
  pub readonly words: List<Int>,
  stamps: List<Depth>,
  trail: List<Entry> = [],
  starts: List<Size> = [],  // Where each open choice's stretch of the trail begins.
  pub readonly peak_trail: Size = 0,
} where stamps.size == words.size

// Makes a memory that holds the input and then zeros.
pub fn Memory.new(size: u32, input: [Int]) -> Memory {
  require input.size <= size

  var words = List.filled(size, 0)
  words[..input.size].copy_from(input)
  Memory { words, stamps: List.filled(size, Depth(0)) }
}

pub fn Memory.depth(self) -> Size { @starts.size }

pub fn Memory.trail_size(self) -> Size { @trail.size }

pub fn Memory.open_choice(edit self) { @starts.push(@trail.size) }

// Whether a word can be written without trailing it.
spec fn Memory.is_saved(self, address: Int) -> Bool { @stamps[address] == @starts.size }

// Returns true if the word's old value had to be trailed.
pub inline fn Memory.write(edit self, address: Int, value: Int) -> Bool {
  require 0 <= address < @words.size

  // A word is trailed only if it isn't saved for the newest choice, and from then on it is.
  claim result == not (old self).is_saved(address)
  claim @trail.size == old @trail.size + Int(result)
  claim every word in 0..@words.size {
    @is_saved(word) == (word == address or (old self).is_saved(word))
      and @words[word] == if word == address { value } else { (old @words)[word] }
  }

  stamp = @stamps[address]
  must_trail = stamp != @starts.size
  if must_trail {
    @trail.push(Entry { value: @words[address], address: u32(address), stamp })
    @stamps[address] = Depth(@starts.size)
    @peak_trail = max(@peak_trail, @trail.size)
  }

  @words[address] = value
  must_trail
}

// Takes memory back to the newest choice, which stays open. Returns how many words it restored.
pub inline fn Memory.restore(edit self) -> Size {
  require @depth() > 0

  start = @starts[@starts.size - 1]
  stretch = @trail[start..]
  for entry in stretch {
    @words[entry.address] = entry.value
    @stamps[entry.address] = entry.stamp
  }

  restored = stretch.size
  @trail.truncate(start)
  restored
}

// Takes memory back to the newest choice, and closes it. Returns how many words it restored.
pub inline fn Memory.restore_and_close(edit self) -> Size {
  require @depth() > 0

  restored = @restore()
  @starts.truncate(@starts.size - 1)
  restored
}

// Discards all but the oldest `depth` choices. Returns how many trail entries it had to review.
//
// The newest remaining choice inherits the entries of the discarded ones, but only the oldest for
// each word, and only if it has none of its own. Keeping them all would be correct too, but then a
// loop that chooses, writes and commits would grow the trail without end.
pub fn Memory.commit_to(edit self, depth: Depth) -> Size {
  require depth <= @depth()

  claim @words == old @words and @starts == (old @starts)[..depth]
  claim @trail.size <= old @trail.size

  if depth == @starts.size { return 0 }
  start = @starts[depth]
  end = @trail.size
  var kept = start
  for at in start..end {
    entry = @trail[at]
    @stamps[entry.address] = depth
    if entry.stamp < depth {
      @trail[kept] = entry
      kept += 1
    }
  }

  @trail.truncate(kept)
  @starts.truncate(depth)
  end - start
}
