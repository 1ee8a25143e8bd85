// Why the trail and the stamps stay true to the snapshots.

part of memory

// The number of the newest choice under which a word was written, or else 0.
spec fn stamp_of(snapshots: [Snapshot], address: Int) -> Int {
  claim 0 <= result <= snapshots.size

  newest = snapshots.last() else return 0
  if newest.written.has(address) { return snapshots.size }
  stamp_of(snapshots[..snapshots.size - 1], address)
}

// Whether an entry has a word's value and stamp from when the newest choice was opened.
spec fn has_old_value(entry: Entry, snapshots: [Snapshot]) -> Bool {
  snapshots.last() is some(newest)
    and entry.address < newest.words.size
    and entry.value == newest.words[entry.address]
    and entry.stamp == stamp_of(snapshots[..snapshots.size - 1], entry.address)
}

// Whether some entries trail just the words that were written under the newest choice, each once.
spec fn is_stretch(entries: [Entry], snapshots: [Snapshot]) -> Bool {
  snapshots.last() is some(newest)
    and entries.size == newest.written.size
    and (every at in 0..entries.size {
      entries[at].address == newest.written[at] and has_old_value(entries[at], snapshots)
    })
    and every at in 0..entries.size {
      every earlier in 0..at { newest.written[earlier] != newest.written[at] }
    }
}

// Whether a trail is made of a stretch for each snapshot.
spec fn is_trail(trail: [Entry], starts: [Int], snapshots: [Snapshot]) -> Bool {
  if starts.size != snapshots.size { return false }
  start = starts.last() else return trail.size == 0
  older = starts.size - 1
  0 <= start <= trail.size
    and is_stretch(trail[start..], snapshots)
    and is_trail(trail[..start], starts[..older], snapshots[..older])
}

// Whether each snapshot differs from the next, or from `words`, only where it was written.
spec fn lists_every_change(snapshots: [Snapshot], words: [Int]) -> Bool {
  newest = snapshots.last() else return true
  newest.words.size == words.size
    and (every address in 0..words.size {
      newest.written.has(address) or newest.words[address] == words[address]
    })
    and lists_every_change(snapshots[..snapshots.size - 1], newest.words)
}

proof fn trail_has_size(trail: [Entry], starts: [Int], snapshots: [Snapshot]) {
  require is_trail(trail, starts, snapshots)
  decreases snapshots.size

  claim trail.size == trail_size(snapshots)

  if starts.last() is some(start) {
    trail_has_size(trail[..start], starts[..starts.size - 1], snapshots[..starts.size - 1])
  }
}

proof fn write_extends_trail(trail: [Entry], starts: [Int], snapshots: [Snapshot], entry: Entry) {
  require is_trail(trail, starts, snapshots)
  require is_first_write(snapshots, entry.address), has_old_value(entry, snapshots)

  claim is_trail(trail + [entry], starts, with_write(snapshots, entry.address))
}

proof fn writes_go_to_newest(snapshots: [Snapshot], addresses: [Int]) {
  require snapshots.size > 0
  decreases addresses.size

  spec newest = snapshots.size - 1
  spec after = with_writes(snapshots, addresses)
  claim after[..newest] == snapshots[..newest]
  claim every address: Int {
    after[newest].written.has(address)
      == (snapshots[newest].written.has(address) or addresses.has(address))
  }

  if addresses.size > 0 {
    writes_go_to_newest(snapshots, addresses[..addresses.size - 1])
  }
}

// A word whose stamp is below `depth` hasn't been touched since that choice was opened.
proof fn commit_word(snapshots: [Snapshot], words: [Int], depth: Int, address: u32) {
  require lists_every_change(snapshots, words), 0 < depth <= snapshots.size, address < words.size
  decreases snapshots.size

  spec after = committed(snapshots, depth)
  spec stamp = stamp_of(snapshots, address)
  claim is_first_write(after, address) == (stamp < depth)
  claim snapshots[depth - 1].words.size == words.size
  claim if stamp < depth {
    stamp == stamp_of(snapshots[..depth - 1], address)
      and words[address] == snapshots[depth - 1].words[address]
  }

  if depth < snapshots.size {
    older = snapshots[..snapshots.size - 1]
    newest = snapshots[snapshots.size - 1]
    commit_word(older, newest.words, depth, address)
    writes_go_to_newest(committed(older, depth), newest.written)
  }
}

proof fn commit_keeps_older(snapshots: [Snapshot], words: [Int], depth: Int) {
  require lists_every_change(snapshots, words), 0 < depth <= snapshots.size
  decreases snapshots.size

  claim committed(snapshots, depth)[..depth - 1] == snapshots[..depth - 1]
  claim lists_every_change(snapshots[..depth - 1], snapshots[depth - 1].words)
  claim snapshots[depth - 1].words.size == words.size

  if depth < snapshots.size {
    older = snapshots[..snapshots.size - 1]
    newest = snapshots[snapshots.size - 1]
    commit_keeps_older(older, newest.words, depth)
    writes_go_to_newest(committed(older, depth), newest.written)
  }
}

proof fn commit_lists_changes(snapshots: [Snapshot], words: [Int], depth: Int) {
  require lists_every_change(snapshots, words), 0 <= depth <= snapshots.size
  require words.size <= u32.max_value()

  claim lists_every_change(committed(snapshots, depth), words)

  if depth > 0 {
    commit_keeps_older(snapshots, words, depth)
    newest = committed(snapshots, depth)[depth - 1]
    prove every address in 0..words.size {
      newest.written.has(address) or newest.words[address] == words[address]
    } by {
      commit_word(snapshots, words, depth, u32(address))
    }
  }
}

// The entries that a commit hands to the newest remaining choice.
spec fn inherited(entries: [Entry], depth: Int) -> [Entry] {
  entries.filter(entry => entry.stamp < depth)
}

// The first `count` entries of a discarded stretch can be handed over one at a time.
proof fn inherit_entries(
  trail: [Entry],
  starts: [Int],
  snapshots: [Snapshot],
  entries: [Entry],
  written: [Int],
  count: Int,
) {
  require is_trail(trail, starts, snapshots),
    0 <= count <= entries.size,
    entries.size == written.size
  require every at in 0..entries.size {
    entries[at].address == written[at]
      and is_first_write(snapshots, written[at]) == (entries[at].stamp < snapshots.size)
      and (entries[at].stamp >= snapshots.size or has_old_value(entries[at], snapshots))
  }

  require every at in 0..written.size {
    every earlier in 0..at { written[earlier] != written[at] }
  }

  decreases count

  claim is_trail(
    trail + inherited(entries[..count], snapshots.size),
    starts,
    with_writes(snapshots, written[..count]),
  )

  if count > 0 {
    inherit_entries(trail, starts, snapshots, entries, written, count - 1)
    if snapshots.size > 0 { writes_go_to_newest(snapshots, written[..count - 1]) }
  }
}

// Where the stretches of all but the oldest `depth` choices begin.
spec fn start_of(trail: [Entry], starts: [Int], depth: Int) -> Int {
  starts.get(depth) else trail.size
}

proof fn newer_stretches(
  trail: [Entry],
  starts: [Int],
  snapshots: [Snapshot],
  words: [Int],
  depth: Int,
) {
  require is_trail(trail, starts, snapshots), lists_every_change(snapshots, words)
  require 0 <= depth <= snapshots.size
  decreases snapshots.size

  spec start = start_of(trail, starts, depth)
  claim 0 <= start <= trail.size
  claim trail.size - start == trail_size(snapshots[depth..])
  claim every at in 0..trail.size { at < start or trail[at].address < words.size }

  if depth < snapshots.size {
    older = snapshots.size - 1
    newer_stretches(
      trail[..starts[older]],
      starts[..older],
      snapshots[..older],
      snapshots[older].words,
      depth,
    )
  }
}

spec fn has_entry(entries: [Entry], address: Int) -> Bool {
  any entry in entries { entry.address == address }
}

// A word's stamp is above `depth` just if one of the newer stretches has an entry for it.
proof fn newer_stamps(
  trail: [Entry],
  starts: [Int],
  snapshots: [Snapshot],
  depth: Int,
  address: Int,
) {
  require is_trail(trail, starts, snapshots), 0 <= depth <= snapshots.size
  decreases snapshots.size

  spec start = start_of(trail, starts, depth)
  claim 0 <= start <= trail.size
  claim (stamp_of(snapshots, address) > depth) == has_entry(trail[start..], address)

  if depth < snapshots.size {
    older = snapshots.size - 1
    newer_stamps(trail[..starts[older]], starts[..older], snapshots[..older], depth, address)
  }
}

proof fn commit_stamps(snapshots: [Snapshot], words: [Int], depth: Int, address: u32) {
  require lists_every_change(snapshots, words), 0 <= depth <= snapshots.size, address < words.size

  claim stamp_of(committed(snapshots, depth), address) == min(depth, stamp_of(snapshots, address))

  if depth > 0 {
    commit_word(snapshots, words, depth, address)
    commit_keeps_older(snapshots, words, depth)
  }
}

proof fn commit_trail(
  trail: [Entry],
  starts: [Int],
  snapshots: [Snapshot],
  words: [Int],
  depth: Int,
) {
  require is_trail(trail, starts, snapshots), lists_every_change(snapshots, words)
  require 0 <= depth <= snapshots.size
  decreases snapshots.size

  spec start = start_of(trail, starts, depth)
  claim 0 <= start <= trail.size
  claim is_trail(
    trail[..start] + inherited(trail[start..], depth),
    starts[..depth],
    committed(snapshots, depth),
  )

  if depth < snapshots.size {
    older = snapshots.size - 1
    newest = snapshots[older]
    older_trail = trail[..starts[older]]
    entries = trail[starts[older]..]
    commit_trail(older_trail, starts[..older], snapshots[..older], newest.words, depth)
    before = committed(snapshots[..older], depth)
    trail_before = older_trail[..start] + inherited(older_trail[start..], depth)
    if depth > 0 {
      commit_keeps_older(snapshots[..older], newest.words, depth)
      prove every at in 0..entries.size {
        is_first_write(before, newest.written[at]) == (entries[at].stamp < depth)
          and (entries[at].stamp >= depth or has_old_value(entries[at], before))
      } by {
        commit_word(snapshots[..older], newest.words, depth, entries[at].address)
      }
    }

    inherit_entries(trail_before, starts[..depth], before, entries, newest.written, entries.size)
  }
}
