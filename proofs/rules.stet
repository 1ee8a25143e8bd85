// Lemmas for the rules in proved.stet.

part of proved

// No instruction, failure, commit or set word alters a choice that stays open.
proof fn move_keeps_choices(now: PlainProcessor, depth: Int, move: Move) {
  require 0 < depth <= min(now.choices.size, moved(now, move).choices.size)
  require move is not :step or now.state is not :failing or now.choices.size > depth

  spec next = moved(now, move)

  claim next.choices[..depth] == now.choices[..depth]
  claim next.memory.snapshots[depth - 1].words == now.memory.snapshots[depth - 1].words
}

proof fn moves_keep_choices(now: PlainProcessor, depth: Int, moves: [Move]) {
  require 0 < depth <= now.choices.size, fails_back_to(now, depth, moves)
  decreases moves.size

  spec failed = after(now, moves)

  claim failed.state is :failing and failed.choices == now.choices[..depth]
  claim failed.memory.snapshots[depth - 1].words == now.memory.snapshots[depth - 1].words

  if moves.first() is some(move) {
    move_keeps_choices(now, depth, move)
    moves_keep_choices(moved(now, move), depth, moves[1..])
  }
}

proof fn write_grows_trail(snapshots: [Snapshot], address: Int) {
  claim trail_size(with_write(snapshots, address))
    == trail_size(snapshots) + Int(is_first_write(snapshots, address))
}

proof fn writes_grow_trail(snapshots: [Snapshot], addresses: [Int]) {
  decreases addresses.size

  claim trail_size(with_writes(snapshots, addresses)) <= trail_size(snapshots) + addresses.size

  if addresses.size > 0 {
    writes_grow_trail(snapshots, addresses[..addresses.size - 1])
  }
}

proof fn commit_never_grows_trail(snapshots: [Snapshot], depth: Int) {
  require depth >= 0
  decreases snapshots.size

  claim trail_size(committed(snapshots, depth)) <= trail_size(snapshots)

  if snapshots.size > depth {
    older = snapshots[..snapshots.size - 1]
    commit_never_grows_trail(older, depth)
    writes_grow_trail(committed(older, depth), snapshots[snapshots.size - 1].written)
  }
}

proof fn has_one_save(one: [u8], other: [u8], now: PlainProcessor) {
  require is_save_of(one, now), is_save_of(other, now)

  claim one == other

  if program_of(now) is some(program) {
    isa.has_one_encoding(program_in(one), program_in(other), program)
    envelope.has_one_form(one, other, program_in(one), saved_words(now))
  }
}

proof fn damage_breaks_envelope(save: [u8], bytes: [u8]) {
  require envelope.is_intact(save)

  claim not is_damaged(save, bytes) or not envelope.is_intact(bytes)

  prove every at in 0..min(save.size, bytes.size) {
    bytes == save or bytes != save.with_item_at(at, bytes[at]) or not envelope.is_intact(bytes)
  } by {
    envelope.damage_shows(save, at, bytes[at], [])
  }
}

proof fn step_stays_sound(now: PlainProcessor) {
  require is_sound(now)

  claim is_sound(now.step())
}
