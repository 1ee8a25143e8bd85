// A host that saves between slices, on a disk that fails and a machine that crashes.
//
// It has the loop of demo/saving_host.stet, but its own short program and slices, so that a
// simulation can crash it between many saves.

import backtrack { Processor, assemble }
import io
import sim
import system { FakeDisk }

// What the host does with a solution outlasts a crash.
port Planner {
  tell(value: Int)
}

shared type FakePlanner { seen: List<Int> = [] }

FakePlanner is Planner {
  fn tell(edit self, value: Int) { @seen.push(value) }
}

with Planner = FakePlanner {}, Fs, Disk, FileInfo, FileControl = FakeDisk.new()

const source = """
  .memory x 1
  .scoreboard tries 1
  pick r1, r0, 8
  store r1, [x]
  load_score r2, [tries]
  add r2, r2, 1
  store_score r2, [tries]
  yield r0, [x]
  """

const slice = 20

fn search(path: Path) {
  var processor = if io.exists(path) {
    Processor.resume(io.read(path), max_words: 1000)
  } else {
    Processor(assemble(source), max_words: 1000)
  }

  var save_at = processor.cycles + slice
  loop {
    outcome = processor.run(save_at - processor.cycles)
    if outcome is :solution(solution) {
      Planner.tell(solution.registers[1])
      continue
    }

    io.save(path, processor.save())
    if outcome is :exhausted { return }
    save_at = processor.cycles + slice
  }
}

test "a host that crashes may see a solution again, and misses none" {
  simulate(() => sim.with_crashes(() => {
    search("search.save") catch io.Error(_) {}
  }))

  Disk.restart(Sim.below(9))
  search("search.save")

  var firsts = List<Int>()
  for value in Planner.seen { firsts.push_unique(value) }
  expect firsts == [0, 1, 2, 3, 4, 5, 6, 7]

  var unpaused = Processor(assemble(source))
  while unpaused.next() is not none {}
  expect io.read("search.save") == unpaused.save() and unpaused.scoreboard == [8]
}
