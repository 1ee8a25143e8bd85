import system { FakeDisk, FakeStdout }
import /tests/messages { message_of }
import ./helpers { is_in_readme, week }

with Fs, Disk, FileInfo, FileControl = FakeDisk.new()

const this_host: Str = embed "saving_host.stet"

expect is_in_readme(this_host)

// What a run of the host printed, and its failure.
fn run_host(minds: [Int]) -> (Text, Text?) {
  var stdout = FakeStdout.new()
  failure = with Console = edit stdout { message_of(() => search("roster.save", minds)) }
  (stdout.out.utf8_lossy(), failure)
}

const refused: (Text, Text?) = ("", "the save is for other costs")

test "a finished search isn't passed off as the answer for new costs" {
  expect run_host(week).1 is none
  saved = io.read("roster.save")

  var changed = copy week
  changed[1] = 9
  for other in [changed, copy week[..24]] {
    expect run_host(other) == refused and io.read("roster.save") == saved
  }

  expect run_host(week) == ("So far: [1, 3, 1, 0, 2, 3, 0]\n", none)
}

test "too few costs are refused, and no file is written" {
  expect run_host(week[..24]) == ("", "the input has 24 words, and the program takes 28")
  expect Fs.files.is_empty()
}

// A cost is changed, the table is cut short, or it runs on.
type Change = none_at_all | cost(u8, u8) | cut(u8) | more(List<u8>)

fn changed_by(change: Change, minds: [Int]) -> List<Int> {
  var changed = copy minds
  match change {
    :none_at_all => {}
    :cost(at, cost) => changed[at % changed.size] = cost
    :cut(size) => changed.truncate(size % changed.size)
    :more(extra) => changed.extend(extra.map(cost => Int(cost)))
  }

  changed
}

test "a save from any point is carried on for its own costs, and refused for all others" (
  drawn: [u8; 28],
  cycles: u16,
  change: Change,
) {
  minds = drawn.map(cost => Int(cost))

  // A save from before there was `.input` has a program without it.
  var processor = Processor(assemble(each(source, source.replace(".input", ";"))), minds)
  while processor.run(cycles - processor.cycles) is :solution(_) {}
  saved = processor.save()
  io.save("roster.save", saved)

  given = changed_by(change, minds)
  if given == minds {
    while processor.next() is not none {}
    expect run_host(given).1 is none and io.read("roster.save") == processor.save()
  } else {
    expect run_host(given) == refused and io.read("roster.save") == saved
  }
}
