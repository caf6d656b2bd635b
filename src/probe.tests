// Test helpers that drive the store in probe/ on the fake disk.
import io
import random
import ./faults
import ./findings { Finding }
import ./layout { first_log_page }
import ./memory
import ./page
import ./samples { SampleRange, chunk_capacity }
import ./state { State }
import ./store { LogFull, NoSuchSample, NotAStore }

// ---- Commands, each of which is one boot ----

pub fn boot() -> List<Finding> {
  var opened = store.open("probe")
  opened.take_findings()
}

pub fn append(lines: Str, reset_after: Size? = none) {
  var opened = store.open("probe", reset_after)
  opened.append(lines)
}

pub fn release(last: Int, reset_after: Size? = none) {
  var opened = store.open("probe", reset_after)
  opened.release(last)
}

pub fn patrol(rounds: Int, reset_after: Size? = none) -> List<Finding> {
  var opened = store.open("probe", reset_after)
  for _ in 0..rounds { _ = opened.patrol() }
  opened.take_findings()
}

pub fn saved_state() -> State {
  opened = store.open("probe")
  opened.state
}

// Returns false if a reset or a power cut stopped the command.
pub fn finishes(
  command: fn() fails memory.Reset | io.Error | memory.WrongSize | NotAStore | LogFull | NoSuchSample,
) -> Bool {
  command() catch e {
    match e {
      memory.Reset(_) | io.Error(_) => return false
      else => panic("only a reset or a power cut can stop a command")
    }
  }

  true
}

// ---- Reading ----

// What a read gives: each sample with its number and its newline, and the samples that are lost.
pub data Contents { samples: List<(Int, Text)>, gaps: List<SampleRange> = [] }

pub fn Contents.text(self) -> Text { @samples.map(((_, line)) => line).join("") }

pub fn Contents.lost(self) -> List<Int> {
  @gaps.flat_map(run => List.filled_by(run.last - run.first + 1, at => run.first + at))
}

// Every number that the read accounted for, as often as it did.
pub fn Contents.numbers(self) -> List<Int> {
  (@samples.map(((number, _)) => number) + @lost()).sorted()
}

pub fn contents(from: Int = 1, to: Int? = none) -> Contents {
  var opened = store.open("probe"), samples = List<(Int, Text)>()
  gaps =
    opened.read((number, sample) => samples.push((number, "{sample.utf8_lossy()}\n")), from, to)
  Contents { samples, gaps }
}

// What a read should give for these lines, if none is lost and the first has this number.
pub fn intact(text: Str, first: Int = 1) -> Contents {
  lines = text.lines()
  Contents { samples: List.filled_by(lines.size, at => (first + at, "{lines[at]}\n")) }
}

pub fn gap(first: Int, last: Int) -> SampleRange { SampleRange { first, last } }

// ---- The memory ----

pub fn log_image() -> List<u8> { copy faults.image()[first_log_page * page.size..] }

pub fn destroy_state() {
  for address in layout.state_copies { faults.destroy(address) }
}

// ---- Samples to store ----

// A sample that takes this many bytes of the log.
pub fn line_of(letter: Str, size: Size) -> Text { letter.repeat(size - 1) + "\n" }

pub const full_page = line_of("p", chunk_capacity)

// Sizes that put a sample's end before, on and after the end of a page.
pub const edge_sizes = [
  1,
  5,
  chunk_capacity / 2,
  chunk_capacity - 1,
  chunk_capacity,
  2 * chunk_capacity,
]

// Lines that take exactly this many bytes, and can't pass for another step's.
pub fn lines_of(edit rng: random.Rng, step: Int, bytes: Int) -> List<Text> {
  var lines = List<Text>(), left = bytes
  while left > 0 {
    size = if rng.chance(0.5) {
      edge_sizes[rng.below(edge_sizes.size)]
    } else {
      1 + rng.below(3000)
    }

    lines.push("{"{step}.{lines.size};".repeat(size).first_bytes(min(size, left) - 1)}\n")
    left -= min(size, left)
  }

  lines
}

// Often the whole range, since the bugs are at its end.
pub fn up_to(edit rng: random.Rng, most: Int) -> Int {
  if rng.chance(0.3) { most } else { rng.below(most + 1) }
}
