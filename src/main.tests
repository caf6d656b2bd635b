// These tests run the real main on a simulated machine.
import server/scenarios {
  CommandResult, check_all_or_nothing, check_concurrent, read_file_bytes, run_command, write_file,
}
import system { FakeDisk, FakeStdout }
import ./faults
import ./page
import ./samples

// Runs a test's commands on a machine that has a small store, with two samples in page 64.
fn with_probe(scene: fn()) {
  scenarios.run(main, autostart: false, () => {
    expect run_command("init probe --pages 32") == CommandResult {}
    expect run_command("append probe", input: "ice\ndust\n")
      == CommandResult { stdout: "stored 2 samples, 2 in all\n" }
    scene()
  })
}

fn flip_bits(address: Int, bits: [Int]) {
  var image = read_file_bytes("probe/memory") else panic("init made it")
  for bit in bits { image[address * page.size + bit / 8] ^= u8(1) << (bit % 8) }
  write_file("probe/memory", image)
}

// Two flips in one code word are beyond repair.
fn destroy(addresses: [Int]) {
  for address in addresses { flip_bits(address, [300, 364]) }
}

// The numbers from 1 to `last`, each on a line.
fn seq(last: Size) -> Text { List.filled_by(last, at => "{at + 1}\n").join("") }

const state_is_lost = "page 0: beyond repair\npage 63: beyond repair\n"

// A sample that fills a page.
const full_page = "x".repeat(samples.chunk_capacity - 1) + "\n"

test "samples are stored and read back" with scenarios {
  with_probe(() => {
    expect run_command("append probe", input: "\nrock").stdout == "stored 2 samples, 4 in all\n"
    expect run_command("append probe").stdout == "stored 0 samples, 4 in all\n"
    expect run_command("read probe") == CommandResult { stdout: "ice\ndust\n\nrock\n" }
    expect run_command("read probe -n").stdout == "1\tice\n2\tdust\n3\t\n4\trock\n"
  })
}

test "radiation and resets are reported apart, and added up" with scenarios {
  with_probe(() => {
    flip_bits(64, [300, 301, 302])
    expect run_command("read probe")
      == CommandResult { stdout: "ice\ndust\n", stderr: "page 64: corrected 3 bits\n" }

    expect run_command("append probe --reset-after 3000", input: "lost\n")
      == CommandResult { exit_code: 4, stderr: "mend: the computer reset\n" }
    expect run_command("append probe", input: "gas\n").stderr
      == "reset: abandoned a write that hadn't changed anything yet\n"

    expect run_command("append probe --reset-after 7500", input: "rock\n").exit_code == 4
    expect run_command("read probe") == CommandResult {
      stdout: "ice\ndust\ngas\nrock\n",
      stderr: "reset: recovered an interrupted write from the journal\n",
    }

    expect run_command("status probe").stdout == """
      samples: 4
      released: 0
      bytes used: 18 of 29696
      patrol rounds: 0
      corrected bits: 3
      recovered writes: 1
      abandoned writes: 1
      rebuilt pages: 0
      pages beyond repair: 0
      region 0 (pages 64 to 64): heat 768, 0 beyond repair

      """
  })
}

test "a page beyond repair is reported with the samples that it took" with scenarios {
  with_probe(() => {
    destroy([64])
    expect run_command("append probe", input: "rock\n")
      == CommandResult { stdout: "stored 1 sample, 3 in all\n", stderr: "page 64: beyond repair\n" }
    expect run_command("read probe -n") == CommandResult {
      exit_code: 1,
      stdout: "3\trock\n",
      stderr: "page 64: beyond repair\nsamples 1 to 2 are lost\n",
    }
  })
}

test "the patrol reports its rounds, returns to trouble, and names a lost page once"
    with scenarios {
  with_probe(() => {
    destroy([64])
    flip_bits(67, [5])
    expect run_command("patrol probe --rounds 3") == CommandResult {
      exit_code: 1,
      stdout: """
        round 1: regions 0 1
        page 64: beyond repair
        round 2: regions 0 2 3
        page 67: corrected 1 bit
        round 3: regions 0 3 4 5

        """,
    }

    expect run_command("status probe").stdout.contains("\npages beyond repair: 1\n")
  })
}

test "flip changes exactly the bits that it's given" with scenarios {
  with_probe(() => {
    before = read_file_bytes("probe/memory")
    expect run_command("flip probe 95 0 9 8191") == CommandResult {}
    expect read_file_bytes("probe/memory") != before
    flip_bits(95, [0, 9, 8191])
    expect read_file_bytes("probe/memory") == before
  })
}

test "irradiate stays in its pages, and a seed repeats it" with scenarios {
  with_probe(() => {
    before = read_file_bytes("probe/memory")
    for _ in 0..2 {
      expect run_command("irradiate probe --flips 50 --seed 7") == CommandResult {}
    }

    expect read_file_bytes("probe/memory") == before

    expect run_command("irradiate probe --flips 3 --first 65 --last 65 --seed 1").exit_code == 0
    expect run_command("patrol probe --rounds 1")
      == CommandResult { stdout: "round 1: regions 0 1\npage 65: corrected 3 bits\n" }
  })
}

test "each refusal has its exit code, and changes nothing" with scenarios {
  with_probe(() => {
    expect run_command("init probe").exit_code == 2
    expect run_command("init other --pages 31").exit_code == 2
    expect run_command("flip probe 96 0") == CommandResult {
      exit_code: 2,
      stderr: "mend: there's no page 96 in a memory of 96 pages\n",
    }

    expect run_command("flip probe 64 8192").exit_code == 2
    for range in ["--first 96", "--last 96", "--first 5 --last 4"] {
      expect run_command("irradiate probe --flips 1 {range}").exit_code == 2
    }

    expect run_command("read other")
      == CommandResult { exit_code: 2, stderr: "mend: other/memory: no such file or folder\n" }
    expect run_command("append probe", input: "x".repeat(30_000)) == CommandResult {
      exit_code: 3,
      stderr: "mend: the log is full: 30001 bytes don't fit in the 29687 that are free\n",
    }

    expect run_command("append probe", input: "x".repeat(100_000)).exit_code == 3
    expect run_command("read probe") == CommandResult { stdout: "ice\ndust\n" }
  })
}

test "whatever fails, an append is stored whole or not at all" with scenarios {
  set_time_limit(120s)
  with_probe(() => {
    check_all_or_nothing(
      "append probe",
      input: "rock\n".repeat(200),
      reads: ["read probe"],
      ignored_files: ["probe/memory"],
    )
  })
}

test "whatever fails during a repair, the page is no worse" with scenarios {
  set_time_limit(120s)
  with_probe(() => {
    flip_bits(64, List.filled_by(64, word => 256 + word))
    simulate(() => { _ = run_command("patrol probe --rounds 1") })
    read = run_command("read probe")
    expect read.exit_code == 0 and read.stdout == "ice\ndust\n"
  })
}

test "two commands at once act as if one ran after the other" with scenarios {
  set_time_limit(120s)
  with_probe(
    () => check_concurrent(
      "append probe",
      each("append probe", "read probe", "release probe 3"),
      reads: ["read probe"],
      first_input: "rock\n",
      second_input: "gas\n",
    )
  )
}

test "read prints a range, and reports only the losses in it" with scenarios {
  with_probe(() => {
    destroy([64])
    _ = run_command("append probe", input: "rock\ngas\nflux\n")
    expect run_command("read probe --from 4 --to 4 -n") == CommandResult { stdout: "4\tgas\n" }
    expect run_command("read probe --from 3 --to 99")
      == CommandResult { stdout: "rock\ngas\nflux\n" }
    expect run_command("read probe --from 6") == CommandResult {}
    expect run_command("read probe --from 2 --to 3") == CommandResult {
      exit_code: 1,
      stdout: "rock\n",
      stderr: "page 64: beyond repair\nsample 2 is lost\n",
    }

    for range in ["--from 0", "--from -1", "--to 0", "--from 3 --to 2"] {
      refused = run_command("read probe {range}")
      expect refused.exit_code == 2 and refused.stdout == ""
    }
  })
}

test "release counts what it newly gave up, and can be repeated" with scenarios {
  with_probe(() => {
    _ = run_command("append probe", input: "a\n".repeat(4998))
    expect run_command("release probe 5001")
      == CommandResult { exit_code: 2, stderr: "mend: there's no sample 5001\n" }
    expect run_command("release probe -1").exit_code == 2
    expect run_command("release probe 1200")
      == CommandResult { stdout: "released 1,200 samples, 3,800 kept\n" }
    for last in [1200, 7, 0] {
      expect run_command("release probe {last} --reset-after 0")
        == CommandResult { stdout: "released 0 samples, 3,800 kept\n" }
    }

    expect run_command("release probe 4999").stdout == "released 3,799 samples, 1 kept\n"
    expect run_command("release probe 5000").stdout == "released 1 sample, 0 kept\n"
    expect run_command("append probe", input: "rock\n").stdout == "stored 1 sample, 5,001 in all\n"
    expect run_command("status probe").stdout.starts_with("samples: 5001\nreleased: 5000\n")
  })
}

test "read names the released samples in its range, and never prints them" with scenarios {
  with_probe(() => {
    _ = run_command("append probe", input: "rock\n")
    _ = run_command("release probe 2")
    expect run_command("read probe -n")
      == CommandResult { stdout: "3\trock\n", stderr: "samples 1 to 2 were released\n" }
    expect run_command("read probe --to 1") == CommandResult { stderr: "sample 1 was released\n" }
    expect run_command("read probe --from 2")
      == CommandResult { stdout: "rock\n", stderr: "sample 2 was released\n" }
    expect run_command("read probe --from 3") == CommandResult { stdout: "rock\n" }
  })
}

test "release recovers first, and obeys --reset-after" with scenarios {
  with_probe(() => {
    expect run_command("append probe --reset-after 7500", input: "rock\n").exit_code == 4
    expect run_command("release probe 1") == CommandResult {
      stdout: "released 1 sample, 2 kept\n",
      stderr: "reset: recovered an interrupted write from the journal\n",
    }

    expect run_command("release probe 3 --reset-after 3000")
      == CommandResult { exit_code: 4, stderr: "mend: the computer reset\n" }
    expect run_command("read probe").stdout == "dust\nrock\n"
  })
}

test "whatever fails, a release happens whole or not at all" with scenarios {
  set_time_limit(120s)
  with_probe(() => {
    _ = run_command("append probe", input: "rock\n".repeat(400))
    check_all_or_nothing(
      "release probe {each(300, 402)}",
      reads: ["read probe -n"],
      ignored_files: ["probe/memory"],
    )
  })
}

test "released room is reused, and a sample may span the join" with scenarios {
  scenarios.run(main, autostart: false, () => {
    expect run_command("init probe --pages 32") == CommandResult {}
    expect run_command("append probe", input: "x".repeat(27_839) + "\nice\ndust\nflux\n")
      == CommandResult { stdout: "stored 4 samples, 4 in all\n" }
    expect run_command("release probe 5")
      == CommandResult { exit_code: 2, stderr: "mend: there's no sample 5\n" }
    expect run_command("release probe 2")
      == CommandResult { stdout: "released 2 samples, 2 kept\n" }

    newer = "y".repeat(1999) + "\nwind\nrain\n"
    expect run_command("append probe", input: newer)
      == CommandResult { stdout: "stored 3 samples, 7 in all\n" }
    expect run_command("read probe -n --to 4")
      == CommandResult { stdout: "3\tdust\n4\tflux\n", stderr: "samples 1 to 2 were released\n" }
    expect run_command("read probe --from 5 --to 99") == CommandResult { stdout: newer }
    expect run_command("status probe").stdout == """
      samples: 7
      released: 2
      bytes used: 2024 of 29696
      patrol rounds: 0
      corrected bits: 0
      recovered writes: 0
      abandoned writes: 0
      rebuilt pages: 0
      pages beyond repair: 0

      """
  })
}

test "read --release prints its range and gives it up, and can be repeated" with scenarios {
  with_probe(() => {
    _ = run_command("append probe", input: "flux\ngas\nrock\n")
    expect run_command("read probe --to 2 --release")
      == CommandResult { stdout: "ice\ndust\n", stderr: "released 2 samples, 3 kept\n" }
    expect run_command("read probe --to 2 --release")
      == CommandResult { stderr: "samples 1 to 2 were released\nreleased 0 samples, 3 kept\n" }

    backwards = run_command("read probe --from 3 --to 2 --release")
    expect backwards.exit_code == 2 and backwards.stdout == ""
    expect backwards.stderr.contains("--to is before --from")

    rest = "3\tflux\n4\tgas\n5\trock\n"
    expect run_command("read probe -n")
      == CommandResult { stdout: rest, stderr: "samples 1 to 2 were released\n" }
    expect run_command("read probe -n --from 3 --to 99 --release")
      == CommandResult { stdout: rest, stderr: "released 3 samples, 0 kept\n" }
    expect run_command("status probe").stdout == """
      samples: 5
      released: 5
      bytes used: 0 of 29696
      patrol rounds: 0
      corrected bits: 0
      recovered writes: 0
      abandoned writes: 0
      rebuilt pages: 0
      pages beyond repair: 0

      """
  })
}

test "read --release never gives up a sample before its range" with scenarios {
  with_probe(() => {
    _ = run_command("append probe", input: "rock\n")
    before = read_file_bytes("probe/memory")
    refusal = "mend: --release must start at the oldest kept sample"
    expect run_command("read probe --from 2 --to 2 --release")
      == CommandResult { exit_code: 2, stderr: "{refusal}: sample 1 is still kept before --from\n" }

    expect run_command("read probe --from 3 --release") == CommandResult {
      exit_code: 2,
      stderr: "{refusal}: samples 1 to 2 are still kept before --from\n",
    }

    for range in ["--from 4", "--from 4 --to 99", "--from {Int.max_value()}"] {
      expect run_command("read probe {range} --release")
        == CommandResult { stderr: "released 0 samples, 3 kept\n" }
    }

    expect read_file_bytes("probe/memory") == before
  })
}

test "read --release reports lost samples as read does, and gives them up too" with scenarios {
  with_probe(() => {
    destroy([64])
    _ = run_command("append probe", input: "rock\ngas\n")
    expect run_command("read probe --from 3 --release").exit_code == 2
    expect run_command("read probe --to 1 --release") == CommandResult {
      exit_code: 1,
      stderr: "page 64: beyond repair\nsample 1 is lost\nreleased 1 sample, 3 kept\n",
    }

    expect run_command("read probe -n --to 3 --release") == CommandResult {
      exit_code: 1,
      stdout: "3\trock\n",
      stderr: """
        page 64: beyond repair
        sample 1 was released
        sample 2 is lost
        released 2 samples, 1 kept

        """,
    }

    expect run_command("read probe --from 4") == CommandResult { stdout: "gas\n" }
  })
}

// Each sample fills a page, and the release's bisection starts in the middle of the log.
test "damage that only the release meets is reported before its last line" with scenarios {
  with_probe(() => {
    _ = run_command("release probe 2")
    _ = run_command("append probe", input: full_page.repeat(20))
    is_ruined = each(false, true)
    if is_ruined { destroy([75]) } else { flip_bits(75, [300]) }

    finding = if is_ruined { "beyond repair" } else { "corrected 1 bit" }
    expect run_command("read probe --from 3 --to 3 --release") == CommandResult {
      stdout: full_page,
      stderr: "page 75: {finding}\nreleased 1 sample, 19 kept\n",
    }
  })
}

test "read --release makes room in a full log, and follows it across the join" with scenarios {
  with_probe(() => {
    filler = "x".repeat(29_686) + "\n"
    _ = run_command("append probe", input: filler)
    expect run_command("append probe", input: "\n").exit_code == 3
    expect run_command("read probe --release")
      == CommandResult { stdout: "ice\ndust\n" + filler, stderr: "released 3 samples, 0 kept\n" }

    // The second of these samples spans the join.
    for turn in 0..3 {
      line = "{turn}".repeat(19_999) + "\n"
      expect run_command("append probe", input: line).exit_code == 0
      expect run_command("read probe --from {4 + turn} --release")
        == CommandResult { stdout: line, stderr: "released 1 sample, 0 kept\n" }
    }
  })
}

// The model is a count of the released samples. A plain read says what there is to print.
test "read --release prints what read does, and gives up just that" with scenarios {
  with_probe(() => {
    _ = run_command("append probe", input: "rock\n")
    (released, from, to) = (each(0..=3), each(1..=4), each(0..=4))
    _ = run_command("release probe {released}")
    command = "read probe -n --from {from}" + if to == 0 { "" } else { " --to {to}" }
    plain = run_command(command)
    taken = run_command("{command} --release")

    printed = plain.stdout.lines().size
    skips_kept = printed > 0 and not plain.stdout.starts_with("{released + 1}\t")
    is_refused = plain.exit_code == 2 or skips_kept
    if is_refused {
      expect taken.exit_code == 2 and taken.stdout == ""
    } else {
      given_up = printed.with_noun("sample", "samples")
      summary = "released {given_up}, {3 - released - printed} kept\n"
      expect taken == CommandResult { stdout: plain.stdout, stderr: plain.stderr + summary }
    }

    gone = if is_refused { released } else { released + printed }
    expect run_command("read probe").stdout == ["ice\n", "dust\n", "rock\n"][gone..].join("")
  })
}

// The read's repair writes 12 pages. The release writes 10, and raises its applying flag with the
// sixth.
test "a reset in read --release gives up all of its range or none, and only once it's printed"
    with scenarios {
  with_probe(() => {
    _ = run_command("append probe", input: "rock\n")
    flip_bits(64, [300])
    pages_written = each(0..=22)
    taken = run_command("read probe --to 2 --release --reset-after {pages_written * page.size}")
    expect taken.exit_code == if pages_written < 22 { 4 } else { 0 }
    expect taken.stderr.contains("released") == (pages_written == 22)
    if pages_written >= 12 { expect taken.stdout == "ice\ndust\n" }
    expect run_command("read probe").stdout
      == if pages_written < 18 { "ice\ndust\nrock\n" } else { "rock\n" }
  })
}

test "lost samples are named before a reset can hide that they were given up" with scenarios {
  with_probe(() => {
    destroy([64])
    expect run_command("read probe --release --reset-after {19 * page.size}") == CommandResult {
      exit_code: 4,
      stderr: "page 64: beyond repair\nsamples 1 to 2 are lost\nmend: the computer reset\n",
    }

    expect run_command("status probe").stdout.starts_with("samples: 2\nreleased: 2\n")
  })
}

test "whatever fails in read --release, each sample has been printed or is still kept"
    with scenarios {
  set_time_limit(120s)
  with_probe(() => {
    _ = run_command("append probe", input: "rock\n")
    flip_bits(64, [300])
    var taken = CommandResult {}
    simulate(() => { taken = run_command("read probe --to 2 --release") })

    kept = run_command("read probe").stdout
    if kept == "rock\n" {
      expect taken.stdout == "ice\ndust\n"
    } else {
      expect kept == "ice\ndust\nrock\n" and taken.exit_code != 0
    }
  })
}

test "read --release gives up nothing that another command adds or takes meanwhile" with scenarios {
  set_time_limit(120s)
  with_probe(
    () => check_concurrent(
      "read probe --release",
      each("append probe", "read probe --release", "release probe 1"),
      reads: ["read probe -n"],
      second_input: "gas\n",
    )
  )
}

test "kept samples that are lost with the state are reported, wherever a release was recorded"
    with scenarios {
  scenarios.run(main, autostart: false, () => {
    log_pages = each(32, 256)
    _ = run_command("init probe --pages {log_pages}")
    _ = run_command("append probe", input: seq(5))
    _ = run_command("release probe 2")
    if log_pages == 32 {
      destroy([80])
      expect run_command("patrol probe").exit_code == 0
    } else {
      expect run_command("append probe --reset-after 130000", input: seq(20_000)).exit_code == 4
      expect run_command("status probe").exit_code == 0
    }

    destroy([0, 63, 64])
    loss = "page 64: beyond repair\nsamples 1 to 2 were released\nsample 3 is lost\n"
    expect run_command("read probe") == CommandResult { exit_code: 1, stderr: state_is_lost + loss }
    expect run_command("append probe", input: "ice\n")
      == CommandResult { stdout: "stored 1 sample, 4 in all\n" }
    expect run_command("read probe")
      == CommandResult { exit_code: 1, stdout: "ice\n", stderr: loss }
  })
}

test "samples that are lost with the state are reported, past a page that a write never reached"
    with scenarios {
  scenarios.run(main, autostart: false, () => {
    _ = run_command("init probe --pages 32")
    expect run_command("append probe --reset-after 7000", input: "ice\n").exit_code == 4
    destroy([4])
    expect run_command("append probe", input: "dust\nflux\n").stdout
      == "stored 2 samples, 3 in all\n"
    expect run_command("read probe").stdout == "dust\nflux\n"

    destroy([0, 63, 65])
    expect run_command("read probe") == CommandResult {
      exit_code: 1,
      stderr: state_is_lost + "page 65: beyond repair\nsample 1 is lost\n",
    }
  })
}

// It refuses the writes whose bits are set, starting from the lowest, and takes the others.
shared type FlakyStderr { refusals: Size, text: Text = "" }

FlakyStderr is Stderr {
  fn write(edit self, bytes: [u8]) -> Stderr.write {
    is_refused = @refusals % 2 == 1
    @refusals /= 2
    if is_refused { return :failed(:other) }
    @text.add(bytes.utf8_lossy())
    :done
  }
}

// Each sample fills a page. The longest report has two pages, two samples and the release.
test "whichever writes to standard error fail, a range is released just if its losses were named"
    with Fs, Disk, FileInfo, FileControl = FakeDisk.new(),
      Stdout, Console = FakeStdout.new(),
      Stderr = FlakyStderr { refusals: each(0..32) } {
  store.create("probe", 32)
  var opened = store.open("probe")
  opened.append(full_page.repeat(5))
  _ = take opened
  for number in [2, 4] { faults.destroy(first_log_page + number - 1) }

  (to, release) = (each(1, 3, 5), each(false, true))
  exit = run_read("probe", none, Read { numbered: false, to, release }) catch _ { :trouble }

  lost = [2, 4].filter(number => number <= to)
  is_refused = release and not lost.all(number => Stderr.text.contains("sample {number} is lost\n"))
  expect exit == if is_refused { :trouble } else if lost.is_empty() { :ok } else { :beyond_repair }
  expect Stdout.out.size == full_page.size * (to - lost.size)
  reopened = store.open("probe")
  expect reopened.state.released == if release and not is_refused { to } else { 0 }
}

test "a copy that's half done, or too long, is refused untouched" with scenarios {
  scenarios.run(main, autostart: false, () => {
    _ = run_command("init probe --pages 64")
    _ = run_command("append probe", input: seq(10_000))
    expect run_command("append probe --reset-after 7500", input: "x\n").exit_code == 4
    whole = read_file_bytes("probe/memory") else panic("init made it")

    size = each(96, 129) * page.size
    resized = copy concat([whole, [u8(0); page.size]])[..size]
    write_file("probe/memory", resized)
    expect run_command("status probe")
      == CommandResult { exit_code: 2, stderr: "mend: the memory file has the wrong size\n" }

    refused = read_file_bytes("probe/memory") else panic("it's still there")
    expect refused == resized

    // The rest is copied, or the excess is cut off.
    write_file("probe/memory", concat([refused, whole[min(size, whole.size)..]])[..whole.size])
    expect run_command("read probe") == CommandResult {
      stdout: seq(10_000) + "x\n",
      stderr: "reset: recovered an interrupted write from the journal\n",
    }
  })
}

test "a store with pages of zeros in front of it is refused untouched" with scenarios {
  with_probe(() => {
    whole = read_file_bytes("probe/memory") else panic("init made it")
    moved = List.filled(each(1, 3, 64) * page.size, u8(0)) + whole
    write_file("probe/memory", moved)
    expect run_command("status probe")
      == CommandResult { exit_code: 2, stderr: "mend: the memory file isn't a store\n" }
    expect read_file_bytes("probe/memory") == moved
  })
}

test "a store's first day: flips, a patrol, a reset and two refusals" with scenarios {
  scenarios.run(main, autostart: false, () => {
    expect run_command("init probe --pages 32") == CommandResult {}
    expect run_command("append probe", input: "ice\n\ndust")
      == CommandResult { stdout: "stored 3 samples, 3 in all\n" }
    expect run_command("flip probe 64 300 301 302") == CommandResult {}
    expect run_command("patrol probe --rounds 3") == CommandResult {
      stdout: """
        round 1: regions 0 1
        page 64: corrected 3 bits
        round 2: regions 0 2 3
        round 3: regions 0 4 5

        """,
    }

    expect run_command("append probe --reset-after 3000", input: "gas\n")
      == CommandResult { exit_code: 4, stderr: "mend: the computer reset\n" }

    skipping = run_command("read probe --from 2 --release")
    expect skipping.exit_code == 2 and skipping.stdout == "" and skipping.stderr.contains("oldest")
    too_long = run_command("append probe", input: "z".repeat(29_686) + "\n")
    expect too_long.exit_code == 3 and too_long.stdout == "" and too_long.stderr.contains("full")

    expect run_command("status probe") == CommandResult {
      stdout: """
        samples: 3
        released: 0
        bytes used: 10 of 29696
        patrol rounds: 3
        corrected bits: 3
        recovered writes: 0
        abandoned writes: 1
        rebuilt pages: 0
        pages beyond repair: 0
        region 0 (pages 64 to 64): heat 514, 0 beyond repair

        """,
    }
  })
}
