// Sizes that put a sample's end before, on and after the end of a chunk.
table Length | bytes: Size {
  empty      | 0
  short      | 5
  half       | chunk_capacity / 2 - 1
  exact      | chunk_capacity - 1
  one_over   | chunk_capacity
  several    | 3 * chunk_capacity
}

fn cut_into_chunks(text: [u8]) -> List<Chunk> {
  var chunks = List<Chunk>(), start = Position { samples: 0 }, done = 0
  while done < text.size {
    var chunk = Chunk { start }
    done += chunk.fill(text[done..])
    start = chunk.end()
    chunks.push(chunk)
  }

  chunks
}

test "a chunk reads back from its payload" (samples: Size, offset: Size, text: List<u8>) {
  chunk = Chunk { start: Position { samples, offset }, text }
  expect Chunk.from_payload(chunk.to_payload()) == chunk
}

expect Chunk.from_payload([]) is none

test "lost chunks cost exactly the samples that touch them" (lengths: List<Length>, lost: Set<u8>) {
  lines = List.filled_by(lengths.size, at => List.filled(lengths[at].bytes, 'a' + u8(at % 26)))
  var assembler = Assembler.new(1, lines.size), delivered = List<(Int, List<u8>)>()
  for at, chunk in cut_into_chunks(lines.flat_map(line => concat([line, "\n"]))) {
    if lost.has(u8.wrap(at)) { continue }
    assembler.add(chunk, (number, sample) => delivered.push((number, copy sample)))
  }

  var kept = List<(Int, List<u8>)>(), gone = List<Int>(), from = 0
  for at, line in lines {
    var is_touched = false
    for chunk in from / chunk_capacity..=(from + line.size) / chunk_capacity {
      if lost.has(u8.wrap(chunk)) { is_touched = true }
    }

    if is_touched { gone.push(at + 1) } else { kept.push((at + 1, line)) }
    from += line.size + 1
  }

  expect delivered == kept
  gaps = assembler.finish()
  expect gaps.flat_map(gap => List.filled_by(gap.last - gap.first + 1, n => gap.first + n)) == gone
}
