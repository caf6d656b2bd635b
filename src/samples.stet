// The sample log as a stream of lines, cut into chunks that each fill a page.
//
// A sample may span any number of chunks. Each chunk says where in the stream it starts, so a lost
// page costs only the samples that touch it, and the others keep their numbers.
import ./page

const header_size = 16
pub const chunk_capacity = page.capacity - header_size

// A place in the stream: after this many whole samples, and `offset` bytes into the next.
pub data Position { samples: Int, offset: Int = 0 }

pub Position is Ordered

pub fn Position.samples_begun(self) -> Int {
  if @offset > 0 { @samples + 1 } else { @samples }
}

pub data Chunk { start: Position, text: List<u8> = [] }

pub fn Chunk.end(self) -> Position {
  claim result.samples == @start.samples + @text.count(byte => byte == '\n')

  last_break = @text.find_last('\n')
    else return Position { samples: @start.samples, offset: @start.offset + @text.size }

  Position {
    samples: @start.samples + @text.count(byte => byte == '\n'),
    offset: @text.size - last_break - 1,
  }
}

// Does it hold any part of a sample whose number is above this one?
pub fn Chunk.goes_past(self, number: Int) -> Bool {
  not @text.is_empty() and @end().samples_begun() > number
}

// Adds as much of the text as fits, and returns how much that was.
pub fn Chunk.fill(edit self, text: [u8]) -> Size {
  fitting = text.first_items(chunk_capacity - @text.size)
  @text.extend(fitting)
  fitting.size
}

pub fn Chunk.to_payload(self) -> List<u8> {
  concat([u64(@start.samples).le_bytes(), u64(@start.offset).le_bytes(), @text])
}

// Returns none for a blank page.
pub fn Chunk.from_payload(payload: [u8]) -> Chunk? {
  samples = try Size.of(try payload.le64(0))
  offset = try Size.of(try payload.le64(8))
  Chunk { start: Position { samples, offset }, text: copy payload[header_size..] }
}

pub proof fn chunk_reads_back(chunk: Chunk) {
  require 0 <= chunk.start.samples <= 1 << 56, 0 <= chunk.start.offset <= 1 << 56
  claim if chunk.to_payload() returns payload { Chunk.from_payload(payload) == chunk }
}

// Samples in a row, numbered from 1, with both ends included.
pub data SampleRange { first: Int, last: Int }

pub fn SampleRange.is_empty(self) -> Bool { @last < @first }

// Joins chunks into samples. Give it the chunks in order, leaving out any that are lost.
pub type Assembler {
  partial: List<u8> = [],  // the start of a sample
  partial_index: Int = 0,  // how many samples come before that one
  accounted: Int,          // how many have been delivered or put in a gap, or aren't wanted
  last: Int,               // the last one that's wanted
  gaps: List<SampleRange> = [],
}

// It's for the samples from `first` to `last`, both included.
pub fn Assembler.new(first: Int, last: Int) -> Assembler {
  Assembler { accounted: first - 1, last }
}

// Have the chunks gone past the last sample that's wanted?
pub fn Assembler.is_done(self) -> Bool { @accounted >= @last }

// Passes each wanted sample that this chunk completes to `deliver`, with its number.
pub fn Assembler.add<E>(edit self, chunk: Chunk, deliver: fn(Int, [u8]) fails E) {
  var at = chunk.start, from = 0
  while from < chunk.text.size and at.samples < @last {
    (piece, after) = chunk.text[from..].cut('\n')
    if at.offset == 0 {
      @partial.clear()
      @partial_index = at.samples
    }

    is_unbroken = @partial_index == at.samples and @partial.size == at.offset
    if is_unbroken { @partial.extend(piece) }
    if after is none { return }

    if is_unbroken and at.samples >= @accounted {
      @skip_to(at.samples)
      @accounted += 1
      deliver(@accounted, @partial)
    }

    at = Position { samples: at.samples + 1 }
    from += piece.size + 1
  }

  if at.samples >= @last { @skip_to(@last) }
}

// Returns the samples that weren't delivered, out of those that were wanted.
pub fn Assembler.finish(take self) -> List<SampleRange> {
  @skip_to(@last)
  @gaps
}

fn Assembler.skip_to(edit self, samples: Int) {
  if samples <= @accounted { return }
  @gaps.push(SampleRange { first: @accounted + 1, last: samples })
  @accounted = samples
}
