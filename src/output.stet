// What the branches have written. Each turn that a branch runs for adds a segment to one tape, and
// a segment points to the one that it carries on from. So a fork shares all of its parent's output
// by copying a few numbers. Every word has a space before it, even at the start of a line. So a
// line that starts with no space has the rest of a word that was broken.
import ./bytecode { TypeSizeId }
import ./layout { TypeSize }
import ./version { Line }
import ./words { Run, Words, hash_base }

// All that a branch has written, which is `size` bytes that end in `segment`. `line` is where it
// started the last of its lines. The hash covers the words and their type sizes, but not the line
// breaks.
pub data Output {
  segment: u32 = 0,
  size: u32 = 0,
  line: u32 = 0,
  line_count: u32 = 0,
  hash: u32 = 0,
}

// An output's bytes from `start` on are at `at` on the tape, and those before are in `before`.
type Segment { before: u32, start: u32, at: Size }

// A line that begins at this byte of an output.
type LineStart { before: u32, start: u32, type_size: TypeSizeId }

// The tape begins with the words' text, which is copied from there a whole chunk at a time. It's
// been written up to `end`. The first segment and the first line start stand for nothing.
pub type Outputs { tape: List<u8>, end: Size, segments: List<Segment>, starts: List<LineStart> }
  where segments.size > 0 and segments[0].start == 0 and segments[0].before == 0,
    starts.size > 0 and starts[0].start == 0 and starts[0].before == 0,
    every i in 1..segments.size { segments[i].before < i },
    every i in 1..starts.size { starts[i].before < i }

const chunk = 32

pub fn Outputs.new(words: Words) -> Outputs {
  var tape = List<u8>(), segments = List<Segment>(), starts = List<LineStart>()

  // A few versions usually fit in this much.
  tape.reserve(4 * words.text.size + chunk)
  segments.reserve(8)
  starts.reserve(words.list.size / 2 + 1)

  tape.extend(words.text.bytes)
  tape.grow_by(3 * words.text.size + chunk, 0)
  segments.push(Segment { before: 0, start: 0, at: 0 })
  starts.push(LineStart { before: 0, start: 0, type_size: 0 })
  Outputs { tape, end: words.text.size, segments, starts }
}

// Makes this the output that's being written.
pub fn Outputs.resume(edit self, edit output: Output) {
  last = @segments[output.segment]
  before = if last.start == output.size { last.before } else { output.segment }
  output.segment = u32(@segments.size)
  @segments.push(Segment { before, start: output.size, at: @end })
}

// Adds a run that isn't empty to the output that's being written.
pub inline fn Outputs.write(
  edit self,
  edit output: Output,
  words: Words,
  run: Run,
  is_joined: Bool,
  type_size: TypeSizeId,
) {
  start = words.list[run.first].start + u32(is_joined)
  end = words.list[run.end - 1].end
  length = Int(end - start)
  if @end + length + chunk > @tape.size { @tape.grow_by(@tape.size / 2 + length + chunk, 0) }
  @tape.copy32(start, @end)
  for done in chunk..length by chunk { @tape.copy32(Int(start) + done, @end + done) }
  @end += length
  output.size += end - start

  scale = if is_joined { run.hash.scale } else { run.hash.scale *% hash_base }
  output.hash = output.hash *% scale +% run.hash.sum *% (type_size *% 2 +% 1)
}

// Begins a line at this byte of the output, which is a word's space or else follows a hyphen.
pub inline fn Outputs.start_line(
  edit self,
  edit output: Output,
  start: u32,
  type_size: TypeSizeId,
) {
  require output.line < @starts.size

  @starts.push(LineStart { before: output.line, start, type_size })
  output.line = u32(@starts.size - 1)
  output.line_count += 1
}

// Whether two outputs are alike in some way, and the steps that it took to find out.
pub data Comparison { is_same: Bool, steps: Int = 0 }

// Whether two outputs have the same words in the same sizes, wherever their lines break. It reads
// back only as far as the fork that parted them.
pub fn Outputs.compare(self, first: Output, second: Output) -> Comparison {
  claim result.steps >= 0

  if first.hash != second.hash or first.size != second.size { return Comparison { is_same: false } }

  text = @compare_text(first, second)
  if not text.is_same { return text }

  sizes = @compare_type_sizes(first, second)
  Comparison { is_same: sizes.is_same, steps: text.steps + sizes.steps }
}

fn Outputs.compare_text(self, first: Output, second: Output) -> Comparison {
  claim result.steps >= 0

  var a = first.segment, b = second.segment, end = first.size, steps = 0
  while a != b and end > 0 {
    decreases (Int(a) + b, end)

    start = max(@segments[a].start, @segments[b].start)
    steps += 1 + Int(end - start) / 64
    if @bytes(a, start, end) != @bytes(b, start, end) {
      return Comparison { is_same: false, steps }
    }

    if @segments[a].start == start { a = @segments[a].before } else { b = @segments[b].before }
    end = start
  }

  Comparison { is_same: true, steps }
}

// The two outputs have the same text, so each line is compared with those that it overlaps.
fn Outputs.compare_type_sizes(self, first: Output, second: Output) -> Comparison {
  claim result.steps >= 0

  var a = first.line, b = second.line, steps = 0
  while a != b {
    decreases Int(a) + b

    steps += 1
    (line_a, line_b) = (@starts[a], @starts[b])
    if line_a.type_size != line_b.type_size { return Comparison { is_same: false, steps } }

    if line_a.start >= line_b.start { a = line_a.before }
    if line_b.start >= line_a.start { b = line_b.before }
  }

  Comparison { is_same: true, steps }
}

// Returns the bytes from `start` to `end` of an output, which all have to be in this segment.
fn Outputs.bytes(self, segment: u32, start: u32, end: u32) -> [u8] {
  at = @segments[segment].at + Int(start - @segments[segment].start)
  @tape[at..at + Int(end - start)]
}

pub fn Outputs.lines(self, output: Output, type_sizes: Set<TypeSize>) -> List<Line> {
  text = @text(output)
  var lines = List<Line>(), line = output.line, end = Int(output.size), carries_on = false
  lines.reserve(output.line_count)
  while line != 0 {
    LineStart { before, start, type_size } = @starts[line]
    starts_word = text[start] == ' '
    lines.push(Line {
      text: text[Int(start) + Int(starts_word)..end],
      size: type_sizes.key_at(type_size),
      carries_on,
    })

    (line, end, carries_on) = (before, Int(start), not starts_word)
  }

  lines.reverse()
  lines
}

fn Outputs.text(self, output: Output) -> Text {
  var bytes = List.filled(Int(output.size), u8(0)), segment = output.segment, end = output.size
  while end > 0 {
    decreases (segment, end)

    Segment { before, start, .. } = @segments[segment]
    bytes[start..end].copy_from(@bytes(segment, start, end))
    (segment, end) = (before, start)
  }

  bytes.into_text() else panic("whole words were written")
}
