// Frames counted by the lines of a split, and what a repeat's steps do to those counts.
import big { Integer, Nat }

// `values` has one for each setting that the table is split by.
pub data Line { pattern: Text, values: List<Integer> }

pub data TooManyLines {}

// The lines that have been found. Callers only add lines that are really played, so as soon as
// there are more than the limit, the split can be refused.
pub type Lines { limit: Size, numbers: Map<Line, Size> = Map() }

// Frames by line number. None is zero.
pub type Tally { frames: Map<Size, Nat> = Map() }

pub fn Lines.new(limit: Size) -> Lines { Lines { limit } }

// Fails for a split that's known to have at least this many lines, if that's too many.
pub fn Lines.expect_room(self, count: Nat) {
  if count.compare(Nat.from_u64(u64(@limit))) > 0 { fail TooManyLines {} }
}

fn Lines.number(edit self, line: Line) -> Size {
  number = @numbers.get_or_insert(line, @numbers.size)
  if number >= @limit { fail TooManyLines {} }

  number
}

pub fn Tally.new() -> Tally { Tally {} }

pub fn Tally.entries(self, lines: Lines) -> List<(Line, Nat)> {
  @frames.map((number, frames) => (lines.numbers.key_at(number), frames))
}

// Whether this takes enough memory to matter, beside a table that's at the limit.
pub fn Tally.is_large(self, lines: Lines) -> Bool { @frames.size > lines.limit / 100 }

pub fn Tally.count(edit self, line: Line, frames: Nat, edit lines: Lines) {
  @add(lines.number(line), frames)
}

fn Tally.add(edit self, number: Size, frames: Nat) {
  edit total = @frames.get_or_insert(number, Nat.zero())
  total = total.add(frames)
}

// Only the smaller one is gone through, so a large tally is cheap to pass out of a deep nest.
pub fn Tally.merge(edit self, take other: Tally) {
  if other.frames.size > @frames.size { swap(edit self, edit other) }
  for number, frames in other.frames { @add(number, frames) }
}

pub fn Tally.multiply(edit self, times: Nat) {
  if times == Nat.from_u64(1) { return }

  for _, edit frames in @frames { frames = frames.mul(times) }
}

// Raises each line's values by these amounts.
pub fn Tally.shift(edit self, amounts: [Integer], edit lines: Lines) {
  if amounts.all(amount => amount.is_zero()) { return }

  for number, frames in replace(edit @frames, Map()) {
    @count(raised(lines.numbers.key_at(number), amounts, Integer.from_int(1)), frames, edit lines)
  }
}

// Turns the tally of a first pass into that of `passes` passes, each a `stride` above the last.
//
// Lines that are whole strides apart lie on one track. Each line of the first pass adds its frames
// to a stretch of its track, so only the two ends of that stretch are noted, and then each track is
// swept once. The work goes by the lines that come out, however many passes lead to each.
pub fn Tally.repeat(edit self, passes: Nat, stride: [Integer], edit lines: Lines) {
  axis = stride.find_where(amount => not amount.is_zero()) else return @multiply(passes)
  length = passes.to_integer()
  var tracks = Map<Line, List<Edge>>()  // by the line at position 0
  for number, frames in replace(edit @frames, Map()) {
    line = lines.numbers.key_at(number)
    position =
      line.values[axis].div_rem_floor(stride[axis])?.quotient else panic("the axis has a step")
    edit edges = tracks.get_or_insert(raised(line, stride, position.neg()), [])
    edges.push(Edge { position, change: frames.to_integer() })
    edges.push(Edge { position: position.add(length), change: frames.to_integer().neg() })
  }

  for origin, edit edges in tracks {
    edges.sort_with((a, b) => a.position.compare(b.position) < 0)
    @sweep(origin, stride, edges, edit lines)
  }
}

// From this position of a track on, each line has `change` more frames.
data Edge { position: Integer, change: Integer }

fn Tally.sweep(edit self, origin: Line, stride: [Integer], edges: [Edge], edit lines: Lines) {
  var frames = Integer.from_int(0)
  for index in 1..edges.size {
    frames = frames.add(edges[index - 1].change)
    if frames.is_zero() { continue }  // The gap between two stretches may be of any size.

    var position = edges[index - 1].position
    while position != edges[index].position {
      @count(raised(origin, stride, position), frames.magnitude, edit lines)
      position = position.add_int(1)
    }
  }
}

fn raised(line: Line, amounts: [Integer], times: Integer) -> Line {
  values = List.filled_by(amounts.size, index => line.values[index].add(amounts[index].mul(times)))
  Line { pattern: line.pattern, values }
}
