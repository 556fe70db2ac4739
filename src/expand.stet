// Plays a plan from its start. This is the only code that unrolls repeats.
part proofs/expand

import big { Integer, Nat }
import ./meaning { Show, as_numbers, changed, in_pass, item_count, play, play_passes, unrolled }
import ./plan { Plan, Repeat }
import ./recording { Row, as_show }

const one = Nat.from_u64(1)

// A repeat that's being played.
type Level {
  repeat: Repeat,
  outer_values: List<Integer>,
  pass: Nat = Nat.zero(),
  next_item: Size = 0,
}

// Gives a row for each `show` that's played, in order, so that a test of any length can be
// streamed.
pub type Player { plan: read Plan, levels: List<Level>, values: List<Integer> }

// Passes the recording's lines to `add` one by one.
pub fn write_recording<E>(plan: Plan, add: fn([u8]) fails E) {
  add(recording.header_line(plan.settings.map(setting => setting.name)))
  var player = Player(plan)
  while player.next() is some(row) { add(row.line()) }
}

// All that `expand` prints.
pub spec fn expansion(plan: Plan) -> [u8] {
  recording.csv(plan.settings.map(setting => setting.name), shows(plan))
}

// The rows that `expand` writes.
pub spec fn shows(plan: Plan) -> [Show] {
  shows_in(plan, plan.blocks.size - 1, 0, meaning.first_values(plan))
}

// Holding each row for its frames gives the unrolled test, with nothing left out or added.
pub proof fn shows_are_the_test(plan: Plan) {
  claim shows(plan).flat_map(show => copies(show, show.frames))
    == unrolled(plan).map(frame => frame.show)
  claim every show in shows(plan) { show.frames > 0 }

  frames_of_shows(plan, plan.blocks.size - 1, 0, meaning.first_values(plan), [])
}

pub spec fn copies(show: Show, count: Int) -> [Show] {
  claim result.size == max(count, 0)
  claim every each_show in result { each_show == show }

  if count <= 0 { [] } else { copies(show, count - 1) + [show] }
}

pub spec fn Player.remaining(self) -> [Show] { still_to_show(@plan, @levels, as_numbers(@values)) }

pub fn Player.new(plan: Plan) -> Player {
  claim result.remaining() == shows(plan)

  values = plan.initial_values()
  whole_test = Repeat { body: plan.blocks.size - 1, count: one }
  Player { plan, levels: [Level { repeat: whole_test, outer_values: values }], values }
}

pub fn Player.next(edit self) -> Row? {
  claim if result is some(row) {
    (old self).remaining() == [as_show(row)] + @remaining()
  } else {
    (old self).remaining().is_empty()
  }

  while not @levels.is_empty() {
    // Until a row is found, nothing that's left to show is passed over.
    invariant @remaining() == (old self).remaining()

    if @play_item() is some(row) { return row }
  }

  none
}

// Plays the innermost level's next item, or else ends its pass. Returns the row, if that's a show.
fn Player.play_item(edit self) -> Row? {
  require not @levels.is_empty()
  claim if result is some(row) {
    (old self).remaining() == [as_show(row)] + @remaining()
  } else {
    (old self).remaining() == @remaining()
  }

  edit level = @levels[@levels.size - 1]
  item = @plan.blocks[level.repeat.body].items.get(level.next_item) else {
    @end_pass()
    return none
  }

  level.next_item += 1
  match item {
    :show(pattern, frames) => return Row { pattern, frames, values: copy @values }
    :change(change) => change.apply(edit @values)
    // A repeat with no frames is skipped, since it may still have any number of passes.
    :repeat(repeat) => if @plan.length_of(item).is_zero() {
      proof no_frames_no_shows(@plan, repeat, as_numbers(@values))
    } else {
      @levels.push(Level { repeat, outer_values: @values })
      repeat.begin_pass(edit @values, Nat.zero())
    }
  }

  none
}

fn Player.end_pass(edit self) {
  require not @levels.is_empty()
  claim @remaining() == after_this_pass(old @plan, old @levels)

  edit level = @levels[@levels.size - 1]
  @values = level.outer_values
  level.pass = level.pass.add(one)
  level.next_item = 0
  if level.pass.compare(level.repeat.count) < 0 {
    level.repeat.begin_pass(edit @values, level.pass)
  } else {
    _ = @levels.pop()
  }
}
