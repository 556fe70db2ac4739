// Reads a sequence file. README.md describes the language.
import big { Integer, Nat }
import ./numbers
import ./plan { Item, Plan, Repeat, Setting, Step }
import ./timing
import ./tokens { Mistake, Tokens, is_name }

// The words that begin a statement.
type Keyword = show | rest | repeat | sequence | run | rate | setting | set | add

// What came before a block's opening brace.
type Heading = sequence(name: Text) | repeat(count: Nat, steps: List<Step>) | plain_block

// A block that hasn't been closed yet, and the items that came before it in the block around it.
type OpenBlock { heading: Heading, line: Int, outer_items: List<Item> }

// The open blocks are kept in a list, and not on the call stack, so they can nest to any depth.
type Parser {
  tokens: Tokens,
  plan: Plan,
  items: List<Item> = [],  // of the innermost open block
  open_blocks: List<OpenBlock> = [],
  sequences: Map<Text, Size> = Map(),  // the index of each one's block
  settings: Map<Text, Size> = Map(),   // the index of each one in the plan
}

pub fn parse(text: Str) -> Plan {
  var parser = Parser { tokens: Tokens(text), plan: Plan() }
  while not parser.tokens.is_at_end() { parser.read_statement() }

  if parser.open_blocks.last() is some(block) {
    fail Mistake { line: block.line, message: "this block is never closed" }
  }

  _ = parser.plan.add_block(take parser.items)
  parser.plan
}

fn Parser.read_statement(edit self) {
  if @tokens.eat("\{") { return @begin_block(:plain_block, @tokens.line()) }
  if @tokens.eat("}") { return @close_block() }

  keyword =
    @next_keyword() else fail @tokens.unexpected("a statement, such as show, rest, repeat or run")
  @tokens.skip()
  match keyword {
    :show => {
      pattern = @read_name("a pattern's name")
      @read_show(pattern)
    }
    :rest => @read_show("rest")
    :repeat => @read_repeat()
    :sequence => @read_sequence()
    :run => @read_run()
    :rate => @read_rate()
    :setting => @read_definition()
    :set => {
      setting = @read_setting()
      value = @read_value()
      @items.push(:change(:set(setting, value)))
    }
    :add => {
      setting = @read_setting()
      amount = @read_value()
      @items.push(:change(:add(setting, amount)))
    }
  }
}

fn Parser.next_keyword(self) -> Keyword? { Keyword.from_name(try @tokens.next_word()) }

// A keyword can be a name, but not where it looks like the next statement. Otherwise `show #f00 5`,
// whose name is lost in a comment, would join a `rest 3` below it and make `show rest 3`.
fn Parser.read_name(edit self, wanted: Str) -> Text {
  if @tokens.is_at_break() and @next_keyword() is not none { fail @tokens.missing(wanted) }

  @tokens.read(wanted, text => if is_name(text) { Text(text) } else { none })
}

fn Parser.read_value(edit self) -> Integer { @tokens.read("a whole number", numbers.parse_value) }

fn Parser.read_setting(edit self) -> Size {
  name = @read_name("a setting's name")
  @settings.get(name) else fail @tokens.mistake("there's no setting \"{name}\" above this line")
}

fn Parser.read_definition(edit self) {
  @expect_top_level("a setting")
  name = @read_name("a setting's name")
  if @settings.has(name) {
    fail @tokens.mistake("the setting \"{name}\" is already defined")
  }

  initial = @read_value()
  @settings[name] = @plan.add_setting(Setting { name, initial })
}

fn Parser.read_rate(edit self) {
  @expect_top_level("the rate")
  if @plan.rate is not none { fail @tokens.mistake("the rate is already defined") }

  @plan.rate = @tokens.read("a rate such as 60, 59.94 or 60000/1001", timing.parse_rate)
}

fn Parser.read_show(edit self, pattern: Str) {
  span = @tokens.read("a number of frames or a time", timing.parse_span)
  frames = span.frame_count(@plan.rate) else fail @tokens.mistake("a time needs a rate above it")
  if not frames.is_exact {
    fail @tokens.mistake("this time is between {frames.whole} frames and the next whole number")
  }

  if frames.whole.is_zero() {
    fail @tokens.mistake("a pattern has to show for at least one frame")
  }

  @items.push(:show(pattern, frames.whole))
}

fn Parser.read_repeat(edit self) {
  line = @tokens.line()
  count = @tokens.read("a number of passes", numbers.parse_count)
  var steps = Map<Size, Step>()  // by setting
  while @tokens.eat("step") {
    step = @read_step(steps)
    steps[step.setting] = step
  }

  @open_block(:repeat(count, steps.values()), line)
}

fn Parser.read_step(edit self, earlier: Map<Size, Step>) -> Step {
  setting = @read_setting()
  if earlier.has(setting) {
    fail @tokens.mistake("this repeat already steps \"{@plan.settings[setting].name}\"")
  }

  start = if @tokens.eat("from") { some(@read_value()) } else { none }
  if not @tokens.eat("by") { fail @tokens.missing("\"by\" and the size of the step") }

  Step { setting, start, amount: @read_value() }
}

fn Parser.read_sequence(edit self) {
  line = @tokens.line()
  @expect_top_level("a sequence")
  name = @read_name("a sequence's name")
  if @sequences.has(name) {
    fail @tokens.mistake("the sequence \"{name}\" is already defined")
  }

  @open_block(:sequence(name), line)
}

// A sequence is only known once it's closed, so none can run itself, even by way of another.
fn Parser.read_run(edit self) {
  line = @tokens.line()
  name = @read_name("a sequence's name")
  body = @sequences.get(name)
    else fail @tokens.mistake("there's no finished sequence \"{name}\" above this line")
  @items.push(:repeat(Repeat { ..once(body), origin: :run(line, name) }))
}

fn Parser.expect_top_level(self, what: Str) {
  if not @open_blocks.is_empty() {
    fail @tokens.mistake("{what} can't be defined inside a block")
  }
}

fn Parser.open_block(edit self, take heading: Heading, line: Int) {
  if not @tokens.eat("\{") { fail @tokens.missing("an opening brace") }
  @begin_block(heading, line)
}

fn Parser.begin_block(edit self, take heading: Heading, line: Int) {
  @open_blocks.push(OpenBlock { heading, line, outer_items: replace(edit @items, []) })
}

fn Parser.close_block(edit self) {
  block = @open_blocks.pop() else fail @tokens.mistake("this brace has no block to close")
  body = @plan.add_block(replace(edit @items, take block.outer_items))
  match block.heading {
    :sequence(name) => @sequences[name] = body
    :repeat(count, steps) =>
      @items.push(:repeat(Repeat { body, count, steps, origin: :repeat(block.line) }))
    :plain_block => @items.push(:repeat(once(body)))
  }
}

fn once(body: Size) -> Repeat { Repeat { body, count: Nat.from_u64(1) } }
