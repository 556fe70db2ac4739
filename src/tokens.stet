// Splits a sequence file into words, quoted names and braces.
import scan

// Something that's wrong in a user's file. Lines are counted from 1.
pub data Mistake { line: Int, message: Text }

pub type Kind = word | quoted | open | close

// A quoted token's text is without its quotes. A break is a line's end or a semicolon.
pub data Token { kind: Kind, text: Str, line: Int, follows_break: Bool }

pub type Tokens { tokens: List<Token>, position: Size = 0 }

const blanks = ascii_set(" \t")
const line_ends = ascii_set("\r\n")
const word_ends = ascii_set(" \t\r\n;#\"\{}")
const quote_ends = ascii_set("\"\r\n")

pub fn Tokens.new(text: Str) -> Tokens {
  var input = scan.new(text), tokens = List<Token>(), line = 1, follows_break = true
  loop {
    input.skip_while(blanks)
    if input.is_at_end() { return Tokens { tokens } }

    if input.eat("\n") or input.eat("\r\n") or input.eat("\r") {
      line += 1
      follows_break = true
    } else if input.eat(";") {
      follows_break = true
    } else if input.eat("#") {
      if may_hide_a_line(input.eat_until_one_of(line_ends)) {
        fail Mistake { line, message: "this comment has a line break that isn't LF, CR LF or CR" }
      }
    } else {
      tokens.push(scan_token(edit input, line, follows_break))
      follows_break = false
    }
  }
}

fn scan_token(edit input: scan.Scanner, line: Int, follows_break: Bool) -> Token {
  if input.eat("\{") {
    return Token { kind: :open, text: "\{", line, follows_break }
  }

  if input.eat("}") {
    return Token { kind: :close, text: "}", line, follows_break }
  }

  if not input.eat("\"") {
    return Token { kind: :word, text: input.eat_until_one_of(word_ends), line, follows_break }
  }

  text = input.eat_until_one_of(quote_ends)
  if not input.eat("\"") { fail Mistake { line, message: "this quote is never closed" } }

  Token { kind: :quoted, text, line, follows_break }
}

// Some editors break a line at these characters, so what follows one may be meant as a statement.
fn may_hide_a_line(comment: Str) -> Bool {
  ["\u{b}", "\u{c}", "\u{85}", "\u{2028}", "\u{2029}"].any(line_break => {
    comment.cut_text(line_break).1 is some(rest) and not rest.is_blank()
  })
}

pub fn Tokens.is_at_end(self) -> Bool { @position == @tokens.size }

// Whether the next token begins a line or follows a semicolon.
pub fn Tokens.is_at_break(self) -> Bool { @tokens.get(@position)?.follows_break else true }

// Returns the next token if it's a word, without reading it.
pub fn Tokens.next_word(self) -> Str? {
  token = try @tokens.get(@position)
  if token.kind == :word { token.text } else { none }
}

pub fn Tokens.skip(edit self) {
  require not @is_at_end()

  @position += 1
}

// Returns the line of the token that was read last.
pub fn Tokens.line(self) -> Int {
  if @position == 0 { 1 } else { @tokens[@position - 1].line }
}

// Returns a mistake on the line of the token that was read last.
pub fn Tokens.mistake(self, message: Str) -> Mistake { Mistake { line: @line(), message } }

// Reads the next token if it's this keyword or brace, and returns whether it was.
pub fn Tokens.eat(edit self, text: Str) -> Bool {
  token = @tokens.get(@position) else return false
  if token.kind == :quoted or token.text != text { return false }

  @position += 1
  true
}

// Returns a mistake on the next token's line, for a token that can't begin what's `wanted`.
pub fn Tokens.unexpected(self, wanted: Str) -> Mistake {
  token = @tokens.get(@position) else return @missing(wanted)
  Mistake { line: token.line, message: "expected {wanted}, but found \"{token.text}\"" }
}

// Returns a mistake for a statement that doesn't go on with what's `wanted`. It's on the line where
// the statement breaks off, since the next token may belong to a good one further down.
pub fn Tokens.missing(self, wanted: Str) -> Mistake {
  token = @tokens.get(@position) else return @mistake("expected {wanted}, but the file ends")
  place = if token.line == @line() { "" } else { " on line {token.line}" }
  @mistake("expected {wanted}, but found \"{token.text}\"{place}")
}

// Reads the next token, which has to be a word or a quoted name that `convert` accepts.
pub fn Tokens.read<T: Owned>(edit self, wanted: Str, convert: fn(Str) -> T?) -> T {
  if @tokens.get(@position) is some(token)
      and token.kind is :word | :quoted
      and convert(token.text) is some(value) {
    @position += 1
    return value
  }

  fail @missing(wanted)
}

// Whether this can name a pattern, a setting or a sequence. Any name can be written both between
// quotes in a sequence file and without them in a CSV cell.
pub fn is_name(text: Str) -> Bool {
  not text.is_empty() and text.chars.all(c => c is not ',' | '"' and not c.is_unsafe_to_print())
}

// Returns a name as a sequence file has to spell it.
pub fn spelled(name: Str) -> Text {
  if name.find_in(word_ends) is none { name } else { "\"{name}\"" }
}
