// A position in a file's tokens, with the small steps that the parser is made of.
import ./syntax { Name }
import ./tokens { SourceError, Token }

// Other words of the language, such as `order` and `to`, can still be used as names.
const reserved: List<Text> = [
  "allow", "and", "any", "break", "catch", "check", "contains", "continue", "else", "examples",
  "expect", "fail", "fails", "false", "fn", "for", "if", "in", "let", "matches", "never", "none",
  "not", "or", "return", "returns", "scenario", "then", "times", "true", "try", "while",
]

pub type Reader { tokens: List<Token>, pub readonly next: Size = 0 }

pub fn Reader.new(source: Str) -> Reader { Reader { tokens: tokens.split(source) } }

pub fn Reader.peek(self, ahead: Size = 0) -> read Token {
  @tokens[min(@next + ahead, @tokens.size - 1)]
}

// Returns the line of the token that was read last.
pub fn Reader.previous_line(self) -> Int { @tokens[@next - 1].at.line }

pub fn Reader.advance(edit self) { @next += 1 }

pub fn Reader.sees(self, spelling: Str) -> Bool { @peek().spelling == spelling }

pub fn Reader.eat(edit self, spelling: Str) -> Bool {
  if not @sees(spelling) { return false }
  @advance()
  true
}

pub fn Reader.eat_on_this_line(edit self, spelling: Str) -> Bool {
  not @peek().starts_line and @eat(spelling)
}

pub fn Reader.eat_pair(edit self, first: Str, second: Str) -> Bool {
  if not (@sees(first) and @peek(1).spelling == second) { return false }
  @next += 2
  true
}

pub fn Reader.demand(edit self, spelling: Str) {
  if not @eat(spelling) { fail @unexpected("`{spelling}`") }
}

// Reads any word, even a reserved one, as the name of a field or an operation may be.
pub fn Reader.word(edit self, wanted: Str) -> Name {
  if @peek().kind is not :word { fail @unexpected(wanted) }
  name = Name { text: @peek().spelling, at: @peek().at }
  @advance()
  name
}

pub fn Reader.sees_name(self) -> Bool {
  @peek().kind is :word and not reserved.has(@peek().spelling)
}

pub fn Reader.name(edit self, wanted: Str) -> Name {
  if not @sees_name() { fail @unexpected(wanted) }
  @word(wanted)
}

pub fn Reader.eat_text(edit self) -> Text? {
  :text(text) = copy @peek().kind else return none
  @advance()
  text
}

pub fn Reader.sees_number(self) -> Bool {
  @peek(if @sees("-") { 1 } else { 0 }).kind is :number
}

// Reads the sign with the digits, since the lowest number's digits don't fit without it.
pub fn Reader.number(edit self) -> Int {
  sign = if @eat("-") { "-" } else { "" }
  written = "{sign}{@peek().spelling}"
  number = written.replace("_", "").to_int()
    else fail @error("`{written}` isn't a number that fits in 64 bits")

  @advance()
  number
}

// Call this before each item of a list. It reads the comma, or the end of the list and returns
// false.
pub fn Reader.has_item(edit self, is_first: Bool, closer: Str) -> Bool {
  if @eat(closer) { return false }
  if is_first { return true }
  if not @eat(",") { fail @unexpected("`,` or `{closer}`") }
  not @eat(closer)
}

pub fn Reader.eat_closing_brace(edit self) -> Bool {
  if @peek().kind is :end { fail @unexpected("`}`") }
  @eat("}")
}

// A statement or a declaration ends with its line, or with its block.
pub fn Reader.is_at_line_end(self) -> Bool { @peek().starts_line or @sees("}") }

pub fn Reader.end_line(self) {
  if not @is_at_line_end() { fail @unexpected("the end of the line") }
}

// Returns what has been read since `next` was `start`, on one line.
pub fn Reader.source_since(self, start: Size) -> Text {
  var source = ""
  for index, token in @tokens[start..@next] {
    if index > 0 and token.follows_space { source.add(" ") }
    source.add(token.spelling)
  }

  source
}

pub fn Reader.error(self, message: Str) -> SourceError { SourceError { at: @peek().at, message } }

pub fn Reader.unexpected(self, wanted: Str) -> SourceError {
  found = if @peek().kind is :end { "the end of the file" } else { "`{@peek().spelling}`" }
  @error("expected {wanted}, but found {found}")
}
