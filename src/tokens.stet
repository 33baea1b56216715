// Splits a scenario file into tokens.
import scan
import ./values

// Lines and columns count from 1, and columns count characters.
pub data Position { line: Int, column: Int }

// A mistake in a file, which is found before any of it runs.
pub data SourceError { at: Position, message: Text }

pub type Kind = word | symbol | number | text(Text) | end

pub data Token { kind: Kind, spelling: Text, at: Position, starts_line: Bool, follows_space: Bool }

// Longer symbols come before their prefixes.
const symbols: List<Text> = [
  "==",
  "!=",
  "<=",
  ">=",
  "+=",
  "-=",
  "..",
  "<",
  ">",
  "=",
  "+",
  "-",
  "*",
  "/",
  "%",
  "(",
  ")",
  "[",
  "]",
  "\{",
  "}",
  ",",
  ":",
  ".",
  "|",
]

// The last token is always `:end`.
pub fn split(source: Str) -> List<Token> {
  var tokens = List<Token>()
  lines = source.trim_prefix("\u{feff}").lines()
  for index, line in lines { split_line(line, index + 1, edit tokens) }
  at = Position { line: max(lines.size, 1), column: (lines.last()?.char_count() else 0) + 1 }
  tokens.push(Token { kind: :end, spelling: "", at, starts_line: true, follows_space: true })
  tokens
}

fn split_line(text: Str, line: Int, edit tokens: List<Token>) {
  // An editor shows a CR as a line break, so a comment that ran past one would hide code.
  if text.cut('\r') is (before, some(_)) {
    at = Position { line, column: before.char_count() + 1 }
    fail SourceError { at, message: "a line has to end with LF or CR LF, and not CR alone" }
  }

  var input = scan.new(text), column = 1, starts_line = true
  loop {
    space = input.eat_while(blanks)
    if input.peek_byte() is none | some('#') { return }
    column += space.size
    at = Position { line, column }
    start = input.offset()
    kind = read_token(edit input, at)
    spelling = input.text_since(start)
    follows_space = starts_line or not space.is_empty()
    tokens.push(Token { kind, spelling, at, starts_line, follows_space })
    column += spelling.char_count()
    starts_line = false
  }
}

const blanks = ascii_set(" \t")

fn read_token(edit input: scan.Scanner, at: Position) -> Kind {
  if input.eat("\"") { return :text(read_text(edit input, at)) }
  for symbol in symbols {
    if input.eat(symbol) { return :symbol }
  }

  word = input.eat_while(values.word_bytes)
  if word.is_empty() {
    stray = values.quote(input.rest.first_chars(1))
    fail SourceError { at, message: "unexpected character {stray}" }
  }

  if values.is_word(word) { return :word }
  if input.rest.starts_with(".") and input.rest.get(1) is some('0'..='9') {
    fail SourceError { at, message: "numbers are whole, so count in a smaller unit, such as cents" }
  }

  :number
}

const quote_or_escape = ascii_set("\"\\")

// Reads what follows an opening quote.
fn read_text(edit input: scan.Scanner, at: Position) -> Text {
  var text = ""
  loop {
    text.add(input.eat_until_one_of(quote_or_escape))
    if input.eat("\"") { return text }
    if not input.eat("\\") {
      fail SourceError { at, message: "this text has no closing quote" }
    }

    char = read_escape(edit input)
      else fail SourceError { at, message: `a \ in a text is followed by n, r, t, ", \ or u{hex}` }

    text.push_char(char)
  }
}

fn read_escape(edit input: scan.Scanner) -> Char? {
  if input.eat("n") { return '\n' }
  if input.eat("r") { return '\r' }
  if input.eat("t") { return '\t' }
  if input.eat("\"") { return '"' }
  if input.eat("\\") { return '\\' }
  if not input.eat("u\{") { return none }
  code = try input.eat_until('}').parse_digits(16)
  if not input.eat("}") { return none }
  Char.of(try u32.of(code))
}
