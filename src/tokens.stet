// Reads the parts of one line of a suite. Each method skips the spaces before its part.
import scan
import ./suite { Condition, Operand, Register, Relation, register_count }

const name_bytes = ascii_set_where(c => c is 'a'..='z' | 'A'..='Z' | '0'..='9' | '_')
const number_bytes = ascii_set_where(c => c is 'a'..='z' | 'A'..='Z' | '0'..='9' | '_' | '-')
const relation_bytes = ascii_set("=!<>")

pub data SyntaxError { line: Size, message: Text }

pub type Tokens { pub readonly line: Size, scanner: scan.Scanner }

pub fn Tokens.new(line: Size, text: Str) -> Tokens {
  Tokens { line, scanner: scan.new(text, scan.Comments { line: "#" }) }
}

pub fn Tokens.error(self, message: Str) -> SyntaxError { SyntaxError { line: @line, message } }

pub fn Tokens.is_finished(edit self) -> Bool { @scanner.skip_to_token() is none }

pub fn Tokens.finish(edit self) {
  if not @is_finished() { fail @error("expected the end of the line") }
}

// Consumes the symbol if it comes next, and returns whether it did.
pub fn Tokens.accept(edit self, symbol: Str) -> Bool { @scanner.eat_token(symbol) }

pub fn Tokens.symbol(edit self, symbol: Str) {
  if not @accept(symbol) { fail @error("expected '{symbol}'") }
}

pub fn Tokens.keyword(edit self, keyword: Str) {
  if not @scanner.eat_keyword(keyword, name_bytes) { fail @error("expected '{keyword}'") }
}

pub fn Tokens.name(edit self) -> Str {
  word = @scanner.eat_word(name_bytes)
  if word.is_empty() or word[0].is_digit() { fail @error("expected a name") }
  word
}

pub fn Tokens.number(edit self) -> Int {
  @scanner.eat_word(number_bytes).to_int() else fail @error("expected a 64-bit number")
}

pub fn register_named(word: Str) -> Register? {
  digits = try word.strip_prefix("r")
  Register.of(try digits.parse_digits(10))
}

pub fn Tokens.register(edit self) -> Register {
  word = @scanner.eat_word(name_bytes)
  register_named(word) else fail @error("expected a register from r0 to r{register_count - 1}")
}

pub fn Tokens.operand(edit self) -> Operand {
  word = @scanner.eat_word(number_bytes)
  if register_named(word) is some(register) { return :register(register) }
  :number(word.to_int() else fail @error("expected a register or a 64-bit number"))
}

pub fn Tokens.condition(edit self) -> Condition {
  left = @operand()
  symbol = @scanner.eat_word(relation_bytes)
  relation = Relation.all.first_where(relation => relation.symbol == symbol)
    else fail @error("expected ==, !=, <, <=, > or >=")

  Condition { left, relation, right: @operand() }
}
