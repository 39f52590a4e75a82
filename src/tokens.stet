// Splits a menu file into tokens. Line breaks and indentation mean nothing.
import scan
import unicode
import ./mistake { Mistake }
import ./value { Mention, Money, Value }

pub data Token { kind: Kind, at: Size }

pub type Kind =
  | name(Text)
  | fixed(Text)  // a keyword or a symbol
  | literal(Value)
  | end

const keywords: List<Text> = [
  "ingredient", "group", "dish", "mixin", "order", "extends", "with", "for", "after", "before",
  "excludes", "next", "self", "if", "else", "in", "and", "or", "not",
]

// A symbol comes before any shorter one that it starts with.
const symbols: List<Text> = [
  "==",
  "!=",
  "<=",
  ">=",
  "<",
  ">",
  "=",
  "+",
  "-",
  "*",
  "/",
  "(",
  ")",
  "[",
  "]",
  "\{",
  "}",
  ",",
  ".",
]

const digits = ascii_set("0123456789")

// The last token is always `:end`.
pub fn tokenize(source: Str) -> List<Token> {
  var input = scan.new(source, scan.Comments { line: "#" }), tokens = List<Token>()
  while input.skip_to_token() is not none {
    at = input.offset()
    tokens.push(Token { kind: read_token(edit input), at })
  }

  tokens.push(Token { kind: :end, at: input.offset() })
  tokens
}

pub fn Kind.description(self) -> Text {
  match self {
    :name(text) | :fixed(text) => "`{text}`"
    :literal(value) => "`{value.source()}`"
    :end => "the end of the file"
  }
}

fn read_token(edit input: scan.Scanner) -> Kind {
  first = input.peek() else return :end
  if first == '"' {
    return :literal(:text(Mention { text: read_text(edit input) }))
  }

  if first == '$' { return :literal(:money(read_money(edit input))) }
  if first.is_digit() { return :literal(:number(read_number(edit input))) }
  if unicode.is_letter(first) { return read_word(edit input) }
  for symbol in symbols {
    if input.eat(symbol) { return :fixed(symbol) }
  }

  shown = if unicode.is_printable(first) { "`{first}`" } else { "U+{Int(first).hex(4)}" }
  fail Mistake { at: input.offset(), message: "{shown} isn't part of the language" }
}

fn read_word(edit input: scan.Scanner) -> Kind {
  at = input.offset()
  word = input.eat_chars_while(c => unicode.is_letter(c) or c.is_digit() or c == '_')

  // A ticket prints names with spaces, between words in capitals, and has to read only one way.
  if word != unicode.lower(word) or word.contains("__") or word.ends_with("_") {
    fail Mistake { at, message: "write `{word}` as lower-case words joined by single underscores" }
  }

  match word {
    "true" => :literal(:truth(true))
    "false" => :literal(:truth(false))
    _ if keywords.has(word) => :fixed(word)
    else => :name(word)
  }
}

fn read_number(edit input: scan.Scanner) -> Int {
  at = input.offset()
  number = input.eat_while(digits)
  if eat_fraction(edit input) {
    fail Mistake { at, message: "numbers are whole, and money is written like $1.50" }
  }

  number.to_int() else fail Mistake { at, message: "this number is too large" }
}

fn read_money(edit input: scan.Scanner) -> Money {
  at = input.offset()
  _ = input.eat("$")
  dollars = input.eat_while(digits)
  has_cents = eat_fraction(edit input)
  amount = input.text_since(at + 1)
  if dollars.is_empty() or (has_cents and amount.size != dollars.size + ".00".size) {
    fail Mistake { at, message: "money is written like $2 or $1.50" }
  }

  Money.read(amount) else fail Mistake { at, message: "this amount is too large" }
}

fn eat_fraction(edit input: scan.Scanner) -> Bool {
  if not (input.rest.get(1) is some(byte) and byte.is_digit() and input.eat(".")) { return false }
  input.skip_while(digits)
  true
}

fn read_text(edit input: scan.Scanner) -> Text {
  start = input.offset()
  _ = input.eat("\"")
  var text = ""
  loop {
    at = input.offset()
    match input.next() {
      some('"') => return text
      none | some('\n' | '\r') => fail Mistake {
        at: start,
        message: "this text has no closing quote",
      }
      some('\\') => {
        some(escaped) = input.next() else continue
        if escaped is not '"' | '\\' {
          fail Mistake { at, message: "a backslash can only come before a quote or a backslash" }
        }

        text.push_char(escaped)
      }
      some(c) if c == '\t' or c.is_unsafe_to_print() => fail Mistake {
        at,
        message: "text can't hold a control character",
      }
      some(c) => text.push_char(c)
    }
  }
}
