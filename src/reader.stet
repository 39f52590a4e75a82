// A position in a menu's tokens, with the steps that both halves of the parser take.
import ./mistake { Mistake }
import ./tokens { Token }

// A name, and where it's written. `at` is none if it came from the command line.
pub data Name { text: Text, at: Size? }

pub type Reader { tokens: List<Token>, position: Size = 0 }

pub fn Reader.new(source: Str) -> Reader { Reader { tokens: tokens.tokenize(source) } }

pub fn Reader.peek(self) -> read Token { @tokens[@position] }

pub fn Reader.advance(edit self) {
  require @peek().kind is not :end

  @position += 1
}

// Moves past this keyword or symbol, if it comes next.
pub fn Reader.eat(edit self, wanted: Str) -> Bool {
  is_next = @peek().kind is :fixed(text) and text == wanted
  if is_next { @advance() }
  is_next
}

pub fn Reader.demand(edit self, wanted: Str) {
  if not @eat(wanted) { fail @expected("`{wanted}`") }
}

pub fn Reader.name(edit self, what: Str) -> Name {
  :name(text) = @peek().kind else fail @expected(what)
  name = Name { text, at: @peek().at }
  @advance()
  name
}

pub fn Reader.expected(self, what: Str) -> Mistake {
  Mistake { at: @peek().at, message: "expected {what}, but found {@peek().kind.description()}" }
}
