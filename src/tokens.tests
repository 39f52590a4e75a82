fn kinds(source: Str) -> List<Kind> { tokenize(source).map(token => token.kind) }

test "each kind of token is read, and comments are skipped" {
  expect kinds("dish jalapeño_2 # a comment\r\n<= $1.50 $2 7 true") == [
    :fixed("dish"),
    :name("jalapeño_2"),
    :fixed("<="),
    :literal(:money(1.50)),
    :literal(:money(2.00)),
    :literal(:number(7)),
    :literal(:truth(true)),
    :end,
  ]
  expect kinds(`"a 12\" #1 \\"`) == [:literal(:text(Mention { text: `a 12" #1 \` })), :end]
  expect tokenize(" a  b").map(token => token.at) == [1, 4, 5]
}

fn refusal(source: Str) -> Text {
  _ = tokenize(source) catch mistake { return mistake.message }
  "accepted"
}

expect refusal(each("$", "$.50", "$1.5", "$1.505", "$-1")) == "money is written like $2 or $1.50"
expect refusal("1.50") == "numbers are whole, and money is written like $1.50"
expect refusal("9223372036854775808") == "this number is too large"
expect refusal("$92233720368547759") == "this amount is too large"
expect refusal(each("Beef", "a__b", "a_")).ends_with("words joined by single underscores")
expect refusal(each("\"a", "\"a\nb\"", "\"a\\")) == "this text has no closing quote"
expect refusal(`"a\n"`) == "a backslash can only come before a quote or a backslash"
expect refusal(each("\"\u{1b}[2J\"", "\"\t\"")) == "text can't hold a control character"
expect refusal("a; b") == "`;` isn't part of the language"
expect refusal("\u{1b}") == "U+001b isn't part of the language"

test "any text is split or refused" (source: Text) { _ = refusal(source) }
