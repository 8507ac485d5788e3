fn kinds(css: Str) -> List<Kind> { tokenize(css).map(token => token.kind) }

test "a selector's tokens" {
  expect kinds("a.b #c:not(")
    == [:name("a"), :symbol('.'), :name("b"), :space, :id("c"), :symbol(':'), :function("not")]
  expect kinds("@media/* } */-->") == [:at_keyword("media"), :comment, :html_comment_mark]
  expect kinds("#1a 2n -1") == [:other, :space, :other, :space, :symbol('-'), :other]
}

test "escapes are decoded" {
  expect kinds(`sm\:w-1\/2`) == [:name("sm:w-1/2")]
  expect kinds(`\31 0\0000e9x\é`) == [:name("10éxé")]
  expect kinds("\\31\r\n0") == [:name("10")]
  expect kinds(`\0\d800\110000\`) == [:name("\u{fffd}".repeat(4))]
}

test "a string ends at its quote or, if it's broken, at the end of its line" {
  expect kinds(`"a'}\""'b'`) == [:string(`a'}"`), :string("b")]
  expect kinds("'a\\\r\nb'") == [:string("ab")]
  expect kinds("'a\n}") == [:other, :space, :symbol('}')]
}

test "an unquoted URL hides quotes, braces and comments" {
  expect kinds(`URL( it's}/*\) );`) == [:other, :symbol(';')]
  expect kinds(`u\72l({)`) == [:other]
  expect kinds(`url( ")")`) == [:function("url"), :space, :string(")"), :symbol(')')]
  expect kinds("1url(a") == [:other, :symbol('('), :name("a")]
}

test "a bracket is closed only by its own kind" {
  expect find_closing(tokenize("\{(})]}x"), 0) == 5
  expect find_closing(tokenize("\{(}"), 0) is none
  expect find_outside_brackets(tokenize("f(,)[,],"), 0, ",") == 6
}

test "the tokens cover any input, with no gap" (css: List<u8>) {
  var end = 0
  for token in tokenize(css) {
    expect token.start == end and token.end > end
    end = token.end
  }

  expect end == css.size
}
