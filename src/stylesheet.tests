// Removes every rule that has no obstacle and whose selector is `x`.
fn without_x(css: Str) -> Text {
  sheet = parse(css)
  is_removed = sheet.rules.map(rule => rule.obstacle() is none and rule.prelude.text.trim() == "x")
  sheet.without(is_removed).utf8_lossy()
}

fn obstacles(css: Str) -> List<Obstacle?> { parse(css).rules.map(rule => rule.obstacle()) }

test "a rule goes with the spaces before it, and comments stay" {
  expect without_x("a \{ }\n\nx \{ }\n/*! MIT */ x\{}\nb\{}\n") == "a \{ }\n/*! MIT */\nb\{}\n"
  expect without_x("\u{feff}x\{}<!-- x\{} -->") == "\u{feff}<!-- -->"
}

test "a new prelude takes the place of the old one, and nothing else moves" {
  sheet = parse("\u{feff}a,b\{}@media a,b\{\n a,b \{a,b} x\{}} /**/ a,b\{}")
  expect sheet.without([false, false, true, false], [copy "a".bytes, copy "b ".bytes, none, none])
    == "\u{feff}a\{}@media a,b\{\n b \{a,b}} /**/ a,b\{}".bytes
}

test "rules have their lines" {
  expect parse("a\{\n}\r\n/*\n*/ @media print \{\n b\{} c\{} }").rules.map(rule => rule.line)
    == [1, 5, 5]
}

table LineEnd | text: Str {
  line_feed   | "\n"
  return_only | "\r"
  pair        | "\r\n"
}

// Where a line can end. Between rules, it can come straight after another line's end.
type Spot = between_rules | in_selector | in_braces | in_comment | in_string

test "a rule's line is one more than the line ends before it" (breaks: List<(LineEnd, Spot)>) {
  var css = "", lines = List<Int>()
  for earlier, (end, spot) in breaks {
    if spot is :in_selector | :in_braces | :in_string { lines.push(earlier + 1) }
    css.add(match spot {
      :between_rules if css.ends_with("\r") and end is :line_feed => "\x0c\n"  // This isn't a pair.
      :between_rules => end.text
      :in_selector => "a,{end.text}b\{}"
      :in_braces => "a\{{end.text}}"
      :in_comment => "/*{end.text}*/"
      :in_string => "a\{b:'\\{end.text}'}"
    })
  }

  expect parse(css + "a\{}").rules.map(rule => rule.line) == lines + [breaks.size + 1]
}

test "braces in strings, comments, escapes and URLs don't end a rule" {
  expect without_x(`x{a:"}";b:url(});/*}*/c:\};d:(})}a{}`) == `a{}`
}

test "a conditional block goes once it's empty" {
  expect without_x(`@media a{ x{} @supports (b:c){x{}} }a{}`) == `a{}`
  expect without_x(`@MEDIA a{x{}@container b{x{}}a{}}`) == `@MEDIA a{a{}}`
}

test "a block stays if it's a layer, or holds anything but rules" {
  expect without_x(`@media a{@layer b{x{}}}`) == `@media a{@layer b{}}`
  expect without_x(`@media a{x{}@font-face{}}`) == `@media a{@font-face{}}`
  expect without_x(`@media a{x{}@b}x{}`) == `@media a{@b}`
  expect without_x(`@media a{}@media b{x{}`) == `@media a{}@media b{`
}

test "what's inside other at-rules isn't taken for rules" {
  expect obstacles(`@import "a";@keyframes a{x{}}@page{@top-left{}}`) == []
  expect obstacles(`@scope (a){x{}}`) == [:unknown_at_rule]
}

test "nested and incomplete rules stay" {
  expect obstacles(`x{:not(&){}}`) == [:nested_rules]
  expect obstacles(`x{} x{a:b`) == [none, :incomplete]
  expect obstacles(`@media a{x}x{}x`) == [:incomplete, none, :incomplete]
  expect obstacles(`@keyframes a{x{}`) == [:incomplete]
}

test "stray punctuation joins the next selector, as it does in a browser" {
  expect without_x(`a{};x{}}x{}x{}`) == `a{};x{}}x{}`
}

test "a statement that browsers ignore isn't switched on" {
  expect without_x(`x{}@media a{x{}}@import "a";x{}`) == `x{}@media a{x{}}@import "a";`
  expect without_x(`x{}x{}@charset "a";`) == `x{}@charset "a";`
  expect without_x(`@media a{x{}}x{}@charset "a";`) == `@media a{x{}}@charset "a";`
  expect without_x(`@charset "a";x{}@charset "a";`) == `@charset "a";@charset "a";`
}

test "a namespace keeps every rule" {
  expect obstacles(`x{}@namespace "a";x{}`) == [:namespace, :namespace]
}

test "Latin-1 is kept as it is, and encodings that could hide punctuation are refused" {
  latin = concat(["/* ", [0xa9], " */"])
  expect parse(latin + "x\{}".bytes).without([true]) == latin
  expect parse([0xff, 0xfe, 'a', 0]) fails UnsupportedEncoding {}
  expect parse(concat([`a{b:"`, [0x95, 0x5c], `"}`])) fails UnsupportedEncoding {}
}

table Fragment | text: Str {
  rule         | `x{}`
  name         | "a"
  space        | " "
  newline      | "\n"
  open_brace   | `{`
  close_brace  | `}`
  parenthesis  | "("
  semicolon    | ";"
  quote        | "'"
  backslash    | `\`
  comment      | "/**/"
  media        | `@media a{`
  layer        | `@layer a{`
  import_rule  | "@import a;"
  charset      | "@charset a;"
  other        | "@a"
  mark         | "\u{feff}"
}

test "however broken a stylesheet is, the surviving rules read back the same" (
  fragments: List<Fragment>,
) {
  css = fragments.map(fragment => fragment.text).join("")
  sheet = parse(css)
  expect sheet.without(sheet.rules.map(_ => false)) == css.bytes

  survivors =
    sheet.rules.filter(rule => rule.obstacle() is not none or rule.prelude.text.trim() != "x")
  expect parse(without_x(css)).rules.map(rule => rule.prelude)
    == survivors.map(rule => rule.prelude)
}

test "ISO-2022-JP is refused, though it's valid UTF-8" {
  expect parse("a\{b:\"\x1b$B\"}\x1b(B\"}") fails UnsupportedEncoding {}
}

test "a byte order mark that spoils a rule doesn't move to the start, where it wouldn't" {
  expect without_x("x\{}x\{}\u{feff}a\{}") == "x\{}\u{feff}a\{}"
  expect without_x("x\{}\n\u{feff}a\{}") == "\n\u{feff}a\{}"
}

// A stylesheet is generated as a tree, so that what should survive is known without reading it.
type Item =
  | rule(is_unused: Bool, value: Value)
  | condition(List<Item>)
  | layer(List<Item>)
  | comment
  | font

table Value | text: Str {
  plain     | "red"
  string    | `"}\"{"`
  url       | "url(})"
  escape    | `\}`
  comment   | "/*}*/"
  brackets  | "f([}])"
}

// Returns the items as they're written, and what should be left of them.
fn written(items: [Item]) -> (Text, Text) {
  var whole = "", left = ""
  for item in items {
    (text, rest): (Text, Text) = match item {
      :rule(is_unused, value) => {
        rule = "\n{if is_unused { "x" } else { `a[b="{"]` }} \{ b: {value.text} }"
        (rule, if is_unused { "" } else { rule })
      }
      :condition(inside) | :layer(inside) => {
        opening = if item is :layer(_) { `@layer a{` } else { ` @media (a) {` }
        (inner, inner_left) = written(inside)
        is_emptied = item is :condition(_) and inner_left.is_empty() and not inner.is_empty()
        ("{opening}{inner} }", if is_emptied { "" } else { "{opening}{inner_left} }" })
      }
      :comment => (`/*x{}*/`, `/*x{}*/`)
      :font => (` @font-face{a:b}`, ` @font-face{a:b}`)
    }

    whole.add(text)
    left.add(rest)
  }

  (whole, left)
}

test "exactly the unused rules go, and the blocks that this empties" (items: List<Item>) {
  (whole, left) = written(items)
  expect without_x(whole) == left
}
