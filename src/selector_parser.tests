import ./helpers { prelude_of }

fn parsed(text: Str) -> Selector {
  list = parse_list(prelude_of(text))
  expect list.unknown == [] and list.understood.size == 1
  list.understood[0]
}

fn is_unknown(text: Str) -> Bool {
  parse_list(prelude_of(text)) == SelectorList { understood: [], unknown: [text] }
}

fn only(test: Test) -> Selector { :all_of([:simple(test)]) }

test "a compound asks everything of one element" {
  expect parsed(`A.Big#top[HREF]`) == :all_of([
    :simple(:tag("a")),
    :simple(:class("Big")),
    :simple(:id("top")),
    :simple(:attribute(AttributeTest { name: "href" })),
    :simple(:ignores_case),
  ])
  expect parsed("*") == :all_of([])
  expect parsed(`.md\:w-1\/2`) == only(:class("md:w-1/2"))
}

test "a combinator asks about a relative" {
  (text, relation) = each(
    ("a b", Relation.ancestor),
    ("a /* > */\n b", Relation.ancestor),
    ("a>b", Relation.parent),
    ("a + b", Relation.previous_sibling),
    (" a~ b ", Relation.earlier_sibling),
  )
  expect parsed(text) == :all_of([:simple(:tag("b")), :has_relative(relation, only(:tag("a")))])
}

test "an attribute's case is ignored by a flag, or if HTML says so" {
  (text, name, ignores_case) = each(
    (`[title^="a,]"]`, "title", false),
    (`[ title ^= 'a,]' I ]`, "title", true),
    (`[type^="a,]"]`, "type", true),
    (`[type^="a,]"s]`, "type", false),
  )
  wanted = AttributeTest { name, operator: :starts_with, value: "a,]", ignores_case }
  var parts: List<Selector> = [:simple(:attribute(wanted))]
  if name == "type" and ignores_case { parts.push(:simple(:ignores_case)) }
  expect parsed(text) == :all_of(parts)
}

test "each selector in a list is read by itself" {
  expect parse_list(prelude_of("a, svg|b ,c"))
    == SelectorList { understood: [only(:tag("a")), only(:tag("c"))], unknown: ["svg|b"] }
  expect parse_list(prelude_of("a,")).unknown == [""]
}

// Returns the list with a bar on each side of each selector, or none if it has a comment.
fn with_bars(text: Str) -> Text? {
  layout = lay_out(prelude_of(text))
  if layout.has_comment { return none }

  barred = layout.entries.flat_map(entry => concat([entry.separator, "|", entry.text, "|"]))
  (barred + layout.tail).utf8_lossy()
}

test "a list is cut up at its own commas" {
  expect with_bars("h1,h2 >\na ,\r\n h3 ") == "|h1|,|h2 >\na| ,\r\n |h3| "
  expect with_bars(`:is(a, b),[c=","],.d\,e`) == `|:is(a, b)|,|[c=","]|,|.d\,e|`
  expect with_bars(`.a\ , .b\31  `) == `|.a\ |, |.b\31 | `
  expect with_bars(",a, ,b, ") == "||,|a|, ||,|b|, ||"
  expect lay_out(prelude_of("a, :frob")).entries.map(entry => entry.selector)
    == [only(:tag("a")), none]
}

test "a comment in a list is noticed" {
  expect with_bars(each("a/**/,b", "a,/**/b", "a,b /**/", "a /**/ b,c", ":is(/**/a),b")) is none
  expect with_bars(`[a="/**/"],b`) == `|[a="/**/"]|,|b|`
}

test "what isn't valid isn't understood" {
  expect is_unknown(each("", "> a", "a >", "a > > b", "a/**/b", "*a", "a*", ". a", ".1", "#1", "&"))
  expect is_unknown(each("[a", "[a=]", "[a=1]", "[a=b x]", "[a~ =b]", "[*|a]", "[a!=b]", "a || b"))
  expect is_unknown(each("; a", "} a", "a /deep/ b", "a:frobnicate", "my-É", ".a\0"))
}

test "a name in an unknown encoding isn't understood" {
  expect parse_list(prelude_of(concat([".caf", [0xe9]]), :other)).unknown == [".caf\u{fffd}"]
}

test "a selector that's too long to match safely isn't understood" {
  expect not is_unknown("a ".repeat(200) + "a")
  expect is_unknown("a ".repeat(10_000) + "a")
}

test "states and pseudo-elements" {
  state = each(":hover", ":FOCUS", ":checked", "::selection")
  expect parsed(state) == only(:state(state.trim_chars(":").lower_ascii()))
  expect parsed(each(":before", "::after")) == :all_of([:all_of([])])
  expect is_unknown(each("::hover", ":selection", ": hover", "::-moz-thing", "a:", ":hover()"))
  expect is_unknown(each("::before a", "::before.a", "::marker:hover"))
}

test "a position's formula" {
  (formula, step, offset) = each(
    ("ODD", 2, 1),
    ("even", 2, 0),
    ("+3", 0, 3),
    ("-3", 0, -3),
    ("n", 1, 0),
    ("+N-2", 1, -2),
    (" -n + 3 ", -1, 3),
    ("10n- 1", 10, -1),
    ("-2n", -2, 0),
  )
  expect parsed(":nth-last-child({formula})")
    == only(:position(Position { counting: :from_end, step: i32(step), offset: i32(offset) }))
}

test "a formula that's invalid, filtered or huge isn't understood" {
  formula =
    each("", "2 n", "+ n", "n 1", "n + -1", "n+", "1.5", "2n of .a", "n/**/+1", "9999999999n")
  expect is_unknown(":nth-child({formula})")
  expect is_unknown(each(":nth-child(1", "::nth-child(1)", ":nth-col(1)", "::first-child"))
}

test ":is and :not hold lists, all of which has to be understood" {
  choices: Selector = :any_of([only(:tag("a")), only(:class("b"))])
  expect parsed(each(":is(a, .b)", ":where( a,.b )")) == :all_of([choices])
  expect parsed(":NOT(a, .b)") == :all_of([:opposite(choices)])
  expect is_unknown(each(":not()", ":is(a, :frob)", ":not(a::before)", ":not(a,)", ":has(a)"))
  expect is_unknown(":not(".repeat(1000) + "a" + ")".repeat(1000))
}
