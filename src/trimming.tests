import ./helpers { prelude_of }
import ./stylesheet { Encoding }

fn x_and_y() -> Set<Selector> { Set.of(parse_list(prelude_of("x,y")).understood) }

// Returns the list without the selectors `x` and `y`, or none if it's left whole.
fn without_x(list: [u8], encoding: Encoding = :utf8) -> Text? {
  trim(prelude_of(list, encoding), x_and_y())?.prelude.text.utf8_lossy()
}

test "a dead selector takes everything back to the one before it, or else up to the first left" {
  expect without_x("x,h2,  h3 ") == "h2,  h3 "
  expect without_x("h1,x,  h3 ") == "h1,  h3 "
  expect without_x("h1,h2,  x ") == "h1,h2 "
  expect without_x("x ,\n y,  a  ,x ,\tb , y\n") == "a ,\tb\n"
}

test "what's lost is given as written and in order, even if it's repeated" {
  trimmed = trim(prelude_of(`y,a,\78 ,y`), x_and_y())
  expect trimmed?.lost.map(text => text.utf8_lossy()) == ["y", `\78 `, "y"]
}

test "only whole selectors go" {
  expect without_x(`:is(x, a),x,[b=",x,"],a x`) == `:is(x, a),[b=",x,"],a x`
}

test "a list is left whole if it has a comment, or if none or all of it is dead" {
  expect without_x(each("a,/**/x", "a,x/**/", "a,b", "x", "x,y", "x, ", ",x", "x,,y")) is none
}

test "what isn't understood stays, and so does a stray comma that spoils the rule" {
  expect without_x("x, :frob, y") == ":frob"
  expect without_x("x,,a") == ",a" and without_x("a,x, ") == "a, "
  expect without_x(concat([".caf", [0xe9], ",x "]), :other) == ".caf\u{fffd} "
}

test "an escape may take the space that comes to follow it" {
  expect without_x(`.a\31,x `) == `.a\31 `
}

test "a list is left whole if the rest would be read as something else" {
  expect without_x(each("x,@media print", "x,@import 'a';b", "x,<!-- a", "x,\u{feff}a")) is none
  expect without_x(each("a\\\n,x", ".a\\\n,x ", "'a\n,x", "'a\n,x,b")) is none

  // In Shift JIS, this byte and the brace would be one character.
  expect without_x(concat([".a", [0x83], ",x"]), :other) is none
}

table Choice | text: Str     | is_dead: Bool {
  dead       | "x"           | true
  also_dead  | "y"           | true
  plain      | "a"           | false
  chain      | "x >\n y"     | false
  choices    | ":is(x, y)"   | false
  string     | `[a=",x,/*"]` | false
  escape     | `.a\,x\ `     | false
  unknown    | ":frob(x,y)"  | false
}

table Gap | text: Str {
  nothing | ""
  space   | " "
  line    | "\r\n\t"
}

// The model strikes out what each dead selector takes with it: everything back to the end of the
// one before it, or at the start of the list, everything up to the first that's left.
test "a generated list loses just its dead selectors and their commas" (
  drawn: List<(Gap, Choice, Gap)>,
) {
  var list = "", spans = List<(Size, Size)>()
  for at, (before, choice, after) in drawn {
    if at > 0 { list.add(",{before.text}") }
    spans.push((list.size, list.size + choice.text.size))
    list.add(choice.text + after.text)
  }

  trimmed = trim(prelude_of(list), x_and_y())
  lost = drawn.filter(item => item.1.is_dead).map(item => copy item.1.text.bytes)
  if lost.is_empty() or lost.size == drawn.size {
    expect trimmed is none
    return
  }

  first_left = drawn.find_where(item => not item.1.is_dead) else panic("some are left")
  var text = copy list.bytes
  for at in reverse first_left + 1..drawn.size {
    if drawn[at].1.is_dead { text.remove_range(spans[at - 1].1, spans[at].1) }
  }

  text.remove_range(0, spans[first_left].0)
  expect trimmed == Trimmed { prelude: prelude_of(text), lost }
}
