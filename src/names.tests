import ./helpers { selector_of }

fn listed(selector: Str) -> Text {
  names_in(selector_of(selector)).map(name => "{name.kind.name} {name.text}").join(", ")
}

test "a selector's names are its tags, classes, ids and attributes, without escapes" {
  expect listed(`A.Big#top[HREF=x]:hover::before`) == "tag a, class Big, id top, attribute href"
  expect listed(`.md\:w-1\/2#\31 0`) == "class md:w-1/2, id 10"
  expect listed(`*:root > :nth-child(2):empty`) == ""
}

test "names come in the order written, wherever they are" {
  expect listed("a > b + c d") == "tag a, tag b, tag c, tag d"
  expect listed("a :is(b c, d):not(e > f).g h")
    == "tag a, tag b, tag c, tag d, tag e, tag f, class g, tag h"
}
