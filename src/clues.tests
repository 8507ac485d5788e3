import ./helpers { survey_of }
import ./report

const doctype = "<!doctype html>"

// Returns each name that keeps the rule, with its line.
fn reasons(selector: Str, pages: [Str], script: Str, classes: Str = "") -> Text {
  documents = pages.map(html => "{doctype}{html}")
  finding = survey_of("{selector}\{}", documents.map(html => html[..]), script, classes).findings[0]
  expect finding.verdict() == if finding.mentions.is_empty() { :removed } else { :kept }
  finding.mentions.map(mention => "{mention.name}:{mention.place.line}").join(" ")
}

test "a rule is kept if a name is mentioned, and the rest are on any pages, in any case" {
  pages = ["<b class='x Big'>", "<table ID=Top title><td>"]
  expect reasons("B.BIG#TOP[title=no] > tbody + .hit:empty", pages, "hit") == "hit:1"
  expect reasons(each("b .hit .gone", "b > #Top", "b:root"), pages, "hit") == ""
}

test "a name on a page, or in the list of classes, is only known as the same kind of name" {
  (html, classes, known) = each(
    ("<u>", "", "u"),
    ("<p class=u>", "", ".u"),
    ("<p id=u>", "", "#u"),
    ("<p u>", "", "[u]"),
    ("<p title=u>u", "U", ".u"),
  )
  name = each("u", ".u", "#u", "[u]")
  expect reasons("#hit {name}", [html], "hit", classes) == if name == known { "hit:1" } else { "" }
}

test "a listed class isn't a mention" { expect reasons("b > .open", ["<b>"], "", "open") == "" }

test "the attribute open is always known, but that isn't a mention" {
  expect reasons(each("b[open] .hit", "[OPEN=x].hit"), ["<b>"], "hit") == "hit:1"
  expect reasons(each("b[open]", "open .hit", ".open .hit", "#open .hit"), ["<b>"], "hit") == ""
  expect reasons("b[open] .hit", ["<b>"], "hit\nopen") == "open:2 hit:1"
}

test "names in :not needn't be known, and one choice is enough in :is or :where" {
  for selector in [".hit:not(.x, :is(y))", ":is(.x, b) .hit", ":where(.x, :hover).hit"] {
    expect reasons(selector, ["<b>"], "hit") == "hit:1"
  }

  for selector in [":is(.x, b y) .hit", ":is(.hit.x, .y)", ".x:not(.hit)"] {
    expect reasons(selector, ["<b>"], "hit") == ""
  }
}

test "a mention counts anywhere in a selector, but not in another selector" {
  expect reasons(each("b b:not(.hit)", "b :is(.hit.x, b)"), ["<b>"], "hit") == "hit:1"
  expect reasons("b b, .hit.x", ["<b>"], "hit") == ""
}

test "the first such selector's mentioned names are given once each, in the order written" {
  script = "one\ntwo\n<two>\nthree"
  expect reasons(".one.x, b .Two > .one.two, .three", ["<b>"], script) == "Two:2 one:1"
  expect reasons("two.one#two", [""], script) == "two:2 one:1"
  expect reasons("one .three .one", ["<one>"], script) == "three:4 one:1"
}

test "a rule that stays anyway is reported as before" {
  survey = survey_of(`b,.hit{}b:hover.hit{}.hit,:frob{}.hit{i{}}`, ["{doctype}<b>"], "hit", "hit")
  expect survey.findings.all(finding => finding.mentions.is_empty())
}

test "a kept rule is written with its blocks, and its names are safe to show" {
  css = `@media print{@supports (a:b){.a\1b {}.x{}}}@media print{.x{}}`
  survey = survey_of(css, [doctype], "\na\u{1b}")
  expect survey.smaller_stylesheet() == `@media print{@supports (a:b){.a\1b {}}}`.bytes
  expect report.describe_finding(survey.findings[0])
    == "kept      line 1: .a\\1b\n          not judged: a.js:2 mentions \"a\u{fffd}\"\n"
}

test "a selector that would keep a rule isn't trimmed, whatever its rule's verdict" {
  css = `b,.hit,.x,.hit.x{}.x,.hit,#tip{}:frob,.x,#tip{}.x,b.listed{}.x,.y{}`
  survey = survey_of(css, ["{doctype}<b>"], "hit tip", "listed", trims: true)
  expect survey.smaller_stylesheet() == `b,.hit{}.hit,#tip{}:frob,#tip{}b.listed{}`.bytes
  expect survey.findings.map(finding => finding.mentions.size) == [0, 1, 0, 0, 0]
}
