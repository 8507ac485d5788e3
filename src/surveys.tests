import ./helpers { survey_of }

fn verdicts(css: Str, pages: [Str]) -> List<Verdict> {
  survey_of(css, pages).findings.map(finding => finding.verdict())
}

test "a rule stays if any page uses any of its selectors" {
  survey = survey_of(`i{}u{}s,b{}b i{}@media print{u{}}i{}`, ["<b>", "<i>", ""])
  expect survey.smaller_stylesheet() == `i{}s,b{}i{}`.bytes
}

test "what can't be judged is kept" {
  expect verdicts(`u:frob{}u,:frob{}u{b{}}@scope{u{}}u{`, ["<b>"])
    == [:kept, :kept, :kept, :kept, :kept]
  expect verdicts(`i u{}`, ["<a><a><u></u><i>"]) == [:kept]
  expect verdicts(`@namespace "a";b{}`, ["<b>"]) == [:kept]
}

test "a rule is only called used if that's certain" {
  expect verdicts(`b{}b{i{}}b,:frob{}`, ["<b>"]) == [:used, :used, :possible]
  expect verdicts(`.a{}`, [each("<b class=A>", "<template><b class=a>", "<td class=a>")])
    == [:possible]
}

test "the first of the strongest sightings is kept" {
  survey = survey_of(`.a{}`, ["<u class=A>", "<i class=a>", "<b class=a>", "<s class=A>"])
  sighting = survey.findings[0].sighting else panic("the rule is in use")
  expect sighting.page_name == "1" and sighting.element.tag == "i"
}

test "a script that writes a script doesn't hide what follows it" {
  script = "<script><!-- write('<script></script><iframe></ifr' + 'ame>') //--></script>"
  expect verdicts(`p{}`, ["{script}<p><iframe></iframe>"]) == [:used]
}

test "what's left open in a noscript, or after <script/>, doesn't hide what follows it" {
  expect verdicts(`p{}`, ["<body><noscript><iframe></noscript><p><iframe></iframe>"]) == [:possible]
  expect verdicts(`p{}`, ["<script/><!--</script><p>"]) == [:possible]
}

test "a CDATA section in SVG may be text" {
  expect verdicts(`text:not(:empty){}`, ["<svg><text><![CDATA[a]]></text>"]) == [:possible]
  expect verdicts(`p{}`, ["<svg><![CDATA[ > <!-- ]]></svg><p>"]) == [:possible]
}

test "a zero byte may not be text" { expect verdicts(`b:empty{}`, ["<b>\0</b>"]) == [:kept] }

test "on a broken page, a browser may apply any of the html and body tags" {
  expect verdicts(`:root:not(.a){}.b{}`, ["<title><html class=a>"]) == [:possible, :removed]
  expect verdicts(`:root.a{}`, ["<script/><template></script><html class=a>"]) == [:kept]
  expect verdicts(`body.b{}`, ["<script/><body class=a></script><body class=b>"]) == [:possible]
}

test "a template that becomes a shadow root isn't surely a sibling" {
  html = "<div><template shadowrootmode=open>a</template><b></b></div>"
  expect verdicts(`b:first-child{}* + b{}`, [html]) == [:kept, :possible]
}

test "under a namespace, not even a rule with nested rules is called used" {
  expect verdicts(`@namespace "a";b{i{}}`, ["<b>"]) == [:kept]
}

test "outside HTML, a selector's case may matter" {
  svg = "<svg viewBox='0 0 1 1'><a target=_blank /><clipPath/></svg>"
  expect verdicts(`svg:not([viewbox]){}a:not([target=_BLANK]){}SVG{}clippath{}`, [svg])
    == [:possible, :possible, :possible, :possible]
  expect verdicts(`svg[viewBox]{}clipPath{}BODY{}`, [svg]) == [:used, :used, :used]
}

test "a match that relies on ignoring case is certain in HTML, and open elsewhere" {
  selector = each("A", "[TYPE]", "[type=B]", "[type^=B]", "[viewbox]")
  (start, is_xml) = each(("<p>", false), ("<svg>", false), ("<math>", false), ("<p>", true))
  html = "{start}<a id='a' type='b' viewBox=''{each("/>", "></a>")}"
  survey = survey_of("{selector}\{}#a:not({selector})\{}", [html], is_xml: is_xml)
  expect survey.findings.map(finding => finding.verdict())
    == if start == "<p>" and not is_xml { [:used, :removed] } else { [:possible, :possible] }
}

test "a tag that a browser ignores starts no raw text" {
  html = each("<template><col><script></template><b></script>", "<frameset><title><frame></title>")
  expect verdicts(`b,frame{}`, [html]) == [:possible]
}

test "a rule stays just if it matches as the page is saved, or once a search reveals its text" {
  (value, can_go) = each(
    ("until-found", true),
    ("UNTIL-Found", true),
    ("", false),
    ("hidden", false),
    ("until-found ", false),
  )

  tests = ["hidden", "hidden=until-found", "hidden^=until i", "hidden=''", "hidden=hidden", "title"]
  css = tests.map(wanted => "p[{wanted}]\{}p:not([{wanted}])\{}").join("")

  // The page is made again with the attribute under another name, which can't change.
  as_saved = verdicts(css.replace("[hidden", "[fixed"), ["<p fixed='{value}' title=until-found>"])
  revealed = verdicts(css, ["<p title=until-found>"])
  for at, verdict in verdicts(css, ["<p hidden='{value}' title=until-found>"]) {
    starts_to_match = can_go and as_saved[at] is :removed and revealed[at] is :used
    expect verdict == if starts_to_match { Verdict.possible } else { as_saved[at] }
  }
}

fn trimmed(css: Str, pages: [Str]) -> Text {
  survey = survey_of(css, pages, trims: true)
  expect survey.findings.map(finding => finding.verdict()) == verdicts(css, pages)
  survey.smaller_stylesheet().utf8_lossy()
}

test "a selector is only trimmed if no page uses it, even once its rule is known to be used" {
  expect trimmed(`s,b,u,i{}u,s{}@media print{i,u{}}`, ["<b>", "", "<i>"])
    == `b,i{}@media print{i{}}`
}

test "a selector that could match, or that can't be judged, isn't trimmed" {
  expect trimmed(`b,b:hover,s:hover,.A,:frob{}s,:frob{}`, ["<b class=a>"])
    == `b,b:hover,.A,:frob{}:frob{}`
  expect trimmed(`s,i u{}a,i u,s{}`, ["<a><a><u></u><i>"]) == `i u{}a,i u{}`
}

test "a list is left whole if rules are nested in it, or if its selectors aren't judged" {
  css = each(
    `b,#s{i{}}`,
    `b,#s{i{}}@import "a";`,
    `b,s{`,
    `@scope b,s{b,s{}}`,
    `b,s{}@namespace "a";`,
  )
  expect trimmed(css, ["<b><i>"]) == css
}

test "a rule above a misplaced @import is trimmed, unless that would leave nothing" {
  expect trimmed(`b,s{}s,u{}@import "a";`, ["<b>"]) == `b{}s,u{}@import "a";`
}

table Fragment | text: Str {
  used         | "b"
  dead         | ",s"
  dead_first   | "s,"
  comma        | ","
  braces       | `{}`
  space        | " "
  newline      | "\n"
  quote        | "'"
  backslash    | `\`
  comment      | "/**/"
  semicolon    | ";"
  media        | "@media a"
  open         | `{`
  close        | `}`
  late         | "@import a;"
  html_mark    | "<!--"
  mark         | "\u{feff}"
}

test "however broken a stylesheet is, trimming changes only the lists that it reports" (
  fragments: List<Fragment>,
) {
  css = fragments.map(fragment => fragment.text).join("") + `{}`
  before = survey_of(survey_of(css, ["<b>"]).smaller_stylesheet().utf8_lossy(), ["<b>"])
  after = survey_of(trimmed(css, ["<b>"]), ["<b>"])
  stayed =
    survey_of(css, ["<b>"], trims: true).findings.filter(found => found.verdict() is not :removed)

  expect after.findings.size == stayed.size and after.sheet.pieces.size == before.sheet.pieces.size
  for at, finding in after.findings {
    original = before.findings[at]
    lost = stayed[at].trimmed()?.lost else []
    expect finding.verdict() == original.verdict()
    expect finding.rule.obstacle() == original.rule.obstacle()
    expect finding.selectors.unknown == original.selectors.unknown
    expect finding.rule.prelude.text.count(byte => byte == ',')
      == original.rule.prelude.text.count(byte => byte == ',')
        - lost.sum(text => 1 + text.count(byte => byte == ','))
  }
}

table Declaration | text: Str                       | is_utf8: Bool {
  absent          | ""                              | true
  commented_out   | `/*@charset "gbk";*/`           | true
  utf8            | `@charset "utf-8";`             | true
  capitals        | `@charset "UTF-8";`             | true
  no_dash         | `@charset " utf8 ";`            | true
  old_label       | `@charset "unicode-1-1-utf-8";` | true
  gb2312          | `@charset "gb2312";`            | false
  korean          | `@charset "EUC-KR";`            | false
  cyrillic        | `@charset "windows-1251";`      | false
  unknown         | `@charset "utf-88";`            | false
  careless        | "/* a */\n@CHARSET 'gbk' ;"     | false
  joined          | `@charset "utf-8";@charset "windows-1251";` | false
}

// A selector that no page uses. The ones outside ASCII are valid UTF-8 by themselves.
table Unused | text: Str      | is_ascii: Bool {
  plain      | ".a"           | true
  escape     | `.\76EE-a`     | true
  class      | ".Ŀ¼"          | false
  id         | "s>#Ȩ"         | false
  value      | `[title="ͳ"]`  | false
  argument   | "s:not(.a,.³)" | false
  backslash  | `.\é`          | false
  four_bytes | ".\u{1f600}"   | false
}

// Where the stylesheet has a byte that isn't valid UTF-8.
type StrayByte = nowhere | first_comment | value | last_comment

test "a selector outside ASCII can be lost just if its stylesheet is UTF-8" (
  has_mark: Bool,
  declaration: Declaration,
  lists: List<(Unused, List<Unused>)>,
) {
  stray = each(StrayByte.all)
  is_utf8 = stray is :nowhere and (has_mark or declaration.is_utf8)
  start = concat([
    if has_mark { "\u{feff}" } else { "" },
    declaration.text,
    if stray is :first_comment { concat(["/*", [0xb1], "*/"]) } else { [] },
    if stray is :value { concat([`b{a:"`, [0xb1], `"}`]) } else { [] },
  ])

  end = if stray is :last_comment { concat(["/*", [0xb1], "*/"]) } else { [] }
  var css = "", survivors = ""
  for (first, rest) in lists {
    list = [first] + rest
    left = list.filter(selector => not is_utf8 and not selector.is_ascii)
    css.add(rule_of(list))
    if not left.is_empty() { survivors.add(rule_of(left)) }
  }

  survey = survey_of(concat([start, css, end]), ["<b>"], trims: true)
  expect survey.smaller_stylesheet() == concat([start, survivors, end])
}

fn rule_of(list: [Unused]) -> Text { " {list.map(selector => selector.text).join(", ")} \{}" }
