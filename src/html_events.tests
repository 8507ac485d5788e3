// These tests call the real Python, in its sandbox.
import codec
import glue

fn events_of(page: [u8]) -> List<Event> {
  HtmlParser.read_events(page, is_xml: false, with_scripts: false)
}

fn outline(page: [u8]) -> Text {
  events_of(page)
    .map(event => match event.markup {
      :doctype(name) => "!{name}"
      :start_tag(tag) => if tag.closes_itself { "{tag.name}/" } else { "{tag.name}" }
      :end_tag(name) => "/{name}"
      :text => "text"
      :spaces => "spaces"
      :ambiguous => "?"
      :script(_) => panic("scripts weren't asked for")
    })
    .join(" ")
}

// Returns the value of the attribute `a` in the page's last tag.
fn value(page: [u8]) -> Text? {
  events = events_of(page)
  :start_tag(tag) = (try events.last()).markup else return none
  tag.attributes.get("a")
}

test "tags and text are read in order, with their places" {
  expect outline("<!DOCTYPE Html> <P>a<br/><!-- b --></P>") == "!html spaces p text br/ /p"
  expect events_of("\r\n\ré<p>").last()?.place == Place { line: 3, column: 2 }
  expect outline("") == ""
}

test "attributes are read as a browser reads them" {
  expect value("<p A=1 a=2>") == "1"
  expect value("<p a>") == ""
  expect value("<p a='&lt;&#65;&copy &x;'>") == "<A© &x;"
  expect value("<p a='?b&section=2&copy=3&amp;c'>") == "?b&section=2&copy=3&c"
}

test "raw text hides tags, and ends where it does in a browser" {
  name = each("script", "style", "title", "textarea", "iframe")
  expect outline("<{name}><b><!--</{name} x><i>") == "{name} text /{name} i"
  expect outline("<{name}></{name}>") == "{name} /{name}"
  expect outline("<{name}><b>") == "{name} b"
}

test "raw text is read as markup where a browser may do so" {
  expect outline("<svg><title><b></b></title></svg><title><b></title>")
    == "svg title b /b /title /svg title text /title"
  expect outline("<svg><desc><b></desc></svg></b></desc><title><i></title>")
    == "svg desc b /desc /svg /b /desc title i /title"
  expect outline("<script/><style></script><p></style>") == "script/ style text ? /script p /style"
  expect outline("<script/></script><svg><title/></svg><style><p></style>")
    == "script/ /script svg title/ /svg style text /style"
  expect outline("<svg><style><![CDATA[a>b<i>]]></style>") == "svg style text /style"
  expect outline("<math><script><!--</script><p>") == "math script ? /script p"
  expect events_of("<svg> <style><b></style>")[3].place == Place { line: 1, column: 14 }
  expect events_of("<svg> <style\n><b></style>")[3].place == Place { line: 2, column: 2 }
}

test "a comment ends where it does in a browser" {
  comment =
    each("<!-->", "<!--->", "<!-- --!>", "<!-- -- > <i> -->", "<![x y]>", "<![CDATA[>", "<?a>")
  expect outline("{comment}<b><!-- ]]> -->") == "b"
}

test "a page is read in its own encoding" {
  expect value("\u{feff}<p a=é>") == "é"
  expect value("<meta charset=latin1><p a=é>") == "é"
  expect value(concat(["<meta charset='koi8-r'><p a=", [0xc4], ">"])) == "д"
  expect value(concat(["<p a=é", [0xe9], ">"])) == "éé"
  expect value("<meta charset=iso-2022-jp><p a=\x1b$B$\"\x1b(B>") == "あ"
  expect value(concat([[0xff, 0xfe], "<\0p\0 \0a\0=\0b\0>\0"])) == "b"
}

test "a declared encoding that makes no sense is passed over" {
  name = each("utf-16", "runes", "rot13", "hex", "idna", "punycode", "undefined", "cp037", "utf-7")
  expect value(concat(["<meta charset={name}><p a=", [0xe9], ">"])) == "é"
}

test "any bytes can be read" (before: List<u8>, after: List<u8>) {
  _ = events_of(concat([before, each("<", "<!", "<a ", "</", "<![", "&#"), after]))
}

test "only HTML's five spaces end an attribute" {
  expect value("<p a=日本\u{3000}語>") == "日本\u{3000}語"
  expect value("<p b=''\u{a0}a=c>") is none
}

test "a second equals sign is part of the value" { expect value("<p a=='b'>") == "='b'" }

test "an end tag ends where it does in a browser" {
  expect outline("<div></ div><p>") == "div p"
  expect outline("<b></b title='><!--'><p>") == "b /b p"
}

test "a quote that's never closed takes the rest of the page" {
  expect outline("<p><a href='x><div>") == "p"
}

test "a numeric reference can be a control character, or have any number of digits" {
  expect outline("<p>&#1;") == "p text"
  expect value("<p a=&#{"0".repeat(4301)}65;&#{"1".repeat(5000)}>") == "A\u{fffd}"
}

// Tags are generated from parts whose meaning is known, and then spelled in any way that HTML
// allows.
table Letter   | written: Str | read: Str {
  plain        | "B"          | "B"
  equals       | "="          | "="
  slash        | "/"          | "/"
  less         | "<"          | "<"
  vertical_tab | "\x0b"       | "\x0b"
  separator    | "\x1f"       | "\x1f"
  no_break     | "\u{a0}"     | "\u{a0}"
  ideographic  | "\u{3000}"   | "\u{3000}"
  kelvin       | "\u{212a}"   | "\u{212a}"
  named        | "&quot;"     | "\""
  unnamed      | "&copy="     | "&copy="
  twice        | "&amp;lt;"   | "&lt;"
  control      | "&#x01;"     | "\x01"
  euro         | "&#128;"     | "€"
}

table Gap | text: Str {
  space   | " "
  lines   | "\n\t\x0c"
  slash   | " /"
}

table Quote | text: Str {
  bare      | ""
  single    | "'"
  double    | "\""
}

data Attribute { gap: Gap, name: List<Letter>, is_spaced: Bool, quote: Quote, value: List<Letter> }

// Returns the attributes as they're written, and as they should be read.
fn spelled(attributes: [Attribute]) -> (Text, Map<Text, Text>) {
  var text = "", expected = Map<Text, Text>()
  for attribute in attributes {
    letters = attribute.name.filter(letter => letter is not (:equals | :slash | :unnamed))
    name = letters.map(letter => letter.written).join("") + "n"
    equals = if attribute.is_spaced { " = " } else { "=" }
    last = if attribute.quote is :bare { "v" } else { " >" }
    value = attribute.value.map(letter => letter.written).join("") + last
    text.add(
      "{attribute.gap.text}{name}{equals}{attribute.quote.text}{value}{attribute.quote.text}"
    )
    meant = attribute.value.map(letter => letter.read).join("") + last
    _ = expected.get_or_insert(name.lower_ascii(), meant)
  }

  (text, expected)
}

test "a tag is read the same however it's spelled, and only once it's whole" (
  attributes: List<Attribute>,
) {
  (text, expected) = spelled(attributes)
  tag = Tag { name: "p", attributes: expected, closes_itself: false }
  expect events_of("<P{text}></P{text}><b{text}").map(event => event.markup)
    == [:start_tag(tag), :end_tag("p")]
}

test "an encoding's label means what it does to a browser" {
  expect value(concat(["<meta charset=gb2312><p a=", [0x87, 0xf8], ">"])) == "國"
  expect value(concat(["<meta charset=windows-874><p a=", [0xa1], ">"])) == "ก"
}

test "only a real meta tag declares an encoding" {
  decoy = each(
    "<!-- <meta charset=utf-8> -->",
    "<meta name=a content='charset=utf-8'>",
    "<meta charset=runes>",
  )
  real = "<meta http-equiv=Content-Type content='text/html; charset=KOI8-R'>"
  expect value(concat([decoy, real, "<p a=", [0xc4], ">"])) == "д"
}

test "a meta tag that lacks its http-equiv is better than nothing" {
  expect value(concat(["<meta content='text/html; charset=koi8-r'><p a=", [0xc4], ">"])) == "д"
}

test "a compressed page can't be read" {
  expect events_of([0x1f, 0x8b, 8, 0]) fails glue.LibraryError { .. }
}

// Each has a sample that a narrower or a neighboring encoding would misread.
table Encoding | labels: Str                               | hex: Str | sample: Str {
  chinese      | "gb2312 gbk x-gbk chinese gb_2312-80"     | "87f8"   | "國"
  shift_jis    | "shift_jis x-sjis windows-31j ms_kanji"   | "8740"   | "①"
  korean       | "euc-kr ks_c_5601-1987 windows-949"       | "8c63"   | "똠"
  big5         | "big5 cn-big5 x-x-big5"                   | "9def"   | "嘅"
  euc_jp       | "euc-jp x-euc-jp"                         | "a4a2"   | "あ"
  thai         | "windows-874 tis-620 iso-8859-11 dos-874" | "85"     | "…"
  hebrew       | "iso-8859-8-i logical visual iso88598"    | "e0"     | "א"
  turkish      | "iso-8859-9 latin5 x-cp1254"              | "9af0"   | "šğ"
  cyrillic     | "windows-1251 x-cp1251"                   | "e4"     | "д"
  koi8         | "koi8 koi8-r"                             | "c4"     | "д"
  mac_cyrillic | "x-mac-cyrillic"                          | "84"     | "Д"
  mac          | "mac x-mac-roman"                         | "8e"     | "é"
  western      | "latin1 us-ascii"                         | "80"     | "€"
}

test "a page is read in any of a browser's encodings, however that's declared" {
  encoding = each(Encoding.all)
  bytes = codec.from_hex(encoding.hex) else panic("the table has hex")
  for label in encoding.labels.words() {
    for declaration in [
      "<meta charset=' {label.upper_ascii()} '>",
      "<meta content='text/html;charset={label}' http-equiv=content-type>",
      "<?xml version='1.0' encoding='{label}'?>",
    ] {
      expect value(concat([declaration, "<p a='", bytes, "'>"])) == encoding.sample
    }
  }
}

test "a script is decoded like a page that declares no encoding" {
  expect HtmlParser.decode_script("\u{feff}é\r\n\0&amp;") == "é\r\n\0&amp;"
  expect HtmlParser.decode_script(concat(["é", [0xe9, 0x80]])) == "éé€"
  expect HtmlParser.decode_script(each([0xff, 0xfe, 0xe9, 0], [0xfe, 0xff, 0, 0xe9])) == "é"
  expect HtmlParser.decode_script(concat(["<meta charset=koi8-r>", [0xc4]]))
    == "<meta charset=koi8-r>Ä"
}

test "any script can be decoded, unless it's in gzip" (bytes: List<u8>) {
  _ = HtmlParser.decode_script(concat([each([0x20, 0x20], [0xff, 0xfe], [0x1b, 0x24]), bytes]))
  expect HtmlParser.decode_script(concat([[0x1f, 0x8b], bytes])) fails glue.LibraryError { .. }
}

// Returns each of the page's own scripts, after its line.
fn scripts_in(page: [u8], is_xml: Bool = false) -> List<Text> {
  HtmlParser.read_events(page, is_xml, with_scripts: true).filter_map(event => {
    :script(text) = event.markup else return none
    "{event.place.line}:{text}"
  })
}

test "a page's scripts are its script elements and its attributes that begin with on" {
  expect scripts_in("\r<p title=a\nONclick='b(&quot;)' onclick=c one=d data-on=e>f")
    == ["2:b(\")", "2:d"]
  expect scripts_in("\r\n<SCRIPT\ntype=a onload=b>\n<i onclick=c>&lt;\u{a0}</script>d")
    == ["2:b", "2:\n<i onclick=c>&lt;\u{a0}"]
  expect scripts_in("<{each("template", "noscript")}><script>a</script></noscript>") == ["1:a"]
  expect scripts_in("<!--<script>a</script>--><textarea><script>b</script></textarea>") == []
  expect scripts_in("<style>a</style><x:script>b</x:script><scripts>c") == []
  expect scripts_in(concat(["<meta charset=koi8-r><script>", [0xc4], "</script>"])) == ["1:д"]
}

test "a script's text ends where it does in a browser" {
  expect scripts_in("<script><!--<script></script>a</script>b") == ["1:<!--<script></script>a"]
  expect scripts_in("<script/>a<script>b</script>c<script>d</script>") == ["1:a<script>b", "1:d"]
  expect scripts_in("<script>a<p><script>b") == ["1:a<p><script>b"]
}

test "outside HTML, a script's text is also given as XML reads it" {
  (start, is_xml) = each(("<svg>", false), ("<html>", true))
  expect scripts_in("{start}<script/>a<script>&lt;b<![CDATA[&lt;\n</script>c]]></script>d", is_xml)
    == ["1:&lt;b<![CDATA[&lt;\n", "1:<b&lt;\n</script>c"]
  expect scripts_in("<s:script>&lt;a</s:script>b", is_xml: true) == ["1:<a"]
}

table Scrap  | text: Str {
  script     | "<script>"
  closed     | "<script/>"
  script_end | "</script>"
  handler    | "<p onclick=a>"
  comment    | "<!--"
  svg        | "<svg>"
  noscript   | "<noscript>"
  cdata      | "<![CDATA["
  cdata_end  | "]]>"
  words      | "a &lt;\n\0"
}

test "asking for scripts changes no other event" (scraps: List<Scrap>, is_xml: Bool) {
  page = scraps.map(scrap => scrap.text).join("")
  events = HtmlParser.read_events(page, is_xml, with_scripts: true)
  expect events.filter(event => event.markup is not :script(_))
    == HtmlParser.read_events(page, is_xml, with_scripts: false)
}
