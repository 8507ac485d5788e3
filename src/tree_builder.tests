import ./helpers { page_of }

// Writes the elements below `parent` as in `ul(li li)`, and checks their links to their siblings.
fn outline(page: Page, parent: Size?) -> Text {
  var parts = List<Text>(), previous: Size? = none
  for at, element in page.elements {
    if element.parent != parent { continue }
    expect element.previous_sibling == previous
    previous = at
    inside = outline(page, at)
    parts.push(if inside.is_empty() { element.tag } else { "{element.tag}({inside})" })
  }

  parts.join(" ")
}

fn tree(html: Str) -> Text {
  page = page_of(html)
  expect page.doubt is none
  outline(page, none)
}

fn body(html: Str) -> Text {
  page = page_of("<!doctype html><body>{html}")
  expect page.doubt is none
  outline(page, 2)
}

fn oddity(html: Str) -> Oddity? { page_of(html).doubt?.oddity }

test "html, head and body are supplied" {
  expect tree("") == "html(head body)"
  expect tree("<title>a</title><link><p><link>") == "html(head(title link) body(p(link)))"
  expect tree("<meta>a<meta>") == "html(head(meta) body(meta))"
  expect tree("<head></head><link><noscript></noscript>") == "html(head(link) body(noscript))"
  expect tree("<body><div></body></html><p>") == "html(head body(div(p)))"
}

test "a second html or body tag adds its attributes" {
  page = page_of("<p><body a=1><body a=2 b=3><html c=4>")
  expect page.elements[0].attributes == Map.of_pairs([("c", "4")])
  expect page.elements[2].attributes == Map.of_pairs([("a", "1"), ("b", "3")])
}

test "end tags that were left out are supplied" {
  expect body("<p><span><p><div></div>") == "p(span) p div"
  expect body("<p><button><p></button>") == "p(button(p))"
  expect body("<ul><li><p><li><ul><li></ul><li></ul><hr>") == "ul(li(p) li(ul(li)) li) hr"
  expect body("<dl><dt><dd><div><dt></dl>") == "dl(dt dd(div) dt)"
  expect body("<select><optgroup><option><option><optgroup></select><br>")
    == "select(optgroup(option option) optgroup) br"
  expect body("<ruby><rb><rp><rt><rtc><rt><rb></ruby>") == "ruby(rb rp rt rtc(rt) rb)"
  expect body("<h1><h2></h3><br>") == "h1 h2 br"
}

test "only a void element closes itself" {
  expect body("<img><image/><div/><br>") == "img img div(br)"
}

test "a stray end tag is ignored, unless it's a p or a br" {
  expect body("<div></span></b></p></br></div>") == "div(p br)"
}

test "what a browser would repair is doubted" {
  expect oddity(each("<b><i></b></i>", "<p><b><p>", "<b><div></b>", "<a><a>", "<span><div></span>"))
    == :misnested
  expect oddity(each("<div><form></div>", "<form><div></form>", "<p><noscript><div>", "</script>"))
    == :misnested
  expect oddity(each("<noscript><img>", "<noscript>a", "<script/><p>", "<frameset>", "<p><rt>"))
    == :misplaced
  expect oddity("<div>".repeat(600)) == :too_deep
}

test "the first doubt is the one that's given" {
  expect page_of("\n<a> <a>\n<frame>").doubt
    == Doubt { oddity: :misnested, place: Place { line: 2, column: 5 } }
}

test "only the standard doctype, at the start, rules out quirks" {
  expect not page_of("\n<!-- a --><!DOCTYPE html>").may_have_quirks
  expect page_of(each("<p>", "<p><!doctype html>", "<!doctype html public 'a'>")).may_have_quirks
}

test "a table's missing parts are supplied" {
  expect body("<table><td><td><tr><th></table><br>") == "table(tbody(tr(td td) tr(th))) br"
  expect body("<table><caption><col><col><thead><tr><tfoot><td></table>")
    == "table(caption colgroup(col col) thead(tr) tfoot(tr(td)))"
  expect body("<table><td><table><td></table><td><b><td><i></tr></table><br>")
    == "table(tbody(tr(td(table(tbody(tr(td)))) td(b) td(i)))) br"
  expect body("<p><table>") == "p table"
}

test "what a browser would move out of a table is doubted" {
  expect oddity(each("<table><div>", "<table><tr>a", "<table><form>", "<td>", "<p><table>"))
    == :misplaced
  expect oddity(each("<div><table><td></div>", "<table><td><table></td>")) == :misnested
}

test "a doubted page has the elements that a repair could supply" {
  page = page_of("<table>a")
  expect page.elements.last_items(4).map(element => element.tag) == ["p", "colgroup", "tbody", "tr"]
}

test "a table can start at the limit of nesting" {
  expect oddity("<div>".repeat(each(494..500)) + "<table><td><b><p></table>") == :too_deep
}

test "SVG and MathML elements close themselves, and some hold HTML" {
  expect body("<svg><path/><image/><a><g></a><link></link></svg><svg/><br>")
    == "svg(path image a(g) link) svg br"
  expect body("<p><svg><foreignObject><div/></div></foreignObject></svg><math><mi><b>")
    == "p(svg(foreignobject(div)) math(mi(b)))"
  expect oddity(each("<svg><g><div>", "<svg></p>", "<math><annotation-xml><x>")) == :misplaced
}

test "a template's content is set apart from the page" {
  page = page_of("<template>a<tr><td><b></b></template><p>")
  expect page.doubt is none
  expect page.elements.map(element => (element.tag, element.parent, element.is_in_template)) == [
    ("html", none, false),
    ("head", 0, false),
    ("template", 1, false),
    ("tr", none, true),
    ("td", 3, true),
    ("b", 4, true),
    ("body", 0, false),
    ("p", 6, false),
  ]
  expect page.elements[2].content is :nothing
}

test "a select with more than options in it is doubted" {
  expect oddity("<select><b>") == :misplaced
}

test "a tag that's out of its own language, or its select, is doubted" {
  expect oddity(each("<p><desc><p>", "<svg><mi><span>", "<math><desc><div>", "<optgroup>"))
    == :misplaced
}

test "an image tag on a doubted page could be either kind" {
  expect page_of("<td><image>").elements[4..6].map(element => element.tag) == ["image", "img"]
}

test "a tag in raw text that doesn't end where it seems to is doubted" {
  expect oddity(each("<xmp><body a>", "<p><style/></p>", "<li><script></li>", "<iframe><head>"))
    == :misplaced
}

test "on a doubted page, the body's attributes are unsure, and each tag's are kept" {
  bodies = page_of("<title><body a=1><body a=2>").elements.filter(element => element.tag == "body")
  expect bodies.map(element => (element.attributes["a"], element.has_unsure_attributes))
    == [("1", true), ("1", false), ("2", false)]
}

test "spaces before a page's first text stay in its head" {
  expect page_of("<head> x").elements[1].content is :spaces
}

test "a stray end tag ends a group of columns" {
  expect body("<table><col></b><col></col><col></table>")
    == "table(colgroup(col) colgroup(col col))"
}

test "a head or body tag ends a group of columns too" {
  expect body("<table><col><head><col></table>") == "table(colgroup(col) colgroup(col))"
}

test "a template's rows are supplied, and its html and body tags are ignored" {
  page = page_of("<p><template><tbody><td><html a><body b></template>")
  expect page.doubt is none and page.elements.all(element => element.attributes.is_empty())
  expect page.elements.last_items(3).map(element => element.tag) == ["tbody", "tr", "td"]
}

test "where HTML meets SVG or MathML, only what's certain goes without a doubt" {
  expect body("<math><mi><mglyph/><b>") == "math(mi(mglyph b))"
  expect oddity(each("<svg><template>", "<math><html>")) == :misplaced
  expect oddity("<svg><foreignObject><span></foreignObject>") == :misnested
}

test "a noscript whose content changes the rest of the page is doubted" {
  expect oddity("<body><noscript><body class=no-js></noscript>") == :misplaced
  expect oddity("<body><noscript><noscript></noscript><p>") == :misnested
}

test "formatting outlives its cell if an object is left open in it" {
  expect oddity("<table><td><b><object></td></table>a") == :misnested
}

// The model in browser.tests leaves these out. They're all that HTML's parser looks at.
test "each attribute that changes a browser's tree is doubted" {
  html = each(
    "<table><input type=hidden>",
    "<svg><font color=red>",
    "<math><annotation-xml encoding=text/html><a>",
    "<div><template shadowrootmode=open>",
  )
  expect oddity(html) is not none
}
