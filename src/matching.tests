import ./helpers { page_of, listed_classes_of, selector_of }

// Lists the ids of the elements that a selector fits, with the fit unless it's a plain yes.
fn found(selector: Str, page: Page, listed: Str = "") -> Text {
  var ids = List<Text>()
  for at, fit in fit_each(selector_of(selector), page, listed_classes_of(listed)) {
    id = page.elements[at].attributes.get("id") else continue
    if fit is not :no {
      ids.push(if fit is :yes { id } else { "{id}:{fit.name}" })
    }
  }

  ids.join(" ")
}

const menu = """
  <!doctype html>
  <nav id=nav class=" main\tWide ">
    <ul id=ul><li id=one><a id=a href="/Docs/a.pdf" lang=EN-gb rel="up next" title=""></a>
    <li id=two class=on><li id=three></ul>
  </nav>
  <p id=p>
  """

test "tags, classes and ids" {
  page = page_of(menu)
  expect found("LI", page) == "one two three"
  expect found("nav.main.Wide, #p", page) == "nav p"
  expect found(".wide, #P, .mai, .nav, li.main", page) == ""
}

test "attributes" {
  page = page_of(menu)
  expect found(each("[href]", "[title='']", "[rel~=next]", "[lang|=en]", "[lang|=en-gb]"), page)
    == "a"
  expect found(each("[href^='/D']", "[href$='.PDF' i]", "[href*='s/a']"), page) == "a"
}

test "attributes that don't match" {
  page = page_of(menu)
  expect found("[rel=up], [rel~='up next'], [rel~=''], [lang|=e], [lang|=en s], [href^='/d']", page)
    == ""
  expect found("[href^=''], [href$=''], [href*=''], [href$=Docs], [href^=Docs], [src]", page) == ""
}

test "ancestors and siblings" {
  page = page_of(menu)
  expect found("nav a", page) == "a" and found("nav > a", page) == ""
  expect found("body > * > * > li", page) == "one two three"
  expect found("#one + li", page) == "two" and found("#one ~ li", page) == "two three"
  expect found(".on ~ li, nav + *", page) == "three p"
  expect found("li li, a ~ *, p ~ nav", page) == ""
}

test "an ancestor that's further up can be the one that matches" {
  expect found("main > div b", page_of("<main><div><div><b id=b>")) == "b"
}

test "in quirks mode, the case of a class or an id may not matter" {
  expect found(".BIG, #A", page_of("<p id=a><p id=b class=big>")) == "a:perhaps b:perhaps"
}

test "on a page that a browser would repair, any element could be the relative" {
  page = page_of("<p><b><i id=first></p><i id=second>")
  expect found("b i", page) == "first:for_now second:if_rearranged"
  expect found("u i", page) == ""
}

test "a template's content could be put anywhere" {
  expect found("ul > li", page_of("<ul></ul><template><li id=li></template>")) == "li:if_rearranged"
}

test "the best match is the first of those that fit best" {
  page = page_of("<p class=A><p class=a><p class=a>")
  expect best_match([selector_of(".a")], page, ListedClasses()) == Match { position: 4, fit: :yes }
  expect best_match([selector_of("p p")], page, ListedClasses()) is none
}

test "any element could be hovered or focused, but it has to be there" {
  page = page_of(menu)
  expect found("li:hover > a:focus", page) == "a:perhaps"
  expect found("p::before", page) == "p"
  expect found("b:hover, p:hover a, b::after", page) == ""
}

test "a visitor can open and close details" {
  expect found("[open]", page_of("<details id=a></details><p id=b>")) == "a:later"
  expect found("[open]", page_of("<dialog id=a open></dialog><p id=b open>")) == "a:for_now b"
}

test "positions among siblings" {
  page =
    page_of("<html id=r><div><i id=a></i>x<b id=b></b><i id=c></i><i id=d><u id=e></u></i></div>")
  expect found(":root", page) == "r"
  expect found("div :first-child", page) == "a e" and found("div :last-child", page) == "d e"
  expect found(":only-child", page) == "r e" and found("div :only-of-type", page) == "b e"
  expect found("div > :first-of-type", page) == "a b"
    and found("div > :last-of-type", page) == "b d"
  expect found(":nth-child(even)", page) == "b d" and found(":nth-child(n+3)", page) == "c d"
  expect found("i:nth-last-child(-n+2)", page) == "c d"
  expect found(":nth-of-type(2)", page) == "c" and found(":nth-last-of-type(3)", page) == "a"
}

test "an empty element" {
  expect found(":empty", page_of("<p id=a><!-- --><p id=b> <p id=c> x<p id=d><br>"))
    == "a b:perhaps"
}

test "on a loose page, an element could be in any position" {
  expect found("li:first-child", page_of("<body><li id=a><li id=b><template><li>"))
    == "a:for_now b:if_rearranged"
}

test ":is and :not" {
  page = page_of(menu)
  expect found(":is(ul, p, b) > :not(.on, :first-child)", page) == "three"
  expect found(":not(nav *, nav)", page) == "p"
  expect found("p:not(.gone)", page) == "p" and found("p:not(:not(.gone))", page) == ""
}

test "the opposite of something uncertain is uncertain too" {
  expect found("p:not(:hover)", page_of(menu)) == "p:perhaps"
  expect found(":not([open])", page_of("<details id=a open><details id=b>")) == "a:later b:for_now"
  expect found("i:not(b i)", page_of("<p><b><i id=a></p><i id=b>")) == "a:later b:for_now"
}

test "the deepest selector that's understood can be matched" {
  var selector = "p"
  for _ in 0..16 { selector = ":is({selector})" + " *".repeat(255) }
  expect found(selector, page_of(menu)) == ""
}

test "a script's class can come to any element, or leave it" {
  page = page_of(menu)
  expect found("li.on", page, "on") == "one:later two:for_now three:later"
  expect found("li:not(.on)", page, "on") == "one:for_now two:later three:for_now"
  expect found("nav.open a.shown", page, "open shown") == "a:later"
  expect found(".gone.open, b.open, a.open li, .shown", page, "open") == ""
}

test "a script's class can change what the class attribute matches" {
  page = page_of("<body><p id=a class='on icon-x'><p id=b>")
  expect found("[class^=icon]", page) == ""
  expect found(each("[class^=icon]", "[class='icon-x on']"), page, "on") == "a:later"
  expect found(each("[class]", "[class~=on]", "[class*=O i]"), page, "on") == "a:for_now b:later"
  expect found("[class*=col-]", page, "on") == ""
}

test "a template's content isn't a sibling of the root" {
  expect found(":only-child", page_of("<html id=root><template><li></template>")) == "root:for_now"
}

test "a visitor can fill or empty an editable element, and every element inside it" {
  page =
    page_of("<p id=a contenteditable><b id=b contenteditable=false><br id=c></b><p id=d><p id=e>x")
  expect found(":empty", page) == "a:later b:later c:for_now d"
  expect found(":not(:empty)", page) == "a:for_now b:for_now c:later e"
}

test "a late body tag can make the whole body editable" {
  expect found("p:empty", page_of("<p id=a>x<body contenteditable>")) == "a:later"
}
