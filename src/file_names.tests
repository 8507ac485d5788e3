test "a ? in a folder's name can begin a page's query, but no other file's" {
  expect has_page_extension("list.html?next=/a") and has_xml_extension("book.xhtml?next=/a")
  expect not is_script("c.js?v/d") and not is_archive("a.mht?b/c")
  expect not is_probably_asset("a.png?b/c") and not is_packed("a.html.gz?b/c")
  expect is_script("a?b/c.js?v=3") and is_archive("a?b/c.mht?v=3")
}

test "an asset's name is only plain if it has no query, and isn't packed" {
  (name, is_probable, is_plain) = each(
    ("a/b.SVG", true, true),
    ("b.svg?v=3", true, false),
    ("b.svg.gz", true, false),
    ("a?b/c.svg", true, false),
    ("view.php?file=a.svg", false, false),
    ("svg", false, false),
  )
  expect is_probably_asset(name) == is_probable and is_plainly_asset(name) == is_plain
}

test original_of {
  "a/b.js.gz"     => "a/b.js"
  "b.js.BR?v=3"   => "b.js?v=3"
  "b.js?v=3.gz"   => "b.js?v=3"
  "b.js.gz?v=.gz" => "b.js.gz?v="
  "b.js?v=3"      => none
  "a.gz/b"        => none
}
