import system { FakeDisk }

fn saved_site() -> FakeDisk {
  var disk = FakeDisk.new()
  for (name, text) in [
    ("index.html", "<p>"),
    ("docs/OLD.HTM", ""),
    ("docs/book.xhtml", "<p/>"),
    ("about", "\u{feff}\n<!-- saved --><HTML>"),
    ("view.php?file=a.png", "<!DOCTYPE html>"),
    ("notes.txt", "Start with <html>."),
    ("feed.xml", "<rss>"),
    ("empty", ""),
    ("logo.svg", "<svg><body>"),
    ("folder.html/a.css", ""),
  ] {
    disk.files["site/{name}"] = copy text.bytes
  }

  disk
}

with Fs, Disk, FileInfo, FileControl = saved_site()

test "pages are found by their names or by how they begin" {
  expect find_pages("site/", "site").pages.map(file => file.name) == [
    "site/about",
    "site/docs/OLD.HTM",
    "site/docs/book.xhtml",
    "site/index.html",
    "site/view.php?file=a.png",
  ]
}

test "markup that's named is a page, though it isn't one in a folder" {
  expect find_pages("feed", "site/feed.xml").pages.map(file => file.name) == ["feed"]
}

fn is_found(name: Str, contents: [u8]) -> Bool {
  Fs.files["site/{name}"] = copy contents
  find_pages("site", "site").pages.any(file => file.name == "site/{name}")
}

test "a page is found though it's named like an asset" {
  expect is_found(each("Node.js", "wiki/File:Map.png"), "<!doctype html><p>")
}

test "a page's name can have a query after it" { expect is_found("list.html?page=2", "<li>") }

test "a page is found though it leaves out its first tags, or has a long comment before them" {
  expect is_found("contact", "<title>a</title><p>")
  expect is_found("terms", "<!--{"a".repeat(5000)}--><!doctype html>")
}

// What can come before a document's first tag.
type Preamble = spaces | comment | long_comment | xml_declaration

fn written(preamble: [Preamble]) -> Text {
  preamble
    .map(part => match part {
      :spaces => " \r\n".repeat(1365)
      :comment => "<!-- <svg> -->"
      :long_comment => "<!--{"a".repeat(4087)}-->"
      :xml_declaration => "<?xml version='1.0'?>"
    })
    .join("")
}

test "a document is found by its first tag, whatever its name" (preamble: List<Preamble>) {
  before = written(preamble)
  for name in ["a", "a.php", "v1.2/a", "a.js", "a.svg", "a.pdf?b"] {
    for tag in ["<!DOCTYPE\n html>", "<html lang=en>", "<BODY>", "<meta charset=utf-8>", "<div>"] {
      expect is_found(name, before + tag)
    }

    for other in ["", "a", "<svg><title>", "<rss>", "<project>"] {
      expect not is_found(name, before + other)
    }
  }

  expect is_found("wide", concat([
    [0xff, 0xfe],
    (before + "<p>").bytes.flat_map(byte => [byte, 0]),
  ]))
}

// The file's doctype ends at byte `end`.
fn with_doctype(start: Str, doctype: Str, end: Int) -> Text {
  start + ".".repeat(end - start.size - doctype.size) + doctype + "><p>"
}

test "a doctype in the first 4,096 bytes makes a page, whatever is before it" {
  start = each("", "\u{feff}", "Notice:\r\n", "\0", "é", "<?php ?>", "<!-- -->", "<b?", "\{\"")
  doctype = each("<!doctype html", "<!DOCTYPE html", "<!DocType HTML")
  for name in ["a", "a.php", "a.txt", "a.php?file=b.png", "a.js/b", "a.js?b/c", ".a/b", "b.gz"] {
    expect is_found(name, with_doctype(start, doctype, 40))
    expect is_found(name, with_doctype(start, doctype, 4096))
  }

  for name in ["b.js", "B.JSON", "b.js?v=3", "c.js.gz", "c.svg.BR?v=3", "a?b/c.map"] {
    // Unless the name is plainly an asset's, any markup around a doctype is enough.
    is_markup = name is not ("b.js" | "B.JSON") and start == "<b?"
    expect is_found(name, with_doctype(start + "a", doctype, 40)) == is_markup
  }
}

test "a doctype that ends after the first 4,096 bytes doesn't make a page" {
  expect not is_found(
    "a.php",
    with_doctype(each("a", "\u{feff}a", "\n\na"), "<!doctype html", 4097),
  )
}

test "a doctype is found below a notice in UTF-16 too" {
  wide = "Notice\n<!doctype html>".bytes.flat_map(byte => [0, byte])
  expect is_found("a.php", concat([[0xfe, 0xff], wide]))
}

test "a copy in gzip isn't a page, though its doctype shows" {
  stored = concat([[0x1f, 0x8b, 8, 0, 0, 0, 0, 0, 0, 3, 1, 15, 0, 0xf0, 0xff], "<!doctype html>"])
  expect not is_found(each("index.html.gz", "about.gz"), stored)
}

test "a copy that was unpacked under its old name is a page" {
  expect is_found("index.html.gz", each("<p>", "Notice<!doctype html>"))
}

fn is_accepted(named: Str) -> Bool {
  found = find_pages(named, system.any_path(named)) catch NotAPage(_) { return false }
  found.pages.map(file => file.name) == [named]
}

type Mark = no_mark | utf8 | utf16_le | utf16_be

fn marked(text: Str, mark: Mark) -> List<u8> {
  match mark {
    :no_mark => copy text.bytes
    :utf8 => concat(["\u{feff}", text])
    :utf16_le => concat([[0xff, 0xfe], text.bytes.flat_map(byte => [byte, 0])])
    :utf16_be => concat([[0xfe, 0xff], text.bytes.flat_map(byte => [0, byte])])
  }
}

table Start | text: Str                    | is_markup: Bool {
  nothing   | ""                           | false
  bracket   | "<"                          | true
  document  | "<!doctype html><p>"         | true
  fragment  | "<nav></nav>"                | true
  picture   | "<svg>"                      | true
  program   | "<?php ?>Hello"              | true
  comment   | "<!-- a -->Hello"            | true
  notice    | "Notice\n<!doctype html><p>" | false
  prose     | "Hello <b>you</b>"           | false
  script    | "if (a <b) show('<p>')"      | false
  rules     | "a > b \{}"                  | false
  zip       | "PK\x03\x04<html>"           | false
}

test "a named file is a page just if it would be one in a folder, or begins with a tag" (
  mark: Mark,
  indent: u16,
  start: Start,
) {
  contents = marked(" \t\r\n\x0c".repeat(indent / 16) + start.text, mark)
  for name in ["a", "a.js", "a.css?v=3", "a.zip", "a.txt", "a.HTM", "a.html?p=2", "a.html/b"] {
    is_one_in_folder = is_found(name, contents)
    expect is_accepted("site/{name}") == (is_one_in_folder or start.is_markup)
  }
}

fn is_refused(named: Str) -> Bool {
  _ = find_pages(named, system.any_path(named)) catch PackedPage(_) { return true }
  false
}

// A way to store a page. A server may keep a packed copy beside the original.
data Stored { name: Text, original: Text, is_readable: Bool }

fn ways_to_store(query: Str) -> List<Stored> {
  var ways = List<Stored>()
  for extension in ["html", "htm", "shtml", "xhtml", "xht", "Html"] {
    original = "a.{extension}{query}"
    ways.push(Stored { name: original, original, is_readable: true })
    for ending in [".gz", ".br", ".GZ", ".bR"] {
      for name in [original + ending, "a.{extension}{ending}{query}"] {
        ways.push_unique(Stored { name, original, is_readable: false })
      }
    }
  }

  for extension in ["mhtml", "mht", "webarchive", "MHT", "WebArchive", "html.mht"] {
    name = "a.{extension}{query}"
    ways.push(Stored { name, original: name, is_readable: false })
  }

  ways
}

type Neighbor = nothing | original | folder_of_that_name | original_elsewhere | other_query

test "however a page is stored, it's read, its original is, or it's refused" {
  set_time_limit(120s)
  way = each(ways_to_store(each("", "?p=2", "?v=1.2?b")))
  folder = each("site", "site/v1.2", "site/.old")
  neighbor = if way.name == way.original { Neighbor.nothing } else { each(Neighbor.all) }
  (name, original) = ("{folder}/{way.name}", "{folder}/{way.original}")
  Fs.files[name] = copy "?".bytes
  match neighbor {
    :nothing => {}
    :original => Fs.files[original] = []
    :folder_of_that_name => Fs.files["{original}/b.html"] = []
    :original_elsewhere => Fs.files["{folder}/b/{way.original}"] = []
    :other_query => Fs.files["{original}?p=3"] = []
  }

  expect is_refused(name) == not way.is_readable
  if way.is_readable or neighbor is :original {
    pages = find_pages("site", "site").pages.map(file => file.name)
    expect pages.has(original) and pages.has(name) == way.is_readable
  } else {
    expect is_refused("site")
  }
}

test "a file that begins like a document isn't packed if only its query ends that way" {
  (name, may_be_page) = each(
    ("get.html?f=a.tar.gz", true),
    ("get.HTM?f=a.BR", true),
    ("get.php?f=a.html.gz", true),
    ("a?b/get.html?f=a.gz", true),
    ("get.html.gz", false),
    ("get.html.br?f=a", false),
    ("a?b/get.html.gz", false),
    ("get.mhtml?f=a.gz", false),
  )

  // Brotli can store a short page as it is, after a few bytes of its own.
  (contents, is_document) = each(
    ("<!doctype html><p>", true),
    ("\u{feff}\n<!-- saved --><div>", true),
    ("<nav><body>", true),
    ("<nav>", false),
    ("\x0b\x09\x08<!doctype html><p>\x03", false),
    ("", false),
  )

  Fs.files["site/{name}"] = copy contents.bytes
  if may_be_page and is_document {
    expect is_found(name, contents) and is_accepted("site/{name}")
  } else {
    expect is_refused("site") and is_refused("site/{name}")
  }
}

test "a folder can be named like an archive" {
  folder = each("site/a.mht", "site/a.html.gz", "site/a.mht?b", "site/a.html?b.gz")
  expect is_found("{folder.trim_prefix("site/")}/b.html", "") and not is_refused(folder)
}
