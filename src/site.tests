import system { FakeDisk }

fn saved_site() -> FakeDisk {
  var disk = FakeDisk.new()
  for (name, text) in [
    ("index.html", "<p>"),
    ("docs/OLD.HTM", ""),
    ("docs/book.xhtml", "<p/>"),
    ("about", "\u{feff}\n<!-- saved --><HTML>"),
    ("view.php?file=a.png", "<!DOCTYPE html>"),
    ("notes.txt", "Start with <html>."),
    ("feed.xml", "<rss>"),
    ("empty", ""),
    ("logo.svg", "<svg><body>"),
    ("folder.html/a.css", ""),
  ] {
    disk.files["site/{name}"] = copy text.bytes
  }

  disk
}

with Fs, Disk, FileInfo, FileControl = saved_site()

test "pages are found by their names or by how they begin" {
  expect find_pages("site/", "site").map(file => file.name) == [
    "site/about",
    "site/docs/OLD.HTM",
    "site/docs/book.xhtml",
    "site/index.html",
    "site/view.php?file=a.png",
  ]
}

test "a file that's named is a page, whatever it holds" {
  expect find_pages("notes", "site/notes.txt").map(file => file.name) == ["notes"]
}

test "an XHTML page is doubted" {
  expect read_page(PageFile { name: "a.html", path: "site/index.html" }).doubt is none
  expect read_page(PageFile { name: "a.xhtml", path: "site/index.html" }).doubt?.oddity == :xml
}

fn is_found(name: Str, contents: [u8]) -> Bool {
  Fs.files["site/{name}"] = copy contents
  find_pages("site", "site").any(file => file.name == "site/{name}")
}

test "a page is found though it's named like an asset" {
  expect is_found(each("Node.js", "wiki/File:Map.png"), "<!doctype html><p>")
}

test "a page's name can have a query after it" { expect is_found("list.html?page=2", "<li>") }

test "a page is found though it leaves out its first tags, or has a long comment before them" {
  expect is_found("contact", "<title>a</title><p>")
  expect is_found("terms", "<!--{"a".repeat(5000)}--><!doctype html>")
}
