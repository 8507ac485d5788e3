import system { FakeDisk }

fn saved_site() -> FakeDisk {
  var disk = FakeDisk.new()
  for (name, text) in [
    ("index.html", "<p>"),
    ("docs/OLD.HTM", ""),
    ("docs/book.xhtml", "<p/>"),
    ("about", "\u{feff}\n<!-- saved --><HTML>"),
    ("view.php?file=a.png", "<!DOCTYPE html>"),
    ("notes.txt", "Start with <html>."),
    ("feed.xml", "<rss>"),
    ("empty", ""),
    ("logo.svg", "<svg><body>"),
    ("folder.html/a.css", ""),
  ] {
    disk.files["site/{name}"] = copy text.bytes
  }

  disk
}

with Fs, Disk, FileInfo, FileControl = saved_site()

test "pages are found by their names or by how they begin" {
  expect find_pages("site/", "site").map(file => file.name) == [
    "site/about",
    "site/docs/OLD.HTM",
    "site/docs/book.xhtml",
    "site/index.html",
    "site/view.php?file=a.png",
  ]
}

test "a file that's named is a page, whatever it holds" {
  expect find_pages("notes", "site/notes.txt").map(file => file.name) == ["notes"]
}

test "an XHTML page is doubted" {
  expect read_page(PageFile { name: "a.html", path: "site/index.html" }).doubt is none
  expect read_page(PageFile { name: "a.xhtml", path: "site/index.html" }).doubt?.oddity == :xml
}
