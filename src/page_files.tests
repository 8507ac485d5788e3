import system { FakeDisk }

with Fs, Disk, FileInfo, FileControl = FakeDisk.new()

fn saved_as(name: Str, contents: [u8]) -> Page {
  Fs.files["site/{name}"] = copy contents
  read_page(PageFile { name, path: "site/{name}" })
}

test "an XHTML page is doubted" {
  expect saved_as("a.html", "<p>").doubt is none
  expect saved_as("a.xhtml", "<p>").doubt?.oddity == :xml
}

test "XHTML is doubted under another name too, unless that says it's HTML" {
  xml = "<?xml version='1.0'?><html><body><div/><p/></body></html>"
  expect saved_as(each("a.xml", "chapter", "a.xhtml?p=2"), xml).doubt?.oddity == :xml
  expect saved_as("a.html", xml).doubt is none
}

test "XHTML has CDATA sections, and no raw text" {
  xml = each("<![CDATA[<b><script>]]><em/><script></script>", "<iframe><em/></iframe>")
  expect saved_as("a.xhtml", "<html>{xml}</html>").has_name(:tag, "em")
}

test "in XHTML, a prefix isn't part of an element's name" {
  expect saved_as("a.xhtml", "<html><m:math/></html>").has_name(:tag, "math")
}
