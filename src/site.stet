// Finds a saved website's pages and reads them. A page that's missed could lose its rules, so
// anything that can't be read is a failure.
import io
import ./html_events { HtmlParser }
import ./pages { Page }
import ./tree_builder

pub data PageFile { name: Text, path: Path }

const page_extensions = ["html", "htm", "shtml", "xhtml", "xht"]

// These aren't opened, which saves time and lets them be links to anywhere.
const asset_extensions = [
  "avif", "css", "eot", "gif", "ico", "jpeg", "jpg", "js", "json", "map", "mjs", "mp3", "mp4",
  "otf", "pdf", "png", "svg", "ttf", "webm", "webp", "woff", "woff2", "zip",
]

// Returns the pages below a folder, by name. Anything else that's named is taken to be a page.
pub fn find_pages(name: Str, path: Path) -> List<PageFile> {
  // No page that's found is left out.
  claim if succeeds {
    every is_page(_, found) returned answer {
      not answer or any file in result { file.path == found }
    }
  }

  // Each of a folder's entries is looked at.
  claim if succeeds {
    (result.size == 1 and result[0].path == path) or any io.walk(folder, _, _) returned entries {
      folder == path and every entry in entries { is_page(entry.name, entry.path) returned _ }
    }
  }

  if io.stat(path)?.kind != :folder { return [PageFile { name, path }] }

  var files = List<PageFile>()
  entries = io.walk(path, _ => true)
  for done, entry in entries {
    invariant every earlier in entries[..done] { is_page(earlier.name, earlier.path) returned _ }

    if is_page(entry.name, entry.path) {
      files.push(PageFile { name: "{name.trim_suffix("/")}/{entry.name}", path: entry.path })
    }
  }

  files
}

// A downloader may save a page as `about` or `index.php?p=2`, so the name doesn't always tell.
fn is_page(name: Str, path: Path) -> Bool {
  extension = extension_of(name)
  if asset_extensions.has(extension) and not name.has('?') { return false }

  has_page_name = page_extensions.has(extension)
  stat = io.stat(path) else return has_page_name  // Reading a broken link will fail.
  if stat.kind != :file { return false }
  has_page_name
    or starts_like_html(
      io.open(path).read_exact(0, min(stat.size, 4096)) else fail io.error(path, :changed)
    )
}

fn starts_like_html(start: [u8]) -> Bool {
  text = (start.strip_prefix("\u{feff}") else start).trim_start().lower_ascii()
  text.starts_with("<")
    and ["<!doctype html", "<html", "<head", "<body"].any(tag => text.contains(tag))
}

fn extension_of(name: Str) -> Text { (name.cut_last('.').1 else "").lower_ascii() }

pub fn read_page(file: PageFile) -> Page {
  // The page is built from all of this file's bytes.
  claim if succeeds {
    any io.read(path, _) returned bytes {
      path == file.path
        and any HtmlParser.read_events(parsed) returned events {
          parsed == bytes and any tree_builder.build(given, _) returned page {
            identical(given, events) and identical(result, page)
          }
        }
    }
  }

  events = HtmlParser.read_events(io.read(file.path))
  tree_builder.build(events, is_xml: extension_of(file.name) is "xhtml" | "xht")
}
