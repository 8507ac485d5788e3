// Says what a file's name shows it to be. A name may begin with folders. A downloader saves an
// address's query as part of the name, and a server may add .gz or .br to a packed copy's.

const page_extensions = ["html", "htm", "shtml", "xhtml", "xht"]
const xml_extensions = ["xhtml", "xht", "xml"]
const archive_extensions = ["mhtml", "mht", "webarchive"]
const script_extensions = ["js", "mjs"]
const packed_extensions = ["gz", "br"]

// Files that seldom hold a page. Such a name keeps a file off the list of what's skipped, makes it
// harder to take for a page, and lets a link lead out of the folder. `is_probably_asset` and
// `is_plainly_asset` say which names do which.
const asset_extensions = [
  "avif", "css", "eot", "gif", "ico", "jpeg", "jpg", "js", "json", "map", "mjs", "mp3", "mp4",
  "otf", "pdf", "png", "svg", "ttf", "webm", "webp", "woff", "woff2", "zip",
]

// A name that's been cut before its first `?`. The query is empty if there's none.
type Parts { base: Str, query: Str }

// A query that holds a slash is saved as a folder, as in `list.html?next=/a`, so a `?` in a
// folder's name may have begun one. Pages' names are cut this way, since a page that's missed loses
// its rules.
fn whole_parts(name: Str) -> Parts {
  at = name.find_or_end('?')
  Parts { base: name[..at], query: name[at..] }
}

// Archives, packed files, scripts and assets go by their own names. Otherwise one folder, such as
// `a.mht?b` or `c.js?v`, could make any file below it stop the run, or hide it from the report.
fn own_parts(name: Str) -> Parts { whole_parts(own_name(name)) }

pub fn own_name(name: Str) -> Str { name.cut_last('/').1 else name }

// The extension may come before the query, as in `app.js?v=3`, or end it, as in `load.php?f=a.js`.
fn Parts.has_extension(self, extensions: [Str]) -> Bool {
  ends_in(@base, extensions) or ends_in(@query, extensions)
}

fn ends_in(text: Str, extensions: [Str]) -> Bool {
  text.cut_last('.').1 is some(extension) and extensions.has(extension.lower_ascii())
}

// `a.html?p=2.gz` has one too, so this doesn't show that the file can be read as it is.
pub fn has_page_extension(name: Str) -> Bool { whole_parts(name).has_extension(page_extensions) }

pub fn has_xml_extension(name: Str) -> Bool { whole_parts(name).has_extension(xml_extensions) }

pub fn is_archive(name: Str) -> Bool { own_parts(name).has_extension(archive_extensions) }

// The script may be packed.
pub fn is_script(name: Str) -> Bool {
  own_parts(original_of(name) else name).has_extension(script_extensions)
}

// The file isn't listed as skipped, and a doctype below other text doesn't make it a page, since a
// script may have one in a string. A query, .gz or .br may follow the extension. One that ends the
// query doesn't count, since `view.php?file=a.png` may be a page about that picture.
pub fn is_probably_asset(name: Str) -> Bool {
  base = own_parts(name).base
  ends_in(without_packing(base) else base, asset_extensions)
}

// The file may also be out of reach, as a link to a shared library is, and may have HTML inside
// other markup, as an SVG picture can. Both pass over what could be a page with no word in the
// report, so the name has to leave no doubt: nothing follows the extension, and it has no `?` at
// all.
pub fn is_plainly_asset(name: Str) -> Bool {
  whole_parts(name).query.is_empty() and ends_in(name, asset_extensions)
}

pub fn is_hidden(name: Str) -> Bool { name.split('/').any(part => part.starts_with(".")) }

pub fn is_packed(name: Str) -> Bool { original_of(name) is not none }

pub fn is_packed_page(name: Str) -> Bool {
  original_of(name) is some(original) and own_parts(original).has_extension(page_extensions)
}

// The ending may then belong to the query, and not mean that the file is packed, as in
// `get.html?f=a.tar.gz`.
pub fn has_packed_query(name: Str) -> Bool { ends_in(own_parts(name).query, packed_extensions) }

// Returns a packed file's name without its .gz or .br, which may come before a query or after it.
pub fn original_of(name: Str) -> Text? {
  if without_packing(name) is some(original) { return original }

  query = own_parts(name).query
  "{try without_packing(name.trim_suffix(query))}{query}"
}

// Returns none unless the text ends in .gz or .br.
fn without_packing(text: Str) -> Str? {
  if ends_in(text, packed_extensions) { text.cut_last('.').0 } else { none }
}
