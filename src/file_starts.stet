// Says what a file's first bytes show it to be, without reading all of a large one.
import io

// A document that begins with one of these is taken for HTML, much as a browser would guess.
const first_tags = [
  "!doctype html", "a", "b", "base", "body", "br", "div", "font", "h1", "head", "html", "iframe",
  "link", "meta", "p", "script", "style", "table", "title",
]

// Returns the start of what comes after any spaces, comments and XML declarations, in lower case.
pub fn read_after_preamble(path: Path, file_size: Int) -> List<u8> {
  read_start(path, file_size, skip_preamble)
}

pub fn starts_with_html_tag(start: [u8]) -> Bool {
  inside = start.strip_prefix("<") else return false
  words = inside.cut('>').0.cut('/').0.words().list()
  [1, 2].any(count => first_tags.has(words.first_items(count).join(" ").utf8_lossy()))
}

pub fn is_markup_around_html(start: [u8]) -> Bool {
  start.starts_with("<")
    and ["<!doctype html", "<html", "<head", "<body"].any(tag => start.contains(tag))
}

// Any tag or comment will do, after any byte order mark and spaces.
pub fn starts_with_markup(path: Path, file_size: Int) -> Bool {
  read_start(path, file_size, text => text.trim_start()).starts_with("<")
}

// A server may print a notice above a page's doctype.
pub fn has_early_doctype(path: Path, file_size: Int, is_copy: Bool) -> Bool {
  bytes = io.open(path).read_exact(0, min(file_size, 4096)) else fail io.error(path, :changed)

  // gzip can store text as it is. Such a copy would stop the run if it were taken for a page.
  if is_copy and bytes.starts_with([0x1f, 0x8b]) { return false }
  plain_text(bytes).lower_ascii().contains("<!doctype html")
}

pub fn has_xml_declaration(source: [u8]) -> Bool {
  without_byte_order_mark(source).starts_with("<?xml")
}

// Returns the start of what `skip` leaves of a file, in lower case.
fn read_start(path: Path, file_size: Int, skip: fn([u8]) -> [u8]) -> List<u8> {
  wanted = 4096
  file = io.open(path)
  var size = wanted
  loop {
    size = min(size * 2, file_size)
    bytes = file.read_exact(0, size) else fail io.error(path, :changed)
    text = plain_text(bytes)
    content = skip(text)
    if content.size >= wanted or size == file_size {
      return content.first_items(wanted).lower_ascii()
    }
  }
}

// Drops a byte order mark, and UTF-16's zeros.
fn plain_text(bytes: [u8]) -> List<u8> {
  without_byte_order_mark(bytes).filter(byte => byte != 0 or not is_utf16(bytes))
}

fn is_utf16(bytes: [u8]) -> Bool {
  bytes.starts_with([0xff, 0xfe]) or bytes.starts_with([0xfe, 0xff])
}

fn without_byte_order_mark(bytes: [u8]) -> [u8] {
  if is_utf16(bytes) { return bytes[2..] }
  bytes.strip_prefix("\u{feff}") else bytes
}

fn skip_preamble(text: [u8]) -> [u8] {
  var rest = text.trim_start()
  while rest.starts_with("<!--") or rest.starts_with("<?") {
    (_, after) = rest.cut_bytes(if rest.starts_with("<?") { ">" } else { "-->" })
    rest = (after else return text[..0]).trim_start()
  }

  rest
}
