// The groups of tags that HTML's parsing rules treat alike.

fn tags(names: Str) -> Set<Text> { Set.of(names.words().map(name => copy name)) }

pub const void = tags(
  "area base basefont bgsound br col embed frame hr img input keygen link meta param source track wbr"
)

pub const raw_text = tags("iframe noembed noframes script style textarea title xmp")

pub const in_head =
  tags("base basefont bgsound link meta noframes noscript script style template title")

pub const headings = tags("h1 h2 h3 h4 h5 h6")

// If one of these is closed by another's end tag, a browser opens copies of it further on.
pub const formatting = tags("a b big code em font i nobr s small strike strong tt u")

// A browser may not nest one of these inside another of its kind.
pub const never_nested = tags("a button form nobr noscript select")

pub const optional_end = tags("dd dt li optgroup option p rb rp rt rtc")

pub const closes_paragraph = headings.union(tags("""
  address article aside blockquote center dd details dialog dir div dl dt fieldset figcaption figure
  footer form header hgroup hr li listing main menu nav ol p plaintext pre search section summary
  table ul xmp
  """))

pub const blocks = closes_paragraph.union(tags("applet button marquee object"))

// HTML carries on inside these parts of an SVG picture or a MathML formula.
pub const holds_html_in_svg = tags("desc foreignobject title")
pub const holds_html_in_mathml = tags("mi mn mo ms mtext")
pub const holds_html = holds_html_in_svg.union(holds_html_in_mathml)

// The end tag of a block closes whatever is open inside it, unless one of these is in the way.
pub const boundaries = holds_html.union(
  tags("annotation-xml applet caption html marquee object select table td template th")
)

// The end tag of an inline element can't close one of these.
pub const special = blocks
  .union(boundaries)
  .union(raw_text)
  .union(tags("body head noscript"))
  .difference(tags("dialog"))

// These replace the body, or change how all that follows is read.
pub const disruptive = tags("frame frameset plaintext")

pub const table_sections = tags("tbody tfoot thead")
pub const table_cells = tags("caption td th")
pub const table_parts = table_sections.union(table_cells).union(tags("col colgroup tr"))

// A browser moves text, and most elements, out of these.
pub const table_frame = table_sections.union(tags("colgroup table tr"))

// These end an SVG picture or a MathML formula that's still open.
pub const ends_foreign = headings.union(tags("""
  b big blockquote body br center code dd div dl dt em embed font head hr i img li listing menu
  meta nobr ol p pre ruby s small span strike strong sub sup table tt u ul var
  """))
