// Builds a page's tree from its tags. html.parser doesn't supply the tags that HTML lets an author
// leave out, so this does, as a browser would. It doesn't imitate a browser's repairs of broken
// markup. Where one may be needed, it records a doubt, and carries on without dropping an element.
import ./html_events { Event, Markup, Place, Tag }
import ./html_tags
import ./pages { Content, Doubt, Element, Oddity, OwnScript, Page }

// Browsers stop nesting elements at about this depth.
const max_nesting = 500

// Every page begins with these two elements, and they're the first to be open.
const html_position = 0
const head_position = 1

pub fn build(events: [Event], is_xml: Bool = false) -> Page {
  var builder = Builder { is_xml }
  if is_xml { builder.note(:xml) }
  builder.open_implied("html")
  builder.open_implied("head")
  for event in events { builder.read(event) }
  builder.finish()
}

fn bare_tag(name: Str) -> Tag { Tag { name, attributes: Map(), closes_itself: false } }

type Language = html | svg | mathml

fn Language.holds_html_in(self, name: Str) -> Bool {
  match self {
    :html => true
    :svg => html_tags.holds_html_in_svg.has(name)
    :mathml => html_tags.holds_html_in_mathml.has(name)
  }
}

type OpenElement {
  position: Size,
  language: Language,
  last_child: Size? = none,
  table_level: Size? = none,  // For a template, how far down in a table its content belongs.
}

// An element's depth is its index in `open`.
type Builder {
  is_xml: Bool,
  elements: List<Element> = [],
  open: List<OpenElement> = [],
  has_body: Bool = false,
  has_head_ended: Bool = false,
  has_started: Bool = false,
  may_have_quirks: Bool = true,
  place: Place = Place { line: 1, column: 1 },
  doubt: Doubt? = none,
  unmerged: List<Tag> = [],  // Each also gets an element of its own, to keep its attributes.
  own_scripts: List<OwnScript> = [],
}

fn Builder.read(edit self, event: Event) {
  @place = event.place
  if @is_hidden_by_raw_text(event.markup) { @note(:misplaced) }

  match event.markup {
    :doctype(name) => if not @has_started { @may_have_quirks = name != "html" }
    :start_tag(tag) => @read_start_tag(tag)
    :end_tag(name) => @read_end_tag(name)
    :text => @read_text()
    :spaces => @read_spaces()
    :ambiguous => @note(:ambiguous)
    :script(text) => @own_scripts.push(OwnScript { text, line: @place.line })
  }

  if event.markup is not :spaces { @has_started = true }
}

// To a browser, a tag in a script that's left open, or written as `<script/>`, is only text.
fn Builder.is_hidden_by_raw_text(self, markup: Markup) -> Bool {
  is_tag = markup is :start_tag(_) or (markup is :end_tag(name) and name != @current().tag)
  is_tag and @language() is :html and html_tags.raw_text.has(@current().tag)
}

fn Builder.finish(take self) -> Page {
  @start_body()

  // After a repair, a browser may have supplied an element where this module didn't.
  if @doubt is not none {
    for tag in copy @unmerged { @add(tag, none) }
    for position in [html_position, @open[1].position] {
      name = @elements[position].tag
      @elements[position].has_unsure_attributes = @elements.count(other => other.tag == name) > 1
    }

    @add(bare_tag("p"), none)
    if @elements.any(element => element.tag is "table" | "template") {
      for name in ["colgroup", "tbody", "tr"] { @add(bare_tag(name), none) }
    }
  }

  // On a doubted page, any element could be in another language.
  if @doubt is not none {
    for edit element in @elements { element.may_keep_case = true }
  }

  Page(@elements, @may_have_quirks, @doubt, @own_scripts)
}

fn Builder.read_spaces(edit self) {
  if @current().content is :nothing { @current().content = :spaces }
}

fn Builder.read_text(edit self) {
  if @current().tag == "head" {
    @read_spaces()  // If the text begins with any, they stay in the head.
    @start_body()
  }

  if @is_in_noscript_in_head() or html_tags.table_frame.has(@current().tag) { @note(:misplaced) }
  if @current().tag != "template" { @current().content = :something }
}

fn Builder.read_start_tag(edit self, tag: Tag) {
  if tag.name == "template" and tag.attributes.has("shadowrootmode") { @note(:shadow_root) }

  // In XML, a selector matches the name without its prefix.
  if @is_xml and tag.name.cut(':').1 is some(name) { @add(Tag { ..tag, name }, @place) }

  // This is an img in HTML but not in SVG, and after a repair it could be in either.
  if tag.name == "image" and @doubt is not none {
    @add(tag, @place)
    return @add(Tag { ..tag, name: "img" }, @place)
  }

  is_glyph = @language() is :mathml and tag.name is "mglyph" | "malignmark"
  if is_glyph or (@is_in_foreign() and not html_tags.ends_foreign.has(tag.name)) {
    return @add_foreign(tag, @language())
  }

  while @is_in_foreign() {
    @note(:misplaced)
    @close_current()
  }

  if tag.name is "body" | "head" and @current().tag == "colgroup" { @close_current() }

  match tag.name {
    "html" | "body" if @is_in_template() => {}
    "html" => @merge(html_position, tag)
    "head" => {
      is_untouched = @elements.size == head_position + 1 and not @has_head_ended
      if is_untouched and @elements[head_position].place is none { @merge(head_position, tag) }
    }
    "body" => {
      @start_body()
      @merge(@open[1].position, tag)
    }
    "svg" | "math" => {
      @make_room_for(tag.name)
      @add_foreign(tag, if tag.name == "svg" { :svg } else { :mathml })
    }
    "image" => {
      @make_room_for("img")
      @add(Tag { ..tag, name: "img" }, @place)
    }
    else => {
      @make_room_for(tag.name)
      if html_tags.void.has(tag.name) { @add(tag, @place) } else { @open_element(tag, @place) }

      // With scripts on, even a comment in it is text, so it's never surely empty.
      if tag.name == "noscript" { @read_spaces() }
    }
  }

  // After a repair, it isn't known which of these tags a browser applies.
  if tag.name is "html" | "head" | "body" and @doubt is not none and not tag.attributes.is_empty() {
    @unmerged.push(tag)
  }
}

fn Builder.is_in_template(self) -> Bool {
  @open.any(open => open.language is :html and @elements[open.position].tag == "template")
}

fn Builder.language(self) -> Language { @open[@open.size - 1].language }
fn Builder.is_in_foreign(self) -> Bool { not @language().holds_html_in(@current().tag) }

fn Builder.add_foreign(edit self, tag: Tag, language: Language) {
  // Whether this holds HTML depends on its attributes.
  if @current().tag == "annotation-xml" { @note(:misplaced) }
  if tag.name is "html" | "template" { @note(:misplaced) }  // These aren't HTML's own.
  if html_tags.holds_html.has(tag.name) and not language.holds_html_in(tag.name) {
    @note(:misplaced)
  }

  if tag.closes_itself { @add(tag, @place) } else { @open_element(tag, @place, language) }
  @elements[@elements.size - 1].may_keep_case = true
}

// Opens and closes the elements that a start tag implies.
fn Builder.make_room_for(edit self, name: Str) {
  suits_head = html_tags.in_head.has(name) and not (name == "noscript" and @has_head_ended)
  if @current().tag == "head" and not suits_head { @start_body() }
  if html_tags.table_parts.has(name) { return @make_room_in_table(name) }
  if not @may_hold(name) { @note(:misplaced) }
  if html_tags.never_nested.has(name) and @find_open(open => open == name) is not none {
    @note(:misnested)
  }

  if name is "li" | "dd" | "dt" { @close_list_item(name) }
  if html_tags.closes_paragraph.has(name) and @close_paragraph() {
    if name == "table" and @may_have_quirks { @note(:misplaced) }  // Quirks mode leaves it open.
  }

  while @open.size > 2 and is_ended_by(@current().tag, name) { @close_current() }
  if name is "rb" | "rp" | "rt" | "rtc" { @close_ruby_part(name) }
}

fn Builder.may_hold(self, name: Str) -> Bool {
  if html_tags.disruptive.has(name) or html_tags.raw_text.has(@current().tag) { return false }
  if name == "template" { return true }
  if name == "annotation-xml" or (html_tags.holds_html.has(name) and name != "title") {
    return false
  }

  if @current().tag == "colgroup" { return false }
  if html_tags.table_frame.has(@current().tag) { return name is "script" | "style" }

  // Browsers differ on what else a select can hold.
  if @find_open(open => open == "select") is not none { return name is "option" | "optgroup" }
  if name == "optgroup" { return false }
  not @is_in_noscript_in_head() or name is "link" | "meta" | "style"
}

// What this holds is text if scripts are on. If they're off, most content ends the head.
fn Builder.is_in_noscript_in_head(self) -> Bool { not @has_body and @current().tag == "noscript" }

// Closes or supplies what lies between the innermost table and a new part of it.
fn Builder.make_room_in_table(edit self, name: Str) {
  table_depth = @find_open(open => open is "table" | "template") else return @note(:misplaced)
  var parents: List<Str> = match name {
    "col" => ["colgroup"]
    "tr" => ["tbody"]
    "td" | "th" => ["tbody", "tr"]
    else => []
  }

  // A template can hold a row by itself. It stands for the parents of the first part that's in it.
  if @tag_at(table_depth) == "template" {
    level = @open[table_depth].table_level else parents.size
    @open[table_depth].table_level = level
    parents.remove_range(0, min(level, parents.size))
  }

  for level, parent in parents {
    depth = table_depth + 1 + level
    if depth < @open.size and can_stand_for(@tag_at(depth), parent) { continue }
    @close_from(depth)
    @open_implied(parent)
  }

  @close_from(table_depth + 1 + parents.size)
}

fn can_stand_for(open: Str, parent: Str) -> Bool {
  open == parent or (parent == "tbody" and html_tags.table_sections.has(open))
}

fn is_ended_by(current: Str, next: Str) -> Bool {
  match next {
    "option" => current == "option"
    "optgroup" => current is "option" | "optgroup"
    else => html_tags.headings.has(current) and html_tags.headings.has(next)
  }
}

fn Builder.close_list_item(edit self, name: Str) {
  depth = @find_open(open => html_tags.special.has(open) and open is not ("address" | "div" | "p"))
    else return
  open = @tag_at(depth)
  is_sibling = if name == "li" { open == "li" } else { open is "dd" | "dt" }
  if is_sibling { @close_from(depth) }
}

// Returns false if there's no paragraph to close.
fn Builder.close_paragraph(edit self) -> Bool {
  depth =
    @find_open(open => open is "p" | "button" or html_tags.boundaries.has(open)) else return false
  if @tag_at(depth) != "p" { return false }
  @close_from(depth)
  true
}

fn Builder.close_ruby_part(edit self, name: Str) {
  while @current().tag is "rb" | "rp" | "rt" or (@current().tag == "rtc" and name is "rb" | "rtc") {
    @close_current()
  }

  if @current().tag is not ("ruby" | "rtc") { @note(:misplaced) }
}

fn Builder.read_end_tag(edit self, name: Str) {
  // Even a stray end tag ends a group of columns.
  if @current().tag == "colgroup"
      and @language() is :html
      and name is not ("col" | "colgroup" | "template") {
    @close_current()
  }

  match name {
    "head" => if @current().tag == "head" { @has_head_ended = true }

    // A browser leaves the body open, and adds to it whatever comes later.
    "body" | "html" => @start_body()
    "br" => @read_start_tag(bare_tag(name))
    "p" => if @current().tag != "head" and not @close_paragraph() {
      @read_start_tag(bare_tag(name))
      _ = @close_paragraph()
    }
    else => @close_named(name)
  }
}

fn Builder.close_named(edit self, name: Str) {
  is_heading = html_tags.headings.has(name)
  depth = @find_open(open => open == name or (is_heading and html_tags.headings.has(open))) else {
    // This script ended before its author meant it to.
    if name == "script" { @note(:misnested) }
    return
  }

  // The end tag of an SVG or MathML element can't close any of HTML's.
  if @open[depth].language is not :html and @open[depth..].any(open => open.language is :html) {
    return @note(:misnested)
  }

  if any inner in depth + 1..@open.size { blocks_end_tag(@tag_at(inner), name) } {
    return @note(:misnested)
  }

  @close_from(depth)
}

// Whether a browser might not let the end tag `name` close the element `open`, which is inside it.
fn blocks_end_tag(open: Str, name: Str) -> Bool {
  if name == "table" or html_tags.table_parts.has(name) { return open is "table" | "template" }
  if name == "template" { return false }
  if name == "form" { return not html_tags.optional_end.has(open) }
  if not html_tags.blocks.has(name) { return html_tags.special.has(open) }
  html_tags.boundaries.has(open) or (name == "li" and open is "ol" | "ul")
}

// Closes the element at `depth`, and all that's still open inside it.
fn Builder.close_from(edit self, depth: Size) {
  // Formatting that's left open in a cell ends with the cell, unless an object is left open too.
  var is_in_cell = false
  for inner in depth..@open.size {
    open = @tag_at(inner)
    if html_tags.table_cells.has(open) { is_in_cell = true }
    leaks = open is "applet" | "form" | "marquee" | "noscript" | "object"
      or (html_tags.formatting.has(open) and not is_in_cell)
    if inner > depth and leaks { @note(:misnested) }
  }

  @open.truncate(depth)
}

fn Builder.close_current(edit self) { @open.truncate(@open.size - 1) }

fn Builder.start_body(edit self) {
  if @has_body { return }
  if @current().tag != "head" { @note(:misnested) }

  @open.truncate(1)
  @open_implied("body")
  @has_body = true
}

// Applies a start tag to an element that already exists. The attributes that came first win.
fn Builder.merge(edit self, position: Size, tag: Tag) {
  // With scripts on, this tag is only text.
  if @find_open(open => open == "noscript") is not none { @note(:misplaced) }

  edit element = @elements[position]
  element.place = element.place else @place
  for name, value in tag.attributes {
    if not element.attributes.has(name) { element.attributes[name] = value }
  }
}

fn Builder.open_implied(edit self, name: Str) { @open_element(bare_tag(name), none) }

fn Builder.open_element(edit self, tag: Tag, place: Place?, language: Language = :html) {
  position = @elements.size
  @add(tag, place)
  if @open.size < max_nesting {
    @open.push(OpenElement { position, language })
  } else {
    @note(:too_deep)
  }
}

fn Builder.add(edit self, tag: Tag, place: Place?) {
  position = @elements.size
  var element = Element {
    tag: tag.name,
    attributes: tag.attributes,
    place,
    parent: none,
    previous_sibling: none,
  }

  if edit @open.last() is some(parent) {
    edit holder = @elements[parent.position]
    element.is_in_template = holder.is_in_template or holder.tag == "template"
    element.previous_sibling = replace(edit parent.last_child, position)
    if holder.tag != "template" {
      element.parent = parent.position
      holder.content = :something
    }
  }

  @elements.push(element)
}

fn Builder.current(self) -> edit Element { @elements[@open[@open.size - 1].position] }
fn Builder.tag_at(self, depth: Size) -> Str { @elements[@open[depth].position].tag }

// Returns the depth of the innermost open element whose tag is wanted.
fn Builder.find_open(self, is_wanted: fn(Str) -> Bool) -> Size? {
  @open.find_last_where(open => is_wanted(@elements[open.position].tag))
}

fn Builder.note(edit self, oddity: Oddity) { @doubt = @doubt else Doubt { oddity, place: @place } }
