// A slow model of how a browser builds a tree, repairs and all. It follows the
// insertion modes of the HTML standard (13.2.6), and shares nothing with tree_builder or html_tags.

// A start tag's mark stands for its attributes.
pub type Token = start(name: Text, mark: Int?, closes_itself: Bool) | end(Text) | text | spaces

pub type Language = html | svg | mathml

// A template's children are its content.
pub data Node {
  tag: Text,
  language: Language = :html,
  marks: List<Int> = [],
  parent: Size? = none,
  children: List<Size> = [],
  has_text: Bool = false,
  has_spaces: Bool = false,
}

// The first node is the root.
pub fn parse(tokens: [Token], has_quirks: Bool, has_scripts: Bool) -> List<Node> {
  var browser = Browser { nodes: [Node { tag: "html" }], open: [0], has_quirks, has_scripts }
  for token in tokens { browser.read(token) }
  browser.finish()
}

fn names(text: Str) -> Set<Text> { Set.of(text.words().map(name => copy name)) }

const headings = names("h1 h2 h3 h4 h5 h6")
const formatting = names("a b big code em font i nobr s small strike strong tt u")
const implied_ends = names("dd dt li optgroup option p rb rp rt rtc")
const metadata = names("base basefont bgsound link meta noframes script style template title")
const foreign_limit = "(limit)"

const scope =
  names("{foreign_limit} applet caption html marquee object select table td template th")

const html_in_svg = names("desc foreignobject title")
const html_in_mathml = names("mi mn mo ms mtext")
const breakouts = headings.union(names("""
  b big blockquote body br center code dd div dl dt em embed head hr i img li listing menu meta nobr
  ol p pre ruby s small span strike strong sub sup table tt u ul var
  """))

const table_parts = names("caption col colgroup tbody td tfoot th thead tr")
const table_frame = names("table tbody tfoot thead tr")
const blocks = names("""
  address article aside blockquote center details dialog dir div dl fieldset figcaption figure footer
  header hgroup listing main menu nav ol pre search section summary ul
  """)

const special = scope.union(table_parts).union(headings).union(metadata).union(names("""
  address area article aside blockquote body br button center dd details dir div dl dt embed fieldset
  figcaption figure footer form head header hgroup hr iframe img input keygen li listing main menu
  nav noembed noscript ol p param pre search section source summary textarea track ul wbr xmp
  """))

type Mode =
  | before_head
  | in_head
  | in_head_noscript
  | after_head
  | in_body
  | in_table
  | in_caption
  | in_column_group
  | in_table_body
  | in_row
  | in_cell
  | in_template

type Browser {
  nodes: List<Node>,
  open: List<Size>,
  active: List<Size?> = [],  // The active formatting elements. A marker is none.
  mode: Mode = :before_head,
  template_modes: List<Mode> = [],
  has_quirks: Bool,
  has_scripts: Bool,
  is_in_raw_text: Bool = false,
  is_fostering: Bool = false,
  head: Size = 0,
  form: Size? = none,
}

fn implied(name: Str) -> Token { :start(name, none, false) }

fn Browser.finish(take self) -> List<Node> {
  if @is_in_raw_text { @read(:end(@name(@current()))) }
  while @is_in_template() { @close_template() }
  while @mode is :before_head | :in_head | :in_head_noscript | :after_head {
    @read(if @mode is :in_head_noscript { :end("noscript") } else { :end("body") })
  }

  @nodes
}

fn Browser.read(edit self, token: Token) {
  if @is_in_raw_text { return @read_raw_text(token) }
  if @is_foreign(token) { @read_foreign(token) } else { @read_html(token) }
}

fn Browser.read_html(edit self, token: Token) {
  match @mode {
    :before_head => @before_head(token)
    :in_head => @in_head(token)
    :in_head_noscript => @in_head_noscript(token)
    :after_head => @after_head(token)
    :in_body => @in_body(token)
    :in_table => @in_table(token)
    :in_caption => @in_caption(token)
    :in_column_group => @in_column_group(token)
    :in_table_body => @in_table_body(token)
    :in_row => @in_row(token)
    :in_cell => @in_cell(token)
    :in_template => @in_template(token)
  }
}

fn Browser.read_in(edit self, mode: Mode, token: Token) {
  @mode = mode
  @read(token)
}

fn Browser.read_raw_text(edit self, token: Token) {
  if token == :end(@name(@current())) {
    @pop()
    @is_in_raw_text = false
  } else {
    @insert_text(token)
  }
}

fn is_ignored_before_body(token: Token) -> Bool {
  token is :start("head", _, _) or (token is :end(name) and name is not ("body" | "html" | "br"))
}

fn Browser.before_head(edit self, token: Token) {
  match token {
    :spaces => {}
    :start("html", _, _) => @in_body(token)
    :start("head", _, _) => {
      @head = @insert(token)
      @mode = :in_head
    }
    :end(name) if name is not ("head" | "body" | "html" | "br") => {}
    else => {
      @head = @insert(implied("head"))
      @read_in(:in_head, token)
    }
  }
}

fn Browser.in_head(edit self, token: Token) {
  match token {
    :spaces => @insert_text(token)
    :start("html", _, _) => @in_body(token)
    :start("base" | "basefont" | "bgsound" | "link" | "meta", _, _) => @insert_void(token)
    :start("noframes" | "script" | "style" | "title", _, _) => @insert_raw(token)
    :start("template", _, _) => {
      @insert_and_enter(token, :in_template)
      @active.push(none)
      @template_modes.push(:in_template)
    }
    :end("template") => if @is_in_template() { @close_template() }
    :start("noscript", _, _) if @has_scripts => @insert_raw(token)
    :start("noscript", _, _) => @insert_and_enter(token, :in_head_noscript)
    :end("head") => {
      @pop()
      @mode = :after_head
    }
    else => if not is_ignored_before_body(token) {
      @pop()
      @read_in(:after_head, token)
    }
  }
}

fn Browser.in_head_noscript(edit self, token: Token) {
  match token {
    :start("html", _, _) => @in_body(token)
    :spaces | :start("basefont" | "bgsound" | "link" | "meta" | "noframes" | "style", _, _) =>
      @in_head(token)
    :start("head" | "noscript", _, _) => {}
    :end(name) if name is not ("noscript" | "br") => {}
    else => {
      @pop()
      @mode = :in_head
      if token is not :end("noscript") { @read(token) }
    }
  }
}

fn Browser.after_head(edit self, token: Token) {
  match token {
    :spaces => @insert_text(token)
    :start("html", _, _) => @in_body(token)
    :start("body", _, _) => @insert_and_enter(token, :in_body)
    :start(name, _, _) if metadata.has(name) => {
      @open.push(@head)
      @in_head(token)
      @take_off_stack(@head)
    }
    else => if not is_ignored_before_body(token) {
      _ = @insert(implied("body"))
      @read_in(:in_body, token)
    }
  }
}

fn Browser.in_body(edit self, token: Token) {
  match token {
    :start(name, mark, _) => @start_in_body(name, mark, token)
    :end(name) => @end_in_body(name)
    :text | :spaces => {
      @reopen_formatting()
      @insert_text(token)
    }
  }
}

fn Browser.start_in_body(edit self, name: Str, mark: Int?, token: Token) {
  if metadata.has(name) { return @in_head(token) }
  if table_parts.has(name) { return }

  match name {
    "head" => {}
    "table" => {
      if not @has_quirks { @close_paragraph() }
      @insert_and_enter(token, :in_table)
    }
    "html" | "body" => if mark is some(number) and not @is_in_template() {
      @nodes[@open[if name == "html" { 0 } else { 1 }]].marks.push(number)
    }
    "form" if @is_in_template() => _ = @insert_block(token)
    "form" => if @form is none { @form = @insert_block(token) }
    "li" | "dd" | "dt" => {
      @close_list_item(name)
      _ = @insert_block(token)
    }
    "hr" => {
      @close_paragraph()
      if @is_in_scope("select") { @imply_ends() }
      @insert_void(token)
    }
    "param" | "source" | "track" => @insert_void(token)
    "image" => @in_body(:start("img", mark, false))
    "textarea" | "iframe" | "noembed" => @insert_raw(token)
    "noscript" if @has_scripts => @insert_raw(token)
    "rb" | "rtc" | "rp" | "rt" => {
      if @is_in_scope("ruby") {
        @imply_ends(if name is "rp" | "rt" { "rtc" } else { "" })
      }

      _ = @insert(token)
    }
    "select" if @is_in_scope("select") => @pop_through("select")
    else => if blocks.has(name) or name == "p" {
      _ = @insert_block(token)
    } else if headings.has(name) {
      @close_paragraph()
      if headings.has(@name(@current())) { @pop() }
      _ = @insert(token)
    } else {
      @start_inline(name, token)
    }
  }
}

// The start tags that reopen formatting, once they've closed what's in their way.
fn Browser.start_inline(edit self, name: Str, token: Token) {
  match name {
    "xmp" => @close_paragraph()
    "button" => if @is_in_scope("button") { @pop_through("button") }
    "input" => if @is_in_scope("select") { @pop_through("select") }
    "option" | "optgroup" if @is_in_scope("select") =>
      @imply_ends(if name == "option" { "optgroup" } else { "" })
    "option" | "optgroup" => if @name(@current()) == "option" { @pop() }
    "a" => if @find_active("a") is some(link) {
      @adopt("a")
      @active.retain(entry => entry != link)
      @take_off_stack(link)
    }
    "nobr" => {
      @reopen_formatting()
      if @is_in_scope("nobr") { @adopt("nobr") }
    }
    else => {}
  }

  @reopen_formatting()
  if name is "svg" | "math" {
    return @insert_foreign(token, if name == "svg" { :svg } else { :mathml })
  }

  node = @insert(token)
  if formatting.has(name) { @active.push(node) }
  if name is "applet" | "marquee" | "object" { @active.push(none) }
  if name is "area" | "br" | "embed" | "img" | "input" | "keygen" | "wbr" { @pop() }
  if name == "xmp" { @is_in_raw_text = true }
}

fn Browser.close_list_item(edit self, name: Str) {
  for node in reverse copy @open {
    open = copy @name(node)
    if (open == "li" and name == "li") or (open is "dd" | "dt" and name != "li") {
      return @pop_through(open)
    }

    if special.has(open) and open is not ("address" | "div" | "p") { return }
  }
}

fn Browser.end_in_body(edit self, name: Str) {
  match name {
    "body" | "html" => {}  // Whatever follows is read as part of the body.
    "br" => @in_body(implied("br"))
    "p" => {
      if not @is_in_scope("p", ["button"]) { _ = @insert(implied("p")) }
      @pop_through("p")
    }
    "li" => if @is_in_scope("li", ["ol", "ul"]) { @pop_through("li") }
    "template" => @in_head(:end(name))
    "form" if @is_in_template() => if @is_in_scope(name) { @pop_through(name) }
    "form" => if @form.take() is some(form) and @has_in_scope(node => node == form) {
      @imply_ends()
      @take_off_stack(form)
    }
    "applet" | "marquee" | "object" => if @is_in_scope(name) {
      @pop_through(name)
      @clear_to_marker()
    }
    else => if blocks.has(name) or name is "button" | "dd" | "dt" | "select" {
      if @is_in_scope(name) { @pop_through(name) }
    } else if headings.has(name) {
      if @has_in_scope(node => headings.has(@name(node))) {
        while not headings.has(@name(@current())) { @pop() }
        @pop()
      }
    } else if formatting.has(name) {
      @adopt(name)
    } else {
      @end_other(name)
    }
  }
}

fn Browser.end_other(edit self, name: Str) {
  node = @open.last_where(open => @name(open) == name or special.has(@name(open))) else return
  if @name(node) == name { @pop_through(name) }
}

fn Browser.in_table(edit self, token: Token) {
  match token {
    :start(name, _, _) if table_parts.has(name) => {
      @pop_back_to(["table"])
      match name {
        "caption" => {
          @active.push(none)
          @insert_and_enter(token, :in_caption)
        }
        "colgroup" => @insert_and_enter(token, :in_column_group)
        "tbody" | "tfoot" | "thead" => @insert_and_enter(token, :in_table_body)
        else => {
          @read(implied(if name == "col" { "colgroup" } else { "tbody" }))
          @read(token)
        }
      }
    }
    :start("table", _, _) | :end("table") => if @is_in_table_scope(["table"]) {
      @pop_through("table")
      @reset_mode()
      if token is not :end(_) { @read(token) }
    }
    :end(name) if table_parts.has(name) or name is "body" | "html" => {}
    :start("script" | "style" | "template", _, _) | :end("template") => @in_head(token)
    :start("form", _, _) => if @form is none and not @is_in_template() {
      @form = @insert(token)
      @pop()
    }
    :spaces if table_frame.has(@name(@current())) or @name(@current()) == "template" =>
      @insert_text(token)
    else => {
      @is_fostering = true
      @in_body(token)
      @is_fostering = false
    }
  }
}

fn starts_table_part(token: Token) -> Bool { token is :start(name, _, _) and table_parts.has(name) }

fn Browser.in_caption(edit self, token: Token) {
  if starts_table_part(token) or token is :end("caption" | "table") {
    if not @is_in_table_scope(["caption"]) { return }
    @pop_through("caption")
    @clear_to_marker()
    @mode = :in_table
    if token is not :end("caption") { @read(token) }
  } else if not (token is :end(name) and table_parts.has(name)) {
    @in_body(token)
  }
}

fn Browser.in_column_group(edit self, token: Token) {
  match token {
    :spaces => @insert_text(token)
    :start("html", _, _) => @in_body(token)
    :start("col", _, _) => @insert_void(token)
    :end("col") => {}
    :start("template", _, _) | :end("template") => @in_head(token)
    else => if @name(@current()) == "colgroup" {
      @pop()
      @mode = :in_table
      if token is not :end("colgroup") { @read(token) }
    }
  }
}

fn Browser.in_table_body(edit self, token: Token) {
  sections: List<Str> = ["tbody", "tfoot", "thead"]
  match token {
    :start("tr", _, _) => {
      @pop_back_to(sections)
      @insert_and_enter(token, :in_row)
    }
    :start("td" | "th", _, _) => {
      @read(implied("tr"))
      @read(token)
    }
    :end(name) if sections.has(name) => _ = @close_table_part([name], :in_table)
    else => if not starts_table_part(token) and token is not :end("table") {
      @in_table(token)
    } else if @close_table_part(sections, :in_table) {
      @read(token)
    }
  }
}

fn Browser.in_row(edit self, token: Token) {
  match token {
    :start("td" | "th", _, _) => {
      @pop_back_to(["tr"])
      @insert_and_enter(token, :in_cell)
      @active.push(none)
    }
    :end("tr") => _ = @close_table_part(["tr"], :in_table_body)
    :end(name) if name is "tbody" | "tfoot" | "thead" => if @is_in_table_scope([name])
        and @close_table_part(["tr"], :in_table_body) {
      @read(token)
    }
    else => if not starts_table_part(token) and token is not :end("table") {
      @in_table(token)
    } else if @close_table_part(["tr"], :in_table_body) {
      @read(token)
    }
  }
}

fn Browser.in_cell(edit self, token: Token) {
  if token is :end(name) and (table_parts.has(name) or name == "table") {
    if name is "caption" | "col" | "colgroup" or not @is_in_table_scope([name]) { return }
  } else if not starts_table_part(token) {
    return @in_body(token)
  }

  if not @close_table_part(["td", "th"], :in_row) { return }
  @clear_to_marker()
  if token is not :end("td" | "th") { @read(token) }
}

fn Browser.close_table_part(edit self, tags: [Str], next: Mode) -> Bool {
  if not @is_in_table_scope(tags) { return false }
  @pop_back_to(tags)
  @pop()
  @mode = next
  true
}

fn Browser.pop_back_to(edit self, tags: [Str]) {
  while not tags.has(@name(@current())) and @name(@current()) is not ("html" | "template") {
    @pop()
  }
}

fn Browser.is_in_table_scope(self, tags: [Str]) -> Bool {
  node = @open.last_where(open => tags.has(@name(open)) or @name(open) is "table" | "template")
  node is some(found) and tags.has(@name(found))
}

fn Browser.reset_mode(edit self) {
  for node in reverse copy @open {
    @mode = match @name(node) {
      "td" | "th" => :in_cell
      "tr" => :in_row
      "tbody" | "tfoot" | "thead" => :in_table_body
      "caption" => :in_caption
      "colgroup" => :in_column_group
      "table" => :in_table
      "template" => @template_modes[@template_modes.size - 1]
      "head" => :in_head
      "body" => :in_body
      "html" => :after_head
      else => continue
    }

    return
  }
}

fn Browser.in_template(edit self, token: Token) {
  match token {
    :text | :spaces => @in_body(token)
    :end(name) => if name == "template" { @in_head(token) }
    :start(name, _, _) if metadata.has(name) => @in_head(token)
    :start(name, _, _) => {
      mode: Mode = match name {
        "caption" | "colgroup" | "tbody" | "tfoot" | "thead" => :in_table
        "col" => :in_column_group
        "tr" => :in_table_body
        "td" | "th" => :in_row
        else => :in_body
      }

      @template_modes[@template_modes.size - 1] = mode
      @read_in(mode, token)
    }
  }
}

fn Browser.is_in_template(self) -> Bool { not @template_modes.is_empty() }

fn Browser.close_template(edit self) {
  @pop_through("template")
  @clear_to_marker()
  _ = @template_modes.pop()
  @reset_mode()
}

fn Browser.holds_html(self, node: Size) -> Bool {
  match @nodes[node].language {
    :html => true
    :svg => html_in_svg.has(@nodes[node].tag)
    :mathml => html_in_mathml.has(@nodes[node].tag)
  }
}

fn Browser.is_annotation(self, node: Size) -> Bool {
  @nodes[node].language is :mathml and @nodes[node].tag == "annotation-xml"
}

fn Browser.is_foreign(self, token: Token) -> Bool {
  language = @nodes[@current()].language
  match token {
    :end(_) => language is not :html
    :start("mglyph" | "malignmark", _, _) if language is :mathml => true
    :start("svg", _, _) if @is_annotation(@current()) => false
    else => not @holds_html(@current())
  }
}

fn Browser.read_foreign(edit self, token: Token) {
  if token is :end("br" | "p") or (token is :start(name, _, _) and breakouts.has(name)) {
    while not @holds_html(@current()) { @pop() }
    return @read_html(token)
  }

  match token {
    :text | :spaces => @insert_text(token)
    :start(_, _, _) => @insert_foreign(token, @nodes[@current()].language)
    :end(name) => {
      depth = @open.find_last_where(
        node => @nodes[node].language is :html or @nodes[node].tag == name
      ) else panic("the root is HTML")
      if @nodes[@open[depth]].language is :html { @read_html(token) } else { @open.truncate(depth) }
    }
  }
}

fn Browser.insert_foreign(edit self, token: Token, language: Language) {
  node = @insert(token)
  @nodes[node].language = language
  if token is :start(_, _, true) { @pop() }
}

// The adoption agency algorithm, which repairs misnested formatting.
fn Browser.adopt(edit self, name: Str) {
  if @name(@current()) == name and not @active.has(@current()) { return @pop() }

  for _ in 0..8 {
    format = @find_active(name) else return @end_other(name)
    depth = @open.find(format) else return @active.retain(entry => entry != format)
    if not @has_in_scope(node => node == format) { return }

    below = @open[depth..].find_where(node => special.has(@name(node))) else {
      @open.truncate(depth)
      return @active.retain(entry => entry != format)
    }

    block = @open[depth + below]
    var last = block, bookmark = format
    for count, node in @open[depth + 1..depth + below].reversed() {
      if count >= 3 { @active.retain(entry => entry != node) }
      entry = @active.find(node) else {
        @take_off_stack(node)
        continue
      }

      twin = @copy_of(node)
      @active[entry] = twin
      @open[@open.find(node) else panic("it's open")] = twin
      if last == block { bookmark = twin }
      @append(last, twin)
      last = twin
    }

    @place(last, @open[depth - 1])
    twin = @copy_of(format)
    for child in copy @nodes[block].children { @append(child, twin) }
    @nodes[twin].has_text = replace(edit @nodes[block].has_text, false)
    @nodes[twin].has_spaces = replace(edit @nodes[block].has_spaces, false)
    @append(twin, block)
    @active.insert((@active.find(bookmark) else panic("it's active")) + 1, twin)
    @active.retain(entry => entry != format)
    @take_off_stack(format)
    @open.insert((@open.find(block) else panic("it's open")) + 1, twin)
  }
}

fn Browser.find_active(self, name: Str) -> Size? {
  for entry in reverse @active {
    node = try entry
    if @name(node) == name { return node }
  }

  none
}

fn Browser.reopen_formatting(edit self) {
  last_open = @active.find_last_where(entry => @open.has(entry else return true)) else -1
  for at in last_open + 1..@active.size {
    twin = @copy_of(@active[at] else panic("it comes after the last marker"))
    @place(twin, @current())
    @open.push(twin)
    @active[at] = twin
  }
}

fn Browser.clear_to_marker(edit self) {
  @active.truncate(@active.find_last_where(entry => entry is none) else 0)
}

fn Browser.current(self) -> Size { @open[@open.size - 1] }

// HTML's rules don't apply to an element of another language, except that some limit every scope.
fn Browser.name(self, node: Size) -> Str {
  if @nodes[node].language is :html { return @nodes[node].tag }
  if @holds_html(node) or @is_annotation(node) { foreign_limit } else { "(foreign)" }
}

fn Browser.pop(edit self) { @open.truncate(@open.size - 1) }
fn Browser.take_off_stack(edit self, node: Size) { @open.retain(open => open != node) }

fn Browser.pop_through(edit self, name: Str) {
  @open.truncate(@open.find_last_where(node => @name(node) == name) else panic("it's in scope"))
}

fn Browser.imply_ends(edit self, except: Str = "") {
  while implied_ends.has(@name(@current())) and @name(@current()) != except { @pop() }
}

fn Browser.close_paragraph(edit self) {
  if @is_in_scope("p", ["button"]) { @pop_through("p") }
}

fn Browser.is_in_scope(self, name: Str, more_limits: [Str] = []) -> Bool {
  node = @open.last_where(open => {
    @name(open) == name or scope.has(@name(open)) or more_limits.has(@name(open))
  })

  node is some(found) and @name(found) == name
}

fn Browser.has_in_scope(self, is_wanted: fn(Size) -> Bool) -> Bool {
  @open.last_where(open => is_wanted(open) or scope.has(@name(open))) is some(node)
    and is_wanted(node)
}

fn Browser.copy_of(edit self, node: Size) -> Size {
  @nodes.push(Node { tag: @nodes[node].tag, marks: @nodes[node].marks })
  @nodes.size - 1
}

fn Browser.insert(edit self, token: Token) -> Size {
  :start(tag, mark, _) = token else panic("only a start tag makes an element")
  node = @nodes.size
  @nodes.push(Node { tag, marks: if mark is some(number) { [number] } else { [] } })
  @place(node, @current())
  @open.push(node)
  node
}

fn Browser.insert_block(edit self, token: Token) -> Size {
  @close_paragraph()
  @insert(token)
}

fn Browser.insert_void(edit self, token: Token) {
  _ = @insert(token)
  @pop()
}

fn Browser.insert_raw(edit self, token: Token) {
  _ = @insert(token)
  @is_in_raw_text = true
}

fn Browser.insert_and_enter(edit self, token: Token, mode: Mode) {
  _ = @insert(token)
  @mode = mode
}

fn Browser.insert_text(edit self, token: Token) {
  edit node = @nodes[@destination(@current()).0]
  if token is :spaces { node.has_spaces = true } else { node.has_text = true }
}

// Returns a new node's parent, and the sibling that it goes before. What doesn't belong in a table
// goes in front of it.
fn Browser.destination(self, target: Size) -> (Size, Size?) {
  if not @is_fostering or not table_frame.has(@name(target)) { return (target, none) }

  holder =
    @open.last_where(open => @name(open) is "table" | "template") else panic("a row is in one")
  if @name(holder) == "template" { return (holder, none) }
  (@nodes[holder].parent else panic("a table has a parent"), holder)
}

fn Browser.place(edit self, node: Size, target: Size) {
  (parent, next) = @destination(target)
  @append(node, parent)
  edit children = @nodes[parent].children
  if next is some(sibling) and children.find(sibling) is some(at) {
    children.truncate(children.size - 1)
    children.insert(at, node)
  }
}

fn Browser.append(edit self, node: Size, parent: Size) {
  if @nodes[node].parent is some(former) { @nodes[former].children.retain(child => child != node) }
  @nodes[node].parent = parent
  @nodes[parent].children.push(node)
}
