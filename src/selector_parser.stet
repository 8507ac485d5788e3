// Reads selectors. It's strict, since a selector that it refuses is kept, and one that it misreads
// could be removed.
import ./css_tokens { Kind, Token, spaces }
import ./selectors { AttributeTest, Counting, Operator, Position, Relation, Selector, Test }
import ./stylesheet { Prelude }

// The selectors between a rule's commas. Those that aren't understood are left as they were
// written.
pub data SelectorList { understood: List<Selector>, unknown: List<Text> }

// One of a list's selectors, as it was written. Its separator is everything back to the end of the
// one before it. If it isn't understood, `selector` is none.
pub data Entry { separator: [u8], text: [u8], selector: Selector? }

// The tail is what comes after the last selector.
pub data Layout { entries: List<Entry>, tail: [u8], has_comment: Bool }

pub spec fn joined(entries: [Entry]) -> [u8] {
  entries.flat_map(entry => entry.separator + entry.text)
}

// The bytes of each of a list's selectors.
pub spec fn texts_in(css: [u8]) -> [[u8]] { parts_of(css).map(part => text_of(css, part.tokens)) }

spec fn parts_of(css: [u8]) -> [Part] {
  split_at_commas(without_comments(css_tokens.tokenize(css)))
}

pub fn parse_list(prelude: Prelude) -> SelectorList {
  // Each of the selectors is either understood or reported. None is passed over.
  claim every part in parts_of(prelude.text) {
    if parse(prelude, part.tokens) is some(selector) {
      result.understood.has(selector)
    } else {
      result.unknown.has(text_of(prelude.text, part.tokens).utf8_lossy())
    }
  }

  claim if prelude.encoding is :other {
    every text in texts_in(prelude.text) {
      text.is_ascii() or result.unknown.has(text.utf8_lossy())
    }
  }

  lay_out(prelude).into_list()
}

pub fn Layout.into_list(take self) -> SelectorList {
  claim every entry in old @entries {
    if entry.selector is some(selector) {
      result.understood.has(selector)
    } else {
      result.unknown.has(entry.text.utf8_lossy())
    }
  }

  var list = SelectorList { understood: [], unknown: [] }
  for entry in take @entries {
    match take entry.selector {
      some(selector) => list.understood.push(selector)
      none => list.unknown.push(entry.text.utf8_lossy())
    }
  }

  list
}

// Cuts a list up at its own commas, and reads each selector.
pub fn lay_out(prelude: Prelude) -> Layout {
  // No byte is lost, added or moved.
  claim joined(result.entries) + result.tail == prelude.text

  // Each of the selectors has an entry, with its own text and meaning.
  claim result.entries.size == parts_of(prelude.text).size
  claim every at, part in parts_of(prelude.text) {
    result.entries[at].text == text_of(prelude.text, part.tokens)
      and result.entries[at].selector == parse(prelude, part.tokens)
  }

  css = prelude.text
  all_tokens = css_tokens.tokenize(css)
  has_comment = all_tokens.any(token => token.kind is :comment)
  tokens = without_comments(all_tokens)
  var entries = List<Entry>(), cut_at = 0
  for part in split_at_commas(tokens) {
    start = part.tokens.first()?.start else part.comma_at else css.size
    end = part.tokens.last()?.end else start
    entries.push(Entry {
      separator: css[cut_at..start],
      text: css[start..end],
      selector: parse(prelude, part.tokens),
    })

    cut_at = end
  }

  Layout { entries, tail: css[cut_at..], has_comment }
}

fn without_comments(take tokens: List<Token>) -> List<Token> {
  tokens.retain(token => token.kind is not :comment)
  tokens
}

fn parse(prelude: Prelude, tokens: [Token]) -> Selector? {
  // Without knowing the encoding, names can't be compared with a page's.
  text = text_of(prelude.text, tokens)
  if (prelude.encoding is :other and not text.is_ascii()) or text.has(0) { return none }

  var reader = Reader { css: prelude.text, tokens }
  reader.read_chain() catch _ { none }
}

// A selector's tokens, without the spaces around them, and the offset of any comma after them.
type Part { tokens: [Token], comma_at: Size? }

fn split_at_commas(tokens: [Token]) -> List<Part> {
  var parts = List<Part>(), start = 0
  while css_tokens.find_outside_brackets(tokens, start, ",") is some(comma) {
    parts.push(Part { tokens: trim(tokens[start..comma]), comma_at: tokens[comma].start })
    start = comma + 1
  }

  parts.push(Part { tokens: trim(tokens[start..]), comma_at: none })
  parts
}

fn trim(tokens: [Token]) -> [Token] {
  first = tokens.find_where(token => token.kind is not :space) else return tokens[..0]
  last = tokens.find_last_where(token => token.kind is not :space) else first
  tokens[first..last + 1]
}

fn text_of(css: [u8], tokens: [Token]) -> [u8] {
  [first, ..] = tokens else return css[..0]
  css[first.start..tokens[tokens.size - 1].end]
}

type NotUnderstood {}

type Reader {
  css: [u8],
  tokens: [Token],
  is_argument: Bool = false,
  at: Size = 0,
  has_ignored_case: Bool = false,  // Whether this compound was read in a way that only suits HTML.
}

fn Reader.is_at_end(self) -> Bool { @at == @tokens.size }

fn Reader.next(edit self) -> Kind {
  token = @tokens.get(@at) else fail NotUnderstood {}
  @at += 1
  token.kind
}

fn Reader.eat(edit self, symbol: u8) -> Bool {
  if @tokens.get(@at)?.kind != :symbol(symbol) { return false }
  @at += 1
  true
}

fn Reader.skip_spaces(edit self) {
  while @tokens.get(@at)?.kind is some(:space) { @at += 1 }
}

// Reads compounds with combinators between them, such as `nav > ul a`.
fn Reader.read_chain(edit self) -> Selector {
  parts = @read_compound()
  @read_rest_of_chain(parts)
}

fn Reader.read_rest_of_chain(edit self, take parts: List<Selector>) -> Selector {
  max_depth 256  // Matching recurses as deeply as this does.

  if @is_at_end() { return :all_of(parts) }

  relation = @read_combinator()
  var next = @read_compound()
  next.push(:has_relative(relation, :all_of(parts)))
  @read_rest_of_chain(next)
}

fn Reader.read_combinator(edit self) -> Relation {
  @skip_spaces()
  relation: Relation = if @eat('>') {
    :parent
  } else if @eat('+') {
    :previous_sibling
  } else if @eat('~') {
    :earlier_sibling
  } else {
    :ancestor
  }

  @skip_spaces()
  relation
}

fn Reader.is_in_compound(self) -> Bool {
  @tokens.get(@at) is some(token) and token.kind is not (:space | :symbol('>' | '+' | '~'))
}

// Reads what's asked of one element, such as `a.external[href]`.
fn Reader.read_compound(edit self) -> List<Selector> {
  if not @is_in_compound() { fail NotUnderstood {} }

  var parts = List<Selector>()
  if not @eat('*') and @tokens[@at].kind is :name(_) {
    parts.push(:simple(:tag(@read_html_name())))
  }

  while @is_in_compound() {
    parts.push(match @next() {
      :id(id) => :simple(:id(id))
      :symbol('.') => :simple(:class(@read_name()))
      :symbol('[') => :simple(:attribute(@read_attribute()))
      :symbol(':') => @read_pseudo()
      else => fail NotUnderstood {}
    })
  }

  if replace(edit @has_ignored_case, false) { parts.push(:simple(:ignores_case)) }
  parts
}

const states = words("""
  active any-link autofill checked default disabled enabled focus focus-visible focus-within
  fullscreen hover in-range indeterminate invalid link modal open optional out-of-range
  placeholder-shown popover-open read-only read-write required target user-invalid user-valid valid
  visited
  """)

// Any element can have these, and they can be written with one colon.
const old_pseudo_elements = words("after before first-letter first-line")

// Only some elements have these, or only at times.
const passing_pseudo_elements = words("backdrop file-selector-button marker placeholder selection")

fn words(text: Str) -> Set<Text> { Set.of(text.words().map(word => copy word)) }

// Reads what follows a colon.
fn Reader.read_pseudo(edit self) -> Selector {
  has_two_colons = @eat(':')
  if not has_two_colons and @tokens.get(@at)?.kind is some(:function(function)) {
    return @read_function(function.lower_ascii())
  }

  name = @read_name().lower_ascii()
  if not has_two_colons and pseudo_class(name) is some(selector) { return selector }

  // What follows a pseudo-element is asked of it, and not of the element that it belongs to.
  if @is_argument or not @is_at_end() { fail NotUnderstood {} }
  if old_pseudo_elements.has(name) { return :all_of([]) }
  if has_two_colons and passing_pseudo_elements.has(name) { return :simple(:state(name)) }
  fail NotUnderstood {}
}

fn Reader.read_name(edit self) -> Text {
  :name(name) = @next() else fail NotUnderstood {}
  name
}

// Python puts a page's names in lower case by Unicode's rules, and browsers only by ASCII's.
fn Reader.read_html_name(edit self) -> Text {
  name = @read_name()
  if not name.is_ascii() { fail NotUnderstood {} }
  lower = name.lower_ascii()
  if name != (svg_spellings.get(lower) else lower) { @has_ignored_case = true }
  lower
}

// The tags and attributes to which a browser gives capitals in SVG and MathML.
const svg_spellings = Map.of(
  """
    altGlyph altGlyphDef altGlyphItem animateColor animateMotion animateTransform attributeName
    attributeType baseFrequency baseProfile calcMode clipPath clipPathUnits definitionURL
    diffuseConstant edgeMode feBlend feColorMatrix feComponentTransfer feComposite feConvolveMatrix
    feDiffuseLighting feDisplacementMap feDistantLight feDropShadow feFlood feFuncA feFuncB feFuncG
    feFuncR feGaussianBlur feImage feMerge feMergeNode feMorphology feOffset fePointLight
    feSpecularLighting feSpotLight feTile feTurbulence filterUnits foreignObject glyphRef
    gradientTransform gradientUnits kernelMatrix kernelUnitLength keyPoints keySplines keyTimes
    lengthAdjust limitingConeAngle linearGradient markerHeight markerUnits markerWidth
    maskContentUnits maskUnits numOctaves pathLength patternContentUnits patternTransform patternUnits
    pointsAtX pointsAtY pointsAtZ preserveAlpha preserveAspectRatio primitiveUnits radialGradient refX
    refY repeatCount repeatDur requiredExtensions requiredFeatures specularConstant specularExponent
    spreadMethod startOffset stdDeviation stitchTiles surfaceScale systemLanguage tableValues targetX
    targetY textLength textPath viewBox viewTarget xChannelSelector yChannelSelector zoomAndPan
    """.words()
    .list(),
  name => (name.lower_ascii(), copy name),
)

fn pseudo_class(name: Str) -> Selector? {
  match name {
    "root" => :simple(:root)
    "empty" => :simple(:empty)
    "first-child" => first(:from_start)
    "last-child" => first(:from_end)
    "only-child" => :all_of([first(:from_start), first(:from_end)])
    "first-of-type" => first(:of_type_from_start)
    "last-of-type" => first(:of_type_from_end)
    "only-of-type" => :all_of([first(:of_type_from_start), first(:of_type_from_end)])
    else => if states.has(name) { :simple(:state(name)) } else { none }
  }
}

fn first(counting: Counting) -> Selector { :simple(:position(Position { counting })) }

fn Reader.read_function(edit self, name: Str) -> Selector {
  closing = css_tokens.find_closing(@tokens, @at) else fail NotUnderstood {}
  arguments = trim(@tokens[@at + 1..closing])
  @at = closing + 1
  counting: Counting = match name {
    "is" | "where" => return read_arguments(@css, arguments)
    "not" => return :opposite(read_arguments(@css, arguments))
    "nth-child" => :from_start
    "nth-last-child" => :from_end
    "nth-of-type" => :of_type_from_start
    "nth-last-of-type" => :of_type_from_end
    else => fail NotUnderstood {}
  }

  (step, offset) = parse_formula(text_of(@css, arguments).lower_ascii()) else fail NotUnderstood {}
  :simple(:position(Position { counting, step, offset }))
}

fn read_arguments(css: [u8], arguments: [Token]) -> Selector {
  max_depth 16

  var choices = List<Selector>()
  for part in split_at_commas(arguments) {
    var reader = Reader { css, tokens: part.tokens, is_argument: true }
    choices.push(reader.read_chain())
  }

  :any_of(choices)
}

// Returns the step and the offset of a formula such as `2n + 1`.
fn parse_formula(formula: [u8]) -> (i32, i32)? {
  if formula == "odd" { return (2, 1) }
  if formula == "even" { return (2, 0) }

  (before, some(after)) = formula.cut('n') else return (0, try i32.of(try formula.to_int()))
  step = if before.is_empty() or before == "+" {
    1
  } else if before == "-" {
    -1
  } else {
    try before.to_int()
  }

  rest = after.trim()
  [sign, ..] = rest else return (try i32.of(step), 0)
  if sign is not ('+' | '-') { return none }

  size = try i32.of(try rest[1..].trim().parse_digits(10))
  (try i32.of(step), if sign == '-' { -size } else { size })
}

// HTML says that selectors ignore the case of these attributes' values.
const caseless_attributes = words("""
  accept accept-charset align alink axis bgcolor charset checked clear codetype color compact
  declare defer dir direction disabled enctype face frame hreflang http-equiv lang language link
  media method multiple nohref noresize noshade nowrap readonly rel rev rules scope scrolling
  selected shape target text type valign valuetype vlink
  """)

fn Reader.read_attribute(edit self) -> AttributeTest {
  @skip_spaces()
  name = @read_html_name()
  @skip_spaces()
  if @eat(']') { return AttributeTest { name } }

  operator = @read_operator()
  @skip_spaces()
  (:name(value) | :string(value)) = @next() else fail NotUnderstood {}
  @skip_spaces()
  if @eat(']') {
    ignores_case = caseless_attributes.has(name)
    if ignores_case { @has_ignored_case = true }
    return AttributeTest { name, operator, value, ignores_case }
  }

  flag = @read_name().lower_ascii()
  @skip_spaces()
  if flag is not ("i" | "s") or not @eat(']') { fail NotUnderstood {} }
  AttributeTest { name, operator, value, ignores_case: flag == "i" }
}

fn Reader.read_operator(edit self) -> Operator {
  operator: Operator = match @next() {
    :symbol('=') => return :equals
    :symbol('~') => :has_word
    :symbol('|') => :has_dash_prefix
    :symbol('^') => :starts_with
    :symbol('$') => :ends_with
    :symbol('*') => :contains
    else => fail NotUnderstood {}
  }

  if not @eat('=') { fail NotUnderstood {} }
  operator
}
