// Cuts a stylesheet into pieces, so that rules can be left out without rewriting anything else.
import ./css_tokens { Token }

// A reason why a rule has to stay, whatever its selector matches.
pub table Obstacle | message: Str {
  nested_rules     | "it has rules nested in it"
  incomplete       | "it's incomplete"
  unknown_at_rule  | "this at-rule isn't understood"
  namespace        | "@namespace changes what selectors mean"
  late_statement   | "removing it could switch on a misplaced @import or @charset below it"
}

// Whether a browser would still apply the rule to what its selectors seem to match.
pub fn Obstacle.leaves_selectors_alone(self) -> Bool { self is :nested_rules | :late_statement }

// The prelude is what comes before the braces, which is usually a list of selectors.
pub data Rule { line: Int, prelude: List<u8>, obstacle: Obstacle? }

// The numbers of some neighboring rules, from `first` up to but not including `end`.
pub data RuleRange { first: Size, end: Size }

// A piece serves one rule if it's that rule's text, and several if it opens or closes a block that
// holds only them. A piece that serves none, such as a comment, always stays.
pub data Piece { text: List<u8>, serves: RuleRange? }

pub type Stylesheet { pub readonly rules: List<Rule>, pub readonly pieces: List<Piece> }

pub data UnsupportedEncoding {}

const byte_order_mark = "\u{feff}"

pub spec fn joined(pieces: [Piece]) -> [u8] { pieces.flat_map(piece => piece.text) }

pub fn parse(source: [u8]) -> Stylesheet {
  // No byte is lost, added or moved.
  claim if succeeds { joined(result.pieces) == source }

  if not has_readable_encoding(source) { fail UnsupportedEncoding {} }

  has_mark = source.starts_with(byte_order_mark)
  tokens = css_tokens.tokenize(source, from: if has_mark { byte_order_mark.size } else { 0 })
  var parser = Parser { css: source, tokens }
  if has_mark { parser.keep_until(0) }
  while parser.at < tokens.size { parser.read_item() }
  parser.finish()
}

// In UTF-16, or in an encoding such as Shift JIS, a byte that looks like punctuation can be part of
// another character. Rules would then be cut at the wrong places.
fn has_readable_encoding(source: [u8]) -> Bool {
  if source.utf8() is not none { return true }
  if source.starts_with([0xff, 0xfe]) or source.starts_with([0xfe, 0xff]) { return false }

  for at in 1..source.size {
    if source[at - 1] >= 0x80 and source[at] is '\\' | '{' | '}' | '[' | ']' { return false }
  }

  true
}

// Returns the text without the rules that are marked, and without blocks that this leaves empty.
pub fn Stylesheet.without(self, is_removed: [Bool]) -> List<u8> {
  claim result == joined(@pieces.filter(piece => not serves_only_removed(piece, is_removed)))

  @pieces.filter(piece => piece.stays(is_removed)).flat_map(piece => piece.text)
}

pub spec fn serves_only_removed(piece: Piece, is_removed: [Bool]) -> Bool {
  piece.serves is some(rules) and every at in rules.first..rules.end { is_removed.get(at) == true }
}

fn Piece.stays(self, is_removed: [Bool]) -> Bool {
  claim result == not serves_only_removed(self, is_removed)

  rules = @serves else return true
  is_removed[rules.first..rules.end].has(false)
}

type AtRule = condition | layer | without_selectors | unknown

table classify(name: Str) -> AtRule {
  "media" or "supports" or "container" or "starting-style" => :condition
  "layer" => :layer
  "keyframes" or "-webkit-keyframes" or "-moz-keyframes" or "-o-keyframes" => :without_selectors
  "font-face" or "font-feature-values" or "font-palette-values" or "page" => :without_selectors
  "property" or "counter-style" or "view-transition" or "position-try" => :without_selectors
  else    => :unknown
}

// An at-rule's block of rules, whose closing brace hasn't been reached yet.
type Block { opening_piece: Size, first_rule: Size, can_go: Bool }

type Parser {
  css: [u8],
  tokens: [Token],
  at: Size = 0,
  cut_at: Size = 0,
  line: Int = 1,
  line_counted_to: Size = 0,
  rules: List<Rule> = [],
  pieces: List<Piece> = [],
  blocks: List<Block> = [],
  has_namespace: Bool = false,
}
  claim @cut_at <= @css.size and joined(@pieces) == @css[..@cut_at]

fn Parser.read_item(edit self) {
  match @tokens[@at].kind {
    :space => @at += 1
    :comment => @keep_until(@at + 1)
    :html_comment_mark if @blocks.is_empty() => @keep_until(@at + 1)
    :symbol('}') if not @blocks.is_empty() => @close_block()
    :at_keyword(name) => @read_at_rule(name.lower_ascii())
    else => @read_style_rule()
  }
}

fn Parser.read_style_rule(edit self) {
  stop = @find_stop(if @blocks.is_empty() { "\{" } else { ascii_set("\{}") })
  if not @has_symbol(stop, '{') { return @add_rule(stop, stop, :incomplete) }

  closing =
    css_tokens.find_closing(@tokens, stop) else return @add_rule(stop, @tokens.size, :incomplete)

  has_nested = @tokens[stop + 1..closing].any(token => token.kind is :symbol('{'))
  @add_rule(stop, closing + 1, if has_nested { :nested_rules } else { none })
}

fn Parser.read_at_rule(edit self, name: Str) {
  stop = @find_stop(if @blocks.is_empty() { ascii_set("\{;") } else { ascii_set("\{;}") })
  if not @has_symbol(stop, '{') {
    @note_statement(name)
    return @keep_until(if @has_symbol(stop, ';') { stop + 1 } else { stop })
  }

  kind = classify(name)
  if kind is :condition | :layer {
    // Even an empty @layer block sets the order of the layers.
    can_go = kind is :condition
    @blocks.push(Block { opening_piece: @pieces.size, first_rule: @rules.size, can_go })
    return @cut(stop + 1, none)
  }

  closing =
    css_tokens.find_closing(@tokens, stop) else return @add_rule(stop, @tokens.size, :incomplete)

  if kind is :unknown { return @add_rule(stop, closing + 1, :unknown_at_rule) }
  @keep_until(closing + 1)
}

// A browser ignores an @import that comes after a rule, and a @charset that comes after anything.
fn Parser.note_statement(edit self, name: Str) {
  if not @blocks.is_empty() { return }

  if name == "namespace" { @has_namespace = true }
  if name == "import" { obstruct(edit @rules, :late_statement) }
  if name == "charset" and @pieces.first()?.serves is not none {
    obstruct(edit @rules[..1], :late_statement)
  }
}

fn obstruct(edit rules: [Rule], obstacle: Obstacle) {
  for edit rule in rules { rule.obstacle = rule.obstacle else obstacle }
}

fn Parser.close_block(edit self) {
  block = @blocks.pop() else panic("a closing brace is only read inside a block")
  if not block.can_go or block.first_rule == @rules.size { return @keep_until(@at + 1) }

  rules = RuleRange { first: block.first_rule, end: @rules.size }
  @pieces[block.opening_piece].serves = rules
  @cut(@at + 1, rules)
}

// Returns the position of the next token that's one of `symbols`, or else the end of the tokens.
fn Parser.find_stop(self, symbols: AsciiSet) -> Size {
  css_tokens.find_outside_brackets(@tokens, @at, symbols) else @tokens.size
}

fn Parser.has_symbol(self, at: Size, symbol: u8) -> Bool {
  @tokens.get(at)?.kind == :symbol(symbol)
}

fn Parser.offset_of(self, at: Size) -> Size {
  if at == @tokens.size { @css.size } else { @tokens[at].start }
}

fn Parser.add_rule(edit self, prelude_end: Size, end: Size, obstacle: Obstacle?) {
  start = @offset_of(@at)
  @line += @css[@line_counted_to..start].count(byte => byte == '\n')
  @line_counted_to = start
  @cut(end, RuleRange { first: @rules.size, end: @rules.size + 1 })
  @rules.push(Rule { line: @line, prelude: @css[start..@offset_of(prelude_end)], obstacle })
}

// Adds a piece that always stays, and so does the block around it.
fn Parser.keep_until(edit self, end: Size) {
  if edit @blocks.last() is some(block) { block.can_go = false }
  @cut(end, none)
}

// Adds a piece that ends before the token at `end`. It begins with the spaces after the last piece.
fn Parser.cut(edit self, end: Size, serves: RuleRange?) {
  offset = @offset_of(end)
  @pieces.push(Piece { text: @css[@cut_at..offset], serves })
  @cut_at = offset
  @at = end
}

fn Parser.finish(take self) -> Stylesheet {
  claim joined(result.pieces) == old @css

  @cut(@tokens.size, none)
  if @has_namespace { obstruct(edit @rules, :namespace) }
  Stylesheet { rules: @rules, pieces: @pieces }
}
