// Cuts a stylesheet into pieces, so that rules can be left out without rewriting anything else.
import ./css_tokens { Token, are_tokens_of, spaces, start_of }

// A reason why a rule has to stay, whatever its selector matches.
pub table Obstacle | message: Str {
  nested_rules     | "it has rules nested in it"
  incomplete       | "it's incomplete"
  unknown_at_rule  | "this at-rule isn't understood"
  namespace        | "@namespace changes what selectors mean"
  late_statement   | "removing it could switch on a misplaced @import, @charset or byte order mark"
}

// Whether a browser would still apply the rule to what its selectors seem to match.
pub fn Obstacle.leaves_selectors_alone(self) -> Bool { self is :nested_rules | :late_statement }

// In another encoding, some bytes can still look like UTF-8, and spell the wrong characters.
pub type Encoding = utf8 | other

// What comes before a rule's braces, which is usually a list of selectors.
pub data Prelude { text: List<u8>, encoding: Encoding }

pub data Rule {
  line: Int,
  prelude: Prelude,
  own_obstacle: Obstacle?,           // This is in the rule's own text.
  outer_obstacle: Obstacle? = none,  // This comes from the rest of the stylesheet.
}

// The one reason that's reported. A rule whose selectors can't be judged gives its own.
pub fn Rule.obstacle(self) -> Obstacle? {
  claim (result is none) == (@own_obstacle is none and @outer_obstacle is none)

  if @own_obstacle is some(own) and not own.leaves_selectors_alone() { return own }
  @outer_obstacle else @own_obstacle
}

pub fn Rule.has_nested_rules(self) -> Bool { @own_obstacle is some(:nested_rules) }

// The numbers of some neighboring rules, from `first` up to but not including `end`.
pub data RuleRange { first: Size, end: Size }

// A piece serves one rule if it's that rule's text, and several if it opens or closes a block that
// holds only them. A piece that serves none, such as a comment, always stays.
pub data Piece { text: List<u8>, role: Role, serves: RuleRange? }

// A block's first and last pieces give each other's positions. A block may never be closed.
pub type Role = rule | opening(closed_at: Size?) | closing(opened_at: Size) | other

pub type Stylesheet { pub readonly rules: List<Rule>, pub readonly pieces: List<Piece> }
  claim has_each_rule_once(@pieces, @rules)
  claim has_whole_blocks(@pieces)

// Each rule has one piece, in order, which is that rule's text and serves it alone.
spec fn has_each_rule_once(pieces: [Piece], rules: [Rule]) -> Bool {
  rule_count(pieces) == rules.size and every at, piece in pieces {
    if piece.role is :rule {
      piece.serves is some(range)
        and range.first == rule_count(pieces[..at])
        and range.end == range.first + 1
        and range.end <= rules.size
        and is_text_of(piece.text, rules[range.first])
    }
  }
}

spec fn rule_count(pieces: [Piece]) -> Int { pieces.count(piece => piece.role is :rule) }

// The text is some spaces and the prelude. If the rule can go, the rest is in braces.
spec fn is_text_of(text: [u8], rule: Rule) -> Bool {
  start = text.skip(0, spaces)
  appears_at(text, rule.prelude.text, start)
    and (rule.obstacle() is not none
      or (text.get(start + rule.prelude.text.size) == '{' and text.last() == '}'))
}

// Besides rules, only a block's braces can go. They go together, and with all that's between them.
spec fn has_whole_blocks(pieces: [Piece]) -> Bool {
  every at, piece in pieces {
    match piece.role {
      :rule => true
      :other | :opening(none) => piece.serves is none
      :opening(some(end)) => at < end < pieces.size and pieces[end].role == :closing(at)
      :closing(start) => start < at and is_block(pieces, start, at)
    }
  }
}

spec fn is_block(pieces: [Piece], start: Int, end: Int) -> Bool {
  require 0 <= start < end < pieces.size

  (opening, closing) = (pieces[start], pieces[end])
  opening.role is :opening(some(closed_at))
    and closed_at == end
    and opening.text.last() == '{'
    and is_closing_brace(closing.text)
    and opening.serves == closing.serves
    and every at in start + 1..end {
      is_paired_within(pieces[at].role, start, end)
        and (if closing.serves is some(range) {
          serves_within(pieces[at], range.first, range.end)
        } else {
          true
        })
    }
}

spec fn is_closing_brace(text: [u8]) -> Bool {
  text.last() == '}' and every at in 0..text.size - 1 { spaces.has(text[at]) }
}

// If every brace between two others has its partner there too, those two are a pair.
spec fn is_paired_within(role: Role, start: Int, end: Int) -> Bool {
  match role {
    :opening(closed_at) => closed_at is some(partner) and partner < end
    :closing(partner) => partner > start
    :rule | :other => true
  }
}

spec fn serves_within(piece: Piece, first: Int, end: Int) -> Bool {
  piece.serves is some(range) and first <= range.first < range.end <= end
}

pub data UnsupportedEncoding {}

const byte_order_mark = "\u{feff}"

pub spec fn joined(pieces: [Piece]) -> [u8] { pieces.flat_map(piece => piece.text) }

pub fn parse(source: [u8]) -> Stylesheet {
  // No byte is lost, added or moved.
  claim if succeeds { joined(result.pieces) == source }

  // All of the rules are in one encoding, which isn't UTF-8 if any byte rules that out.
  claim if succeeds {
    every rule in result.rules {
      rule.prelude.encoding == result.rules[0].prelude.encoding
        and (source.utf8() is not none or rule.prelude.encoding is :other)
    }
  }

  if not has_readable_encoding(source) { fail UnsupportedEncoding {} }

  has_mark = source.starts_with(byte_order_mark)
  start = if has_mark { byte_order_mark.size } else { 0 }
  tokens = css_tokens.tokenize(source, from: start)
  var draft = Draft {}
  if has_mark { draft.keep(source[..start]) }

  is_utf8 = source.utf8() is not none and (has_mark or not declares_other_encoding(tokens))
  encoding: Encoding = if is_utf8 { :utf8 } else { :other }
  var parser = Parser { css: source, encoding, tokens, cut_at: start, draft }
  while parser.at < tokens.size { parser.read_item() }
  parser.finish()
}

const utf8_labels = [
  "unicode-1-1-utf-8", "unicode11utf8", "unicode20utf8", "utf-8", "utf8", "x-unicode20utf8",
]

// Even a @charset that a browser would ignore says how the file was probably saved.
fn declares_other_encoding(tokens: [Token]) -> Bool {
  any at, token in tokens {
    token.kind is :at_keyword(name)
      and name.equals_no_case_ascii("charset")
      and not starts_with_utf8_label(tokens[at + 1..])
  }
}

fn starts_with_utf8_label(tokens: [Token]) -> Bool {
  first = tokens.first_where(token => token.kind is not (:space | :comment)) else return false
  (:string(label) | :name(label)) = first.kind else return false
  utf8_labels.has(label.trim().lower_ascii())
}

// In UTF-16, or in an encoding such as Shift JIS, a byte that looks like punctuation can be part of
// another character. Rules would then be cut at the wrong places.
fn has_readable_encoding(source: [u8]) -> Bool {
  if source.contains("\x1b$") { return false }  // This is ISO-2022-JP, which is valid UTF-8 too.
  if source.utf8() is not none { return true }
  if source.starts_with([0xff, 0xfe]) or source.starts_with([0xfe, 0xff]) { return false }

  for at in 1..source.size {
    if source[at - 1] >= 0x80 and source[at] is '\\' | '{' | '}' | '[' | ']' { return false }
  }

  true
}

// Returns the text without the rules that are marked, and without blocks that this leaves empty.
// A rule that has a new prelude, at its own position in that list, is written with it.
pub fn Stylesheet.without(self, is_removed: [Bool], new_preludes: [List<u8>?] = []) -> List<u8> {
  claim result == @pieces
    .filter(piece => not serves_only_removed(piece, is_removed))
    .flat_map(piece => rewritten(piece, @rules, new_preludes))

  @pieces
    .filter(piece => piece.stays(is_removed))
    .flat_map(piece => piece.text_with(@rules, new_preludes))
}

// Only a rule's prelude can change. The spaces before it and all from its brace on stay.
pub spec fn rewritten(piece: Piece, rules: [Rule], new_preludes: [List<u8>?]) -> [u8] {
  if piece.role is :rule
      and piece.serves is some(range)
      and rules.get(range.first) is some(rule)
      and new_preludes.get(range.first) is some(some(prelude)) {
    start = piece.text.skip(0, spaces)
    piece.text[..start]
      + prelude
      + piece.text[min(start + rule.prelude.text.size, piece.text.size)..]
  } else {
    piece.text
  }
}

fn Piece.text_with(self, rules: [Rule], new_preludes: [List<u8>?]) -> List<u8> {
  claim result == rewritten(self, rules, new_preludes)

  if @role is not :rule { return @text }
  number = @serves?.first else panic("a rule's piece serves that rule")
  some(some(prelude)) = new_preludes.get(number) else return @text
  start = @text.skip(0, spaces)
  concat([@text[..start], prelude, @text[start + rules[number].prelude.text.size..]])
}

pub spec fn serves_only_removed(piece: Piece, is_removed: [Bool]) -> Bool {
  piece.serves is some(rules) and every at in rules.first..rules.end { is_removed.get(at) == true }
}

// Whichever rules are removed, no brace is left without its partner, and nothing falls out of its
// block.
pub proof fn blocks_go_whole(sheet: Stylesheet, is_removed: [Bool]) {
  claim every start, opening in sheet.pieces {
    if opening.role is :opening(closed_at) {
      if serves_only_removed(opening, is_removed) {
        closed_at is some(end)
          and every at in start..=end { serves_only_removed(sheet.pieces[at], is_removed) }
      } else {
        if closed_at is some(end) { not serves_only_removed(sheet.pieces[end], is_removed) }
      }
    }
  }
}

fn Piece.stays(self, is_removed: [Bool]) -> Bool {
  claim result == not serves_only_removed(self, is_removed)

  rules = @serves else return true
  is_removed[rules.first..rules.end].has(false)
}

type AtRule = condition | layer | without_selectors | unknown

table classify(name: Str) -> AtRule {
  "media" or "supports" or "container" or "starting-style" => :condition
  "layer" => :layer
  "keyframes" or "-webkit-keyframes" or "-moz-keyframes" or "-o-keyframes" => :without_selectors
  "font-face" or "font-feature-values" or "font-palette-values" or "page" => :without_selectors
  "property" or "counter-style" or "view-transition" or "position-try" => :without_selectors
  else    => :unknown
}

// An at-rule's block of rules, whose closing brace hasn't been reached yet.
type Block { opening_piece: Size, first_rule: Size, can_go: Bool }

// The pieces that have been cut so far.
type Draft { rules: List<Rule> = [], pieces: List<Piece> = [], blocks: List<Block> = [] }
  claim has_each_rule_once(@pieces, @rules)
  claim has_whole_blocks(@pieces)
  claim every depth, block in @blocks {
    is_open(block, @pieces, @blocks.get(depth + 1)?.opening_piece else @pieces.size, @rules.size)
  }

  claim every inner, block in @blocks {
    every outer in 0..inner {
      @blocks[outer].opening_piece < block.opening_piece
        and @blocks[outer].first_rule <= block.first_rule
    }
  }

// The block's pieces so far are in order, up to `end`, where the next block that's open starts.
spec fn is_open(block: Block, pieces: [Piece], end: Int, rule_count: Int) -> Bool {
  start = block.opening_piece
  start < end <= pieces.size
    and block.first_rule <= rule_count
    and pieces[start].role is :opening(none)
    and pieces[start].text.last() == '{'
    and every at in start + 1..end {
      is_paired_within(pieces[at].role, start, end)
        and (not block.can_go or serves_within(pieces[at], block.first_rule, rule_count))
    }
}

// Adds a piece that always stays, and so does the block around it.
fn Draft.keep(edit self, text: [u8]) {
  claim joined(@pieces) == joined(old @pieces) + text

  if edit @blocks.last() is some(block) { block.can_go = false }
  @pieces.push(Piece { text, role: :other, serves: none })
}

fn Draft.add_rule(edit self, text: [u8], take rule: Rule) {
  proved require is_text_of(text, rule)
  claim joined(@pieces) == joined(old @pieces) + text

  serves = RuleRange { first: @rules.size, end: @rules.size + 1 }
  @pieces.push(Piece { text, role: :rule, serves })
  @rules.push(rule)
}

fn Draft.open_block(edit self, text: [u8], can_go: Bool) {
  proved require text.last() == '{'
  claim joined(@pieces) == joined(old @pieces) + text

  @blocks.push(Block { opening_piece: @pieces.size, first_rule: @rules.size, can_go })
  @pieces.push(Piece { text, role: :opening(none), serves: none })
}

fn Draft.close_block(edit self, text: [u8]) {
  proved require is_closing_brace(text)
  claim joined(@pieces) == joined(old @pieces) + text

  block = @blocks.pop() else panic("a closing brace is only read inside a block")
  can_go = block.can_go and block.first_rule < @rules.size
  serves: RuleRange? = if can_go {
    RuleRange { first: block.first_rule, end: @rules.size }
  } else {
    none
  }

  if not can_go and edit @blocks.last() is some(outer) { outer.can_go = false }
  @pieces[block.opening_piece].role = :opening(@pieces.size)
  @pieces[block.opening_piece].serves = serves
  @pieces.push(Piece { text, role: :closing(block.opening_piece), serves })
}

// Makes the first `count` rules stay.
fn Draft.obstruct(edit self, count: Size, obstacle: Obstacle) {
  claim @pieces == old @pieces

  for edit rule in @rules[..count] { rule.outer_obstacle = obstacle }
}

type Parser {
  css: [u8],
  encoding: Encoding,
  tokens: [Token],
  at: Size = 0,
  cut_at: Size = 0,
  line: Int = 1,
  line_counted_to: Size = 0,
  draft: Draft,
  has_namespace: Bool = false,
}
  claim @cut_at <= @css.size and joined(@draft.pieces) == @css[..@cut_at]
  claim are_tokens_of(@tokens, @css)
  claim every rule in @draft.rules { rule.prelude.encoding == @encoding }

  // Only spaces are passed over without being cut off.
  claim @cut_at <= start_of(@tokens, @css, @at) <= @css.size
  claim every offset in @cut_at..start_of(@tokens, @css, @at) { spaces.has(@css[offset]) }

spec fn Parser.is_at_item(self) -> Bool { @at < @tokens.size and @tokens[@at].kind is not :space }

fn Parser.is_in_block(self) -> Bool { not @draft.blocks.is_empty() }

fn Parser.read_item(edit self) {
  match @tokens[@at].kind {
    :space => @at += 1
    :comment => @keep_until(@at + 1)
    :html_comment_mark if not @is_in_block() => @keep_until(@at + 1)
    :symbol('}') if @is_in_block() => @cut(@at + 1, :closing)
    :at_keyword(name) => @read_at_rule(name.lower_ascii())
    else => @read_style_rule()
  }
}

fn Parser.read_style_rule(edit self) {
  proved require @is_at_item()

  // Joining files can leave a mark in the middle, where it spoils the rule after it.
  if not @is_in_block() and @css[@cut_at..].starts_with(byte_order_mark) { @keep_start() }

  stop = @find_stop(if @is_in_block() { ascii_set("\{}") } else { "\{" })
  if not @has_symbol(stop, '{') { return @add_rule(stop, stop, :incomplete) }

  closing =
    css_tokens.find_closing(@tokens, stop) else return @add_rule(stop, @tokens.size, :incomplete)

  has_nested = @tokens[stop + 1..closing].any(token => token.kind is :symbol('{'))
  @add_rule(stop, closing + 1, if has_nested { :nested_rules } else { none })
}

fn Parser.read_at_rule(edit self, name: Str) {
  proved require @is_at_item()

  stop = @find_stop(if @is_in_block() { ascii_set("\{;}") } else { ascii_set("\{;") })
  if not @has_symbol(stop, '{') {
    @note_statement(name)
    return @keep_until(if @has_symbol(stop, ';') { stop + 1 } else { stop })
  }

  kind = classify(name)
  if kind is :condition | :layer {
    // Even an empty @layer block sets the order of the layers.
    return @cut(stop + 1, :opening(can_go: kind is :condition))
  }

  closing =
    css_tokens.find_closing(@tokens, stop) else return @add_rule(stop, @tokens.size, :incomplete)

  if kind is :unknown { return @add_rule(stop, closing + 1, :unknown_at_rule) }
  @keep_until(closing + 1)
}

// A browser ignores an @import that comes after a rule, and a @charset that comes after anything.
fn Parser.note_statement(edit self, name: Str) {
  if @is_in_block() { return }

  if name == "namespace" { @has_namespace = true }
  if name == "import" { @draft.obstruct(@draft.rules.size, :late_statement) }
  if name == "charset" { @keep_start() }
}

// Stops anything else from coming to the start of the file.
fn Parser.keep_start(edit self) {
  if @draft.pieces.first()?.serves is not none { @draft.obstruct(1, :late_statement) }
}

// Returns the position of the next token that's one of `symbols`, or else the end of the tokens.
fn Parser.find_stop(self, symbols: AsciiSet) -> Size {
  css_tokens.find_outside_brackets(@tokens, @at, symbols) else @tokens.size
}

fn Parser.has_symbol(self, at: Size, symbol: u8) -> Bool {
  @tokens.get(at)?.kind == :symbol(symbol)
}

fn Parser.offset_of(self, at: Size) -> Size {
  if at == @tokens.size { @css.size } else { @tokens[at].start }
}

fn Parser.add_rule(edit self, prelude_end: Size, end: Size, obstacle: Obstacle?) {
  proved require @is_at_item()
  proved require if obstacle is none {
    prelude_end < end <= @tokens.size
      and @tokens[prelude_end].kind is :symbol('{')
      and @tokens[end - 1].kind is :symbol('}')
  }

  start = @offset_of(@at)
  @line += count_line_ends(@css[@line_counted_to..start])
  @line_counted_to = start

  text = @css[@cut_at..@offset_of(end)]
  before_brace = text[start - @cut_at..@offset_of(prelude_end) - @cut_at]
  prelude = Prelude { text: before_brace, encoding: @encoding }
  @cut(end, :rule(Rule { line: @line, prelude, own_obstacle: obstacle }))
}

fn count_line_ends(text: [u8]) -> Int {
  var count = 0
  for at in 0..text.size {
    if ends_line(text, at) { count += 1 }
  }

  count
}

// A line feed, a carriage return or the pair ends a line. The pair counts at its first byte.
pub fn ends_line(text: [u8], at: Size) -> Bool {
  text[at] == '\r' or (text[at] == '\n' and text.get(at - 1) != '\r')
}

fn Parser.keep_until(edit self, end: Size) { @cut(end, :other) }

type Cut = rule(Rule) | opening(can_go: Bool) | closing | other

// Adds a piece that ends before the token at `end`. It begins with the spaces after the last piece.
fn Parser.cut(edit self, end: Size, take cut: Cut) {
  proved require if cut is :opening(_) { end > @at and @tokens.get(end - 1)?.kind == :symbol('{') }
  proved require if cut is :closing { end == @at + 1 and @tokens.get(@at)?.kind == :symbol('}') }
  proved require if cut is :rule(rule) {
    rule.prelude.encoding == @encoding
      and @cut_at <= start_of(@tokens, @css, end) <= @css.size
      and is_text_of(@css[@cut_at..start_of(@tokens, @css, end)], rule)
  }

  offset = @offset_of(end)
  text = @css[@cut_at..offset]
  match take cut {
    :rule(rule) => @draft.add_rule(text, rule)
    :opening(can_go) => @draft.open_block(text, can_go)
    :closing => @draft.close_block(text)
    :other => @draft.keep(text)
  }

  @cut_at = offset
  @at = end
}

fn Parser.finish(take self) -> Stylesheet {
  claim joined(result.pieces) == old @css
  claim every rule in result.rules { rule.prelude.encoding == old @encoding }

  // Under a namespace, no rule's selectors are taken at face value.
  claim if old @has_namespace {
    every rule in result.rules {
      rule.obstacle() is some(obstacle) and not obstacle.leaves_selectors_alone()
    }
  }

  @keep_until(@tokens.size)
  if @has_namespace { @draft.obstruct(@draft.rules.size, :namespace) }
  Stylesheet { rules: @draft.rules, pieces: @draft.pieces }
}
