// Splits CSS into tokens at the same places as a browser does (CSS Syntax Level 3). It works on
// bytes, since an old stylesheet may not be UTF-8.

// Names and strings have their escapes decoded.
pub type Kind =
  | space
  | comment
  | name(Text)
  | function(Text)  // This includes the opening parenthesis.
  | at_keyword(Text)
  | id(Text)
  | string(Text)
  | symbol(u8)
  | html_comment_mark  // <!-- or -->
  | other  // A number, an unquoted URL, a hash that isn't an id, or a string that isn't closed.

pub data Token { kind: Kind, start: Size, end: Size }

pub const spaces = ascii_set(" \t\n\r\x0c")
const replacement_character = '\u{fffd}'

// Each token ends where the next one starts, and spaces and symbols are what they say they are.
pub spec fn are_tokens_of(tokens: [Token], css: [u8]) -> Bool {
  every at, token in tokens {
    is_spelled(token.kind, css, token.start, token.end)
      and token.end == start_of(tokens, css, at + 1)
  }
}

pub spec fn start_of(tokens: [Token], css: [u8], at: Int) -> Int {
  tokens.get(at)?.start else css.size
}

pub spec fn is_spelled(kind: Kind, css: [u8], start: Int, end: Int) -> Bool {
  0 <= start < css.size and start <= end <= css.size and match kind {
    :space => every at in start..end { spaces.has(css[at]) }
    :symbol(byte) => end == start + 1 and css[start] == byte and not spaces.has(byte)
    else => not spaces.has(css[start])
  }
}

pub fn tokenize(css: [u8], from: Size = 0) -> List<Token> {
  require from <= css.size
  claim are_tokens_of(result, css) and start_of(result, css, 0) == from

  var tokens = List<Token>(), cursor = Cursor { css, at: from }
  while cursor.at < css.size {
    invariant every at, token in tokens {
      is_spelled(token.kind, css, token.start, token.end)
        and token.end == (tokens.get(at + 1)?.start else cursor.at)
    }

    start = cursor.at
    kind = cursor.read_token()
    tokens.push(Token { kind, start, end: cursor.at })
  }

  tokens
}

// Returns the position of the bracket that closes the one at `opening`. As in a browser, a closing
// bracket of the wrong kind closes nothing.
pub fn find_closing(tokens: [Token], opening: Size) -> Size? {
  claim if result is some(closing) { closing >= opening }
  claim if result is some(closing) and tokens[opening].kind is :symbol('{') {
    opening < closing < tokens.size and tokens[closing].kind is :symbol('}')
  }

  var awaited = List<u8>()
  for at in opening..tokens.size {
    invariant if opening < tokens.size and tokens[opening].kind is :symbol('{') {
      if at == opening { awaited.is_empty() } else { awaited.first() == '}' }
    }

    kind = tokens[at].kind
    if kind.closing_bracket() is some(bracket) {
      awaited.push(bracket)
    } else if kind is :symbol(byte) and awaited.last() == byte {
      _ = awaited.pop()
      if awaited.is_empty() { return at }
    }
  }

  none
}

// Returns the position of the first of `symbols` from `start` on that isn't inside brackets.
pub fn find_outside_brackets(tokens: [Token], start: Size, symbols: AsciiSet) -> Size? {
  claim if result is some(found) { start <= found < tokens.size }

  var at = start
  while at < tokens.size {
    kind = tokens[at].kind
    if kind is :symbol(byte) and symbols.has(byte) { return at }
    if kind.closing_bracket() is not none { at = try find_closing(tokens, at) }
    at += 1
  }

  none
}

fn Kind.closing_bracket(self) -> u8? {
  match self {
    :symbol('(') | :function(_) => ')'
    :symbol('[') => ']'
    :symbol('{') => '}'
    else => none
  }
}

fn is_newline(byte: u8) -> Bool { byte is '\n' | '\r' | '\x0c' }
fn is_name_start(byte: u8) -> Bool { byte.is_letter() or byte is '_' | 0 or byte >= 0x80 }
fn is_name_byte(byte: u8) -> Bool { is_name_start(byte) or byte.is_digit() or byte == '-' }

type Cursor { css: [u8], at: Size = 0 }
  claim @at <= @css.size
  claim every method { @css == old @css and @at >= old @at }

fn Cursor.eat(edit self, text: Str) -> Bool {
  if not @css[@at..].starts_with(text) { return false }
  @at += text.size
  true
}

fn Cursor.has_escape(self, at: Int) -> Bool {
  @css.get(at) == '\\' and not (@css.get(at + 1) is some(next) and is_newline(next))
}

fn Cursor.has_name(self) -> Bool {
  at = if @css.get(@at) == '-' { @at + 1 } else { @at }
  byte = @css.get(at) else return false
  is_name_start(byte) or byte == '-' or @has_escape(at)
}

fn Cursor.read_token(edit self) -> Kind {
  claim is_spelled(result, @css, old @at, @at)

  first = @css[@at]
  if spaces.has(first) {
    @at = @css.skip(@at, spaces)
    return :space
  }

  if @eat("/*") {
    @at = if @css[@at..].find_bytes("*/") is some(size) { @at + size + 2 } else { @css.size }
    return :comment
  }

  if @eat("<!--") or @eat("-->") { return :html_comment_mark }
  if @has_name() { return @read_word() }

  @at += 1
  match first {
    '"' | '\'' => @read_string(first)
    '@' if @has_name() => :at_keyword(@read_name())
    '#' if @has_name() => :id(@read_name())
    '#' | '0'..='9' => {
      _ = @read_name()
      :other
    }
    else => :symbol(first)
  }
}

// Reads a name, a function's name, or all of an unquoted URL, in which quotes and braces are plain.
fn Cursor.read_word(edit self) -> Kind {
  claim result is :name(_) | :function(_) | :other

  name = @read_name()
  if not @eat("(") { return :name(name) }

  is_quoted = @css.get(@css.skip(@at, spaces)) is some('"' | '\'')
  if is_quoted or not name.equals_no_case_ascii("url") { return :function(name) }

  while @at < @css.size and not @eat(")") {
    if @has_escape(@at) { _ = @read_escape() } else { @at += 1 }
  }

  :other
}

fn Cursor.read_name(edit self) -> Text {
  var name = List<u8>()
  while @css.get(@at) is some(byte) {
    if @has_escape(@at) {
      name.extend(@read_escape())
    } else if is_name_byte(byte) {
      name.push(byte)
      @at += 1
    } else {
      break
    }
  }

  name.utf8_lossy()
}

fn Cursor.read_string(edit self, quote: u8) -> Kind {
  claim result is :string(_) | :other

  var value = List<u8>()
  while @css.get(@at) is some(byte) and not is_newline(byte) {
    if @has_escape(@at) {
      value.extend(@read_escape())
      continue
    }

    @at += 1
    if byte == quote { return :string(value.utf8_lossy()) }
    if byte == '\\' { @skip_one_space() } else { value.push(byte) }
  }

  :other
}

// Reads from a backslash, and returns the bytes that the escape stands for.
fn Cursor.read_escape(edit self) -> List<u8> {
  proved require @at < @css.size

  @at += 1
  start = @at
  var code: u32 = 0
  while @at < start + 6 and @css.get(@at)?.to_digit(16) is some(digit) {
    code = code * 16 + u32(digit)
    @at += 1
  }

  if @at > start {
    @skip_one_space()
  } else if @css.get(@at) is some(byte) {
    @at += 1
    return [byte]
  }

  char = if code != 0 and Char.of(code) is some(valid) { valid } else { replacement_character }
  "{char}".into_bytes()
}

fn Cursor.skip_one_space(edit self) {
  if not @eat("\r\n") and @css.get(@at) is some(byte) and spaces.has(byte) { @at += 1 }
}
