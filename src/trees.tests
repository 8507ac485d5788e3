// Compares the trees that are built from random markup with those of the model in browser.tests.
import random { Rng }
import ./browser { Node, Token }
import ./helpers { page_of, pick, selector_of }
import ./listed_classes { ListedClasses }
import ./matching
import ./pages { Content, Element, Page }
import ./selectors { AttributeTest, Selector }

const common_tags = "a b body div head html li p span ul".words().list()

const all_tags = """
  a address annotation-xml applet area article aside b base basefont bgsound big blockquote body br
  button caption center code col colgroup dd desc details dialog dir div dl dt em embed fieldset
  figcaption figure font footer foreignobject form g h1 h2 h3 h4 h5 h6 head header hgroup hr html i
  iframe image img input keygen li link listing main malignmark marquee math menu meta mglyph mi mn
  mo ms mtext nav nobr noembed noframes noscript object ol optgroup option p param pre rb rp rt rtc
  ruby s script search section select small source span strike strong style sub summary sup svg
  table tbody td template textarea tfoot th thead title tr track tt u ul var wbr x-y xmp
  """.words()
  .list()

// Tags whose rules mention each other.
const families = [
  "dd dl dt li ol ul",
  "hr input optgroup option select",
  "rb rp rt rtc ruby",
  "head link noscript script style title",
  "a button form h1 h2 nobr object",
  "table td tr",
  "col form td template tr",
  "a desc foreignobject g image style svg title",
  "annotation-xml math mglyph mi svg",
  "caption col colgroup table tbody td th thead tr",
]

// Tags that a page may begin with, to reach places that chance seldom would.
const openings = [
  "", "", "", "p", "ul li", "select", "ruby", "table", "table td", "b table td p", "template",
  "table td b object", "body noscript", "p svg", "svg foreignobject", "math mi",
]

// A page uses only a few tags, so that they meet often.
fn random_tokens(edit rng: Rng) -> List<Token> {
  var tags = List.filled_by(2, _ => pick(edit rng, common_tags))
  for _ in 0..rng.below(3) { tags.push(pick(edit rng, all_tags)) }
  for _ in 0..rng.below(3) {
    for tag in pick(edit rng, families).words() {
      if rng.below(3) > 0 { tags.push(tag) }
    }
  }

  var unclosed = pick(edit rng, openings).words().map(tag => copy tag)
  var tokens: List<Token> = List.filled_by(unclosed.size, at => :start(unclosed[at], at, false))
  for _ in 0..=rng.below(14) {
    mark = tokens.size
    tag = tags[rng.below(tags.size)]
    tokens.push(match rng.below(14) {
      0 => :text
      1 => :spaces
      2 | 3 => :end(tag)
      4..=6 => :end(unclosed.pop() else tag)
      7 => :start(tag, mark, true)
      else => {
        unclosed.push(tag)
        :start(tag, mark, false)
      }
    })
  }

  tokens
}

// A mark is written as the name of an attribute, and as the id.
fn written(tokens: [Token]) -> Text {
  tokens
    .map(token => match token {
      :start(name, mark, closes_itself) =>
        "<{name} {mark else 0} id={mark else 0}{if closes_itself { " /" } else { "" }}>"
      :end(name) => "</{name}>"
      :text => "x"
      :spaces => " "
    })
    .join("")
}

// An element that's in the page. Its parent and its sibling are given by their positions among
// such elements.
data Entry { label: Text, parent: Size?, previous_sibling: Size?, content: Content }

fn label_of(node: Node) -> Text { "{node.tag}{node.marks}" }

fn element_label(element: Element) -> Text {
  "{element.tag}{element.attributes.keys().filter_map(name => name.to_int())}"
}

// A template's content isn't in the page, and nor is that of the noscripts labeled in `as_text`.
fn entries_of(page: Page, as_text: [Text]) -> List<Entry> {
  var entries = List<Entry>(), positions = List<Size?>()
  for element in page.elements {
    is_hidden = element.is_in_template
      or (element.parent is some(parent)
        and (positions[parent] is none or as_text.has(element_label(page.elements[parent]))))
    positions.push(if is_hidden { none } else { entries.size })
    if is_hidden { continue }

    entries.push(Entry {
      label: element_label(element),
      parent: if element.parent is some(at) { positions[at] } else { none },
      previous_sibling: if element.previous_sibling is some(at) { positions[at] } else { none },
      content: element.content,
    })
  }

  entries
}

// Adds the model's node, and those below it, in the order of the document.
fn add_entries(
  edit entries: List<Entry>,
  nodes: [Node],
  node: Node,
  parent: Size?,
  previous_sibling: Size?,
) {
  position = entries.size
  entries.push(Entry { label: label_of(node), parent, previous_sibling, content: :nothing })
  if node.tag == "template" and node.language is :html { return }

  if node.has_spaces { entries[position].content = :spaces }
  if node.has_text or not node.children.is_empty() { entries[position].content = :something }
  var previous: Size? = none
  for child in node.children {
    next = entries.size
    add_entries(edit entries, nodes, nodes[child], position, previous)
    previous = next
  }
}

// Whether a rule would stay that asks for just the node's attributes, and for the root if it's
// that.
fn has_element(page: Page, node: Node, tokens: [Token]) -> Bool {
  var parts: List<Selector> = [:simple(:tag(node.tag))]
  if node.parent is none { parts.push(:simple(:root)) }
  for mark, token in tokens {
    if token is not :start(_, _, _) { continue }
    has_mark: Selector = :simple(:attribute(AttributeTest { name: "{mark}" }))
    parts.push(if node.marks.has(mark) { has_mark } else { :opposite(has_mark) })
  }

  // Of the tags that a browser applies, the first one's id wins.
  if node.marks.first() is some(mark) { parts.push(:simple(:id("{mark}"))) }
  matching.best_match([:all_of(parts)], page, ListedClasses()) is not none
}

// Returns how the page differs from a browser's, in a way that could lose a rule or make up a
// match.
fn difference(page: Page, tokens: [Token], has_quirks: Bool, has_scripts: Bool) -> Text? {
  nodes = browser.parse(tokens, has_quirks, has_scripts)
  if nodes.first_where(node => not has_element(page, node, tokens)) is some(lost) {
    return "{label_of(lost)} is missing"
  }

  // With a warning, or inside a template, only the elements themselves are relied on.
  if page.doubt is not none { return none }

  var expected = List<Entry>()
  add_entries(edit expected, nodes, nodes[0], none, none)
  as_text = nodes
    .filter(node => has_scripts and node.tag == "noscript" and node.language is :html)
    .map(node => label_of(node))
  built = entries_of(page, as_text)
  if built.size != expected.size { return "{built.size} elements, and not {expected.size}" }
  for at, entry in built {
    // Spaces leave :empty open, so they can stand for nothing, or for a noscript's text.
    wanted = expected[at]
    is_open = entry.content is :spaces and (wanted.content is :nothing or as_text.has(entry.label))
    if entry != wanted and not (is_open and entry == Entry { ..wanted, content: :spaces }) {
      return "{entry}, and not {wanted}"
    }
  }

  none
}

// Returns whether the page had a warning.
fn compare(tokens: [Token], has_quirks: Bool) -> Bool {
  html = if has_quirks { written(tokens) } else { "<!doctype html>" + written(tokens) }
  page = page_of(html)
  for has_scripts in [false, true] {
    problem = difference(page, tokens, has_quirks, has_scripts)
    expect problem.map(text => "{html}: {text}") == none
  }

  page.doubt is not none
}

test "a page has a browser's tree, or else a warning and all of a browser's elements" (seed: u32) {
  set_time_limit(120s)
  var rng = random.new(seed), warned = 0
  for _ in 0..200 {
    if compare(random_tokens(edit rng), has_quirks: rng.below(4) == 0) { warned += 1 }
  }

  expect warned < 160  // Warning of everything would pass too.
}

// A browser may read whatever is between these as text.
table Wrapper | start: Str                      | end: Str {
  noscript    | "<noscript>"                    | "</noscript>"
  half_closed | "<style/>"                      | "</style>"
  raw_in_svg  | "<svg><desc><style>"            | "</style></desc></svg>"
  half_in_svg | "<svg><desc><style/>"           | "</style></desc></svg>"
  cdata       | "<svg><![CDATA["                | "]]></svg>"
  script      | "<script><!--<script></script>" | "--></script>"
}

table Filler | text: Str {
  word       | "a"
  greater    | ">"
  comment    | "<!--"
  bogus      | "<?"
  tag        | "<i "
  end_tag    | "</i "
  quote      | "<i a='"
  iframe     | "<iframe>"
  script     | "<script>"
  svg_end    | "</svg>"
}

test "nothing that may be text can hide or move the element after it" (fillers: List<Filler>) {
  text = fillers.map(filler => filler.text).join("")
  for wrapper in Wrapper.all {
    for rest in ["", "'--></iframe></script>"] {
      page = page_of("<body>{wrapper.start}{text}{wrapper.end}<hr>{rest}")
      expect page.elements.any(
        element => element.tag == "hr" and (element.parent == 2 or page.doubt is not none)
      )
    }
  }
}

test "in XHTML, a rule for any element stays, whatever that's nested in" (seed: u32) {
  var rng = random.new(seed), xml = ""
  tags = List.filled_by(12, _ => pick(edit rng, all_tags))
  for at, tag in reverse tags {
    name = pick(edit rng, ["", "", "n:"]) + tag
    text = pick(edit rng, ["", "", "<![CDATA[><!--]]>", "<?a ><b c=\"?>"])
    xml = "<{name} id='e{at}'>{text}{xml}</{name}>"
  }

  page = page_of(xml, is_xml: true)
  chain = List.filled_by(tags.size, at => "{tags[at]}#e{at}").join(" > ")
  expect matching.best_match([selector_of(chain)], page, ListedClasses()) is not none
}
