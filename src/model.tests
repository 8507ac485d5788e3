// Compares the whole survey, from text to verdict, with a slow matcher that's written from CSS's
// definitions. The model tries every way that a script and a visitor could change a small page.
import random { Rng }
import ./helpers { pick, survey_of }

// The first three nodes are html, head and body. Each node's start tag is on its own line. The
// lines end inside the tags, so that there are no spaces between them.
data Node { tag: Text, class: Text, parent: Size?, has_text: Bool = false, is_editor: Bool = false }

// Each is a bit for each node: whether it has the script's class, whether it's hovered, and whether
// a visitor has typed in it if it was empty, or emptied it if it wasn't.
data World { scripted: Int, hovered: Int, edited: Int = 0 }

type Part =
  | tag(Text)
  | class(Text)
  | script_class
  | hover
  | empty
  | nth(step: Int, offset: Int)
  | last_of_type
  | not_any(List<Chain>)
  | is_any(List<Chain>)

// The first link's combinator isn't used.
data Link { combinator: Text, parts: List<Part> }
data Chain { links: List<Link> }

table Editing | attribute: Str                   | is_editor: Bool {
  absent      | ""                               | false
  off         | "contenteditable=false"          | false
  capitals    | "contenteditable=FaLSE"          | false
  bare        | "CONTENTEDITABLE"                | true
  plain_text  | "contenteditable=plaintext-only" | true
  unknown     | "contenteditable='false '"       | true
}

fn random_page(edit rng: Rng, size: Size, has_editors: Bool = false) -> (List<Node>, Text) {
  var nodes: List<Node> = [
    Node { tag: "html", class: "", parent: none },
    Node { tag: "head", class: "", parent: 0 },
    Node { tag: "body", class: "", parent: 0 },
  ]

  var html = "<!doctype html><html\n><head></head\n><body\n>", open: List<Size> = [2]
  for _ in 0..size {
    while open.size > 1 and rng.below(2) == 0 {
      html.add("</{nodes[open.remove(open.size - 1)].tag}>")
    }

    tag = pick(edit rng, ["div", "span"])
    class = pick(edit rng, ["", "a", "a b", "b js", "a js"])
    editing = if has_editors { Editing.all[rng.below(Editing.all.size)] } else { Editing.absent }
    text = pick(edit rng, ["", "x"])
    html.add("<{tag} class='{class}' {editing.attribute}\n>{text}")
    nodes.push(Node {
      tag,
      class,
      parent: open.last(),
      has_text: text != "",
      is_editor: editing.is_editor,
    })

    open.push(nodes.size - 1)
  }

  while open.size > 1 { html.add("</{nodes[open.remove(open.size - 1)].tag}>") }
  (nodes, html)
}

fn random_chain(edit rng: Rng, depth: Int, can_change: Bool) -> Chain {
  var links = List<Link>()
  for _ in 0..=rng.below(3) {
    var parts = List<Part>()
    if rng.below(2) == 0 {
      parts.push(:tag(pick(edit rng, ["div", "span", "span", "p"])))
    }

    for _ in 0..rng.below(3) { parts.push(random_part(edit rng, depth, can_change)) }
    links.push(Link { combinator: pick(edit rng, [" ", ">", "+", "~"]), parts })
  }

  Chain { links }
}

fn random_part(edit rng: Rng, depth: Int, can_change: Bool) -> Part {
  match rng.below(11) {
    0 if can_change => :script_class
    1 if can_change =>
      :not_any([Chain { links: [Link { combinator: " ", parts: [:script_class] }] }])
    2 if can_change => :hover
    3 => :nth(rng.below(5) - 2, rng.below(6) - 2)
    4 => :last_of_type
    5 | 6 if depth > 0 => :not_any([random_chain(edit rng, depth - 1, can_change)])
    7 if depth > 0 => :is_any(List.filled_by(2, _ => random_chain(edit rng, depth - 1, can_change)))
    8 => :empty
    else => :class(pick(edit rng, ["a", "b"]))
  }
}

fn written(chain: Chain) -> Text {
  var text = ""
  for at, link in chain.links {
    if at > 0 { text.add(link.combinator) }
    if link.parts.is_empty() { text.add("*") }
    for part in link.parts {
      text.add(match part {
        :tag(name) => name
        :class(name) => ".{name}"
        :script_class => ".js"
        :hover => ":hover"
        :empty => ":empty"
        :nth(step, offset) => ":nth-child({step}n{if offset < 0 { "" } else { "+" }}{offset})"
        :last_of_type => ":last-of-type"
        :not_any(chains) => ":not({chains.map(inner => written(inner)).join(",")})"
        :is_any(chains) => ":is({chains.map(inner => written(inner)).join(",")})"
      })
    }
  }

  text
}

fn is_ancestor(nodes: [Node], above: Size, at: Size) -> Bool {
  nodes[at].parent is some(parent) and (parent == above or is_ancestor(nodes, above, parent))
}

fn rank(nodes: [Node], at: Size) -> Int {
  nodes[..at + 1].count(node => node.parent == nodes[at].parent)
}

fn is_combined(nodes: [Node], left: Size, combinator: Str, right: Size) -> Bool {
  are_siblings = nodes[left].parent == nodes[right].parent
  match combinator {
    " " => is_ancestor(nodes, left, right)
    ">" => nodes[right].parent == left
    "+" => are_siblings and rank(nodes, left) + 1 == rank(nodes, right)
    else => are_siblings and left < right
  }
}

fn matches(links: [Link], nodes: [Node], world: World, at: Size) -> Bool {
  last = links[links.size - 1]
  if not last.parts.all(part => passes(part, nodes, world, at)) { return false }

  rest = links[..links.size - 1]
  rest.is_empty() or any other in 0..at {
    is_combined(nodes, other, last.combinator, at) and matches(rest, nodes, world, other)
  }
}

fn passes(part: Part, nodes: [Node], world: World, at: Size) -> Bool {
  node = nodes[at]
  match part {
    :tag(name) => node.tag == name
    :class(name) => node.class.words().has(name)
    :script_class => ((world.scripted >> at) & 1) == 1
    :hover => ((world.hovered >> at) & 1) == 1
    :empty => {
      was_empty = not node.has_text and not nodes.any(child => child.parent == at)
      was_empty != (((world.edited >> at) & 1) == 1)
    }
    :nth(step, offset) => any n in 0..20 { step * n + offset == rank(nodes, at) }
    :last_of_type =>
      not nodes[at + 1..].any(later => later.parent == node.parent and later.tag == node.tag)
    :not_any(chains) => not chains.any(chain => matches(chain.links, nodes, world, at))
    :is_any(chains) => chains.any(chain => matches(chain.links, nodes, world, at))
  }
}

fn as_saved(nodes: [Node]) -> World {
  var scripted = 0
  for at, node in nodes {
    if node.class.words().has("js") { scripted += 1 << at }
  }

  World { scripted, hovered: 0 }
}

fn first_match(chain: Chain, nodes: [Node], world: World) -> Size? {
  for at in 0..nodes.size {
    if matches(chain.links, nodes, world, at) { return at }
  }

  none
}

fn rule_for_each(chains: [Chain]) -> Text { chains.map(chain => "{written(chain)}\{}").join("") }

test "where nothing can change, exactly the rules that match survive, with their first match" (
  seed: u32,
) {
  var rng = random.new(seed)
  pages = List.filled_by(2, _ => random_page(edit rng, 9))
  chains = List.filled_by(20, _ => random_chain(edit rng, 2, can_change: false))
  survey = survey_of(rule_for_each(chains), pages.map(page => page.1[..]), listed: "js")

  var survivors = ""
  for number, chain in chains {
    firsts = pages.map(page => first_match(chain, page.0, as_saved(page.0)))
    page = firsts.find_where(first => first is not none) else continue
    survivors.add("{written(chain)}\{}")

    finding = survey.findings[number]
    expect finding.verdict() is :used and finding.sighting?.page_name == "{page}"
    expect finding.sighting?.element.place?.line == firsts[page].map(at => at + 1)
  }

  expect survey.smaller_stylesheet() == survivors.bytes
}

test "where nothing can change, trimming leaves exactly the selectors that match" (seed: u32) {
  var rng = random.new(seed)
  pages = List.filled_by(2, _ => random_page(edit rng, 9))
  var css = "", survivors = ""
  for _ in 0..8 {
    chains = List.filled_by(1 + rng.below(4), _ => random_chain(edit rng, 2, can_change: false))
    left = chains.filter(chain => {
      pages.any(page => first_match(chain, page.0, as_saved(page.0)) is not none)
    })

    css.add(rule_of(chains))
    if not left.is_empty() { survivors.add(rule_of(left)) }
  }

  survey = survey_of(css, pages.map(page => page.1[..]), listed: "js", trims: true)
  expect survey.smaller_stylesheet() == survivors.bytes
}

fn rule_of(chains: [Chain]) -> Text { "{chains.map(chain => written(chain)).join(", ")} \{}" }

test "no script or visitor can make a removed rule match, and a used rule's element matches" (
  seed: u32,
) {
  set_time_limit(120s)
  var rng = random.new(seed)
  (nodes, html) = random_page(edit rng, 3)
  chains = List.filled_by(40, _ => random_chain(edit rng, 1, can_change: true))
  for number, finding in survey_of(rule_for_each(chains), [html], listed: "js").findings {
    chain = chains[number]
    if finding.verdict() is :used {
      line = finding.sighting?.element.place?.line else panic("every tag is written out")
      expect matches(chain.links, nodes, as_saved(nodes), line - 1)
    }

    if finding.verdict() is not :removed { continue }
    text = written(chain)
    for scripted in 0..(if text.contains(".js") { 1 << nodes.size } else { 1 }) {
      for hovered in 0..(if text.contains(":hover") { 1 << nodes.size } else { 1 }) {
        expect first_match(chain, nodes, World { scripted, hovered }) is none
      }
    }
  }
}

// Each choice of the editors and the nodes inside them, as bits.
fn ways_to_edit(nodes: [Node]) -> List<Int> {
  var ways: List<Int> = [0]
  for at in 0..nodes.size {
    is_editable = any other in 0..=at {
      nodes[other].is_editor and (other == at or is_ancestor(nodes, other, at))
    }

    if is_editable { ways.append(ways.map(way => way + (1 << at))) }
  }

  ways
}

test "a selector stays if some typing or deleting can make it match, and seldom otherwise" (
  seed: u32,
) {
  set_time_limit(120s)
  var rng = random.new(seed)
  (nodes, html) = random_page(edit rng, 5, has_editors: true)
  worlds = ways_to_edit(nodes).map(edited => World { ..as_saved(nodes), edited })
  chains = List.filled_by(30, _ => random_chain(edit rng, 1, can_change: false))
  css = chains.map(chain => "{written(chain)},p\{}").join("")
  for number, finding in survey_of(css, [html], trims: true).findings {
    chain = chains[number]
    expect (finding.verdict() is :used) == (first_match(chain, nodes, as_saved(nodes)) is not none)
    if worlds.any(world => first_match(chain, nodes, world) is not none) {
      expect finding.verdict() is :used | :possible and finding.trimmed()?.lost == [copy "p".bytes]
    } else if written(chain).count(":empty") <= 1 {
      // With two, such as :empty:not(:empty), a rule may stay though no one page satisfies both.
      expect finding.verdict() is :removed
    }
  }
}
