// Gathers what's known about each rule, one page at a time, and decides which rules go.
import ./clues { Clues, Mention }
import ./fits { Fit }
import ./listed_classes { ListedClasses }
import ./matching
import ./meaning { matches_as_saved, never_matches }
import ./mention_meaning { is_honest_mention, keeps_its_rule }
import ./pages { Element, Page }
import ./selector_parser { SelectorList }
import ./selectors { Selector }
import ./stylesheet { Piece, Rule, Stylesheet }
import ./trimming { Trimmed }

// How much an element says for a rule, from least to most.
pub type Strength = uncertain | possible | certain

pub data Sighting { page_name: Text, element: Element, strength: Strength }

pub data Finding {
  rule: Rule,
  selectors: SelectorList,
  sighting: Sighting? = none,
  mentions: List<Mention> = [],  // Why scripts keep a rule that would be removed.
  dead: List<Selector> = [],     // If its list may be trimmed, those that nothing so far could use.
}

pub type Verdict = used | possible | kept | removed

pub fn Finding.verdict(self) -> Verdict {
  claim (result is :removed)
    == (@sighting is none
      and @selectors.unknown.is_empty()
      and @rule.obstacle() is none
      and @mentions.is_empty())
  claim if result is :used {
    @sighting?.strength == :certain and @selectors.unknown.is_empty()
  }

  is_understood = @selectors.unknown.is_empty()
  sighting = @sighting else {
    can_go = is_understood and @rule.obstacle() is none and @mentions.is_empty()
    return if can_go { :removed } else { :kept }
  }

  match sighting.strength {
    // A browser drops a whole rule if one of its selectors is invalid, as an unknown one may be.
    :certain => if is_understood { :used } else { :possible }
    :possible => :possible
    :uncertain => :kept
  }
}

// Returns none if the rule is left whole, or removed.
pub fn Finding.trimmed(self) -> Trimmed? {
  claim if result is some(trimmed) {
    not @dead.is_empty()
      and @verdict() is not :removed
      and trimming.loses_only(Set.of(@dead), @rule.prelude, trimmed.prelude)
      and trimming.is_cut_from(@rule.prelude, trimmed, Set.of(@dead))
  }

  if @dead.is_empty() or @verdict() is :removed { return none }
  trimming.trim(@rule.prelude, Set.of(@dead))
}

// A finding's selectors are those in its rule's text. Only a rule that has to stay may have none.
spec fn has_own_selectors(finding: Finding) -> Bool {
  if finding.rule.obstacle() is some(:incomplete | :unknown_at_rule | :namespace) {
    return finding.selectors.understood.is_empty()
  }

  finding.selectors == selector_parser.parse_list(finding.rule.prelude)
}

fn Finding.new(rule: Rule, trims: Bool) -> Finding {
  claim result.rule == rule
  claim has_own_selectors(result) and result.sighting is none
  claim result.mentions.is_empty() and (trims or result.dead.is_empty())

  list = if rule.obstacle() is some(obstacle) and not obstacle.leaves_selectors_alone() {
    SelectorList { understood: [], unknown: [] }
  } else {
    selector_parser.parse_list(rule.prelude)
  }

  // Nested rules take their specificity from all of the list, even from selectors that can't match.
  may_trim = trims and not rule.has_nested_rules() and list.understood.size + list.unknown.size > 1
  dead: List<Selector> = if may_trim { list.understood } else { [] }
  Finding { rule, selectors: list, dead }
}

// Keeps the first of the strongest sightings.
fn Finding.look_at(edit self, page_name: Str, page: Page, listed: ListedClasses) {
  claim identical(self, Finding { ..old self, sighting: @sighting, dead: @dead })
  claim if @sighting is none {
    old @sighting is none
      and every selector in @selectors.understood { never_matches(selector, page, listed) }
  }

  claim identical(@sighting, old @sighting) or has_honest_sighting(self, page_name, page, listed)
  claim @dead.size <= old @dead.size
  claim every selector in @dead {
    (old @dead).has(selector) and never_matches(selector, page, listed)
  }

  @dead.retain(selector => not matching.can_match(selector, page, listed))
  if @sighting?.strength == :certain { return }

  found = matching.best_match(@selectors.understood, page, listed) else return
  element = page.elements[found.position]
  strength = strength_of(found.fit, element, page)
  if @sighting is some(earlier) and Int(earlier.strength) >= Int(strength) { return }
  @sighting = Sighting { page_name, element, strength }
}

// An element that's given as proof is surely on this page, and matches as the page was saved.
spec fn has_honest_sighting(
  finding: Finding,
  page_name: Str,
  page: Page,
  listed: ListedClasses,
) -> Bool {
  sighting = finding.sighting else return true
  sighting.strength is not :certain
    or (sighting.page_name == page_name
      and page.doubt is none
      and not sighting.element.is_in_template
      and any at, element in page.elements {
        identical(element, sighting.element)
          and matches_as_saved(:any_of(finding.selectors.understood), page, listed, at)
      })
}

fn strength_of(fit: Fit, element: Element, page: Page) -> Strength {
  if fit is :if_rearranged { return :uncertain }
  is_surely_there = page.doubt is none and not element.is_in_template
  if fit is :for_now | :yes and is_surely_there { :certain } else { :possible }
}

pub data NamedPage { name: Text, page: Page }

pub type Survey {
  pub readonly sheet: Stylesheet,
  pub readonly listed: ListedClasses,
  pub readonly trims: Bool,
  pub readonly findings: List<Finding>,
  pub readonly pages: ProofOnly<List<NamedPage>> = proof_only([]),
}
  claim @findings.size == @sheet.rules.size
  claim every at, finding in @findings {
    finding.rule == @sheet.rules[at] and has_own_selectors(finding)
  }

  // A rule that could match on any of the pages is never removed.
  claim every at, finding in @findings {
    if finding.verdict() is :removed { is_unusable(@sheet.rules[at], @pages, @listed) }
  }

  // Nor is such a selector ever taken for dead. Without trimming, none is.
  claim every finding in @findings {
    every selector in finding.dead {
      every named in @pages { never_matches(selector, named.page, @listed) }
    }
  }

  claim @trims or every finding in @findings { finding.dead.is_empty() }

  // The page and element that are shown for a used rule match it.
  claim every finding in @findings {
    if finding.verdict() is :used {
      any named in @pages {
        has_honest_sighting(finding, named.name, named.page, @listed)
      }
    }
  }

pub fn Survey.new(
  take sheet: Stylesheet,
  take listed: ListedClasses,
  trims: Bool = false,
) -> Survey {
  claim identical(result.sheet, old sheet) and identical(result.listed, old listed)
  claim result.trims == trims
  claim result.pages.size == 0 and result.has_no_mentions()
  claim every finding in result.findings { finding.sighting is none }

  findings = sheet.rules.map(rule => Finding(rule, trims))
  Survey { findings, sheet, listed, trims }
}

pub fn Survey.add_page(edit self, name: Str, page: Page) {
  claim identical(@sheet, old @sheet) and identical(@listed, old @listed)
  claim @trims == old @trims
  claim identical(@pages, old @pages + [NamedPage { name, page }])
  claim if (old self).has_no_mentions() { @has_no_mentions() }
  claim every at, finding in @findings {
    identical(finding.sighting, (old @findings)[at].sighting)
      or has_honest_sighting(finding, name, page, @listed)
  }

  for edit finding in @findings { finding.look_at(name, page, @listed) }
  @pages = proof_only(@pages + [NamedPage { name, page }])
}

// No selector that the scripts keep is dead or in a removed rule, and each place that's shown is a
// real one.
pub spec fn heeds_scripts(finding: Finding, clues: Clues, listed: ListedClasses) -> Bool {
  selectors = finding.selectors.understood
  (finding.verdict() is not :removed or every selector in selectors {
    not keeps_its_rule(selector, clues.scripts(), clues.pages, listed)
  })
    and (every selector in finding.dead {
      not keeps_its_rule(selector, clues.scripts(), clues.pages, listed)
    })
    and every mention in finding.mentions {
      any selector in selectors {
        is_honest_mention(mention.name, mention.place, selector, clues.scripts())
      }
    }
}

pub spec fn Survey.has_no_mentions(self) -> Bool {
  every finding in @findings { finding.mentions.is_empty() }
}

// Call this once every page and script has been added.
pub fn Survey.keep_mentioned(edit self, clues: Clues) {
  proved require @has_no_mentions()
  claim identical(self, Survey { ..old self, findings: @findings })
  claim every finding in @findings { heeds_scripts(finding, clues, @listed) }

  // Scripts can turn "removed" into "kept", and save dead selectors. They change nothing else.
  claim every at, finding in @findings {
    before = (old @findings)[at]
    identical(finding, Finding { ..before, dead: finding.dead })
      or (before.verdict() is :removed
        and finding.verdict() is :kept
        and identical(finding, Finding {
          ..before,
          mentions: finding.mentions,
          dead: finding.dead,
        }))
  }

  claim every at, finding in @findings {
    every selector in finding.dead { (old @findings)[at].dead.has(selector) }
  }

  for edit finding in @findings {
    finding.dead.retain(selector => clues.reasons_to_keep([selector], @listed).is_empty())
    if finding.verdict() is not :removed { continue }
    finding.mentions = clues.reasons_to_keep(finding.selectors.understood, @listed)
  }
}

// Going by a rule's text before and after, trimming only loses selectors that no page can use.
pub proof fn trimming_is_harmless(survey: Survey, at: Size) {
  require at < survey.findings.size
  claim if survey.findings[at].trimmed() is some(trimmed) {
    before = selector_parser.parse_list(survey.sheet.rules[at].prelude)
    after = selector_parser.parse_list(trimmed.prelude)
    after.unknown == before.unknown and every selector in before.understood {
      after.understood.has(selector)
        or every named in survey.pages { never_matches(selector, named.page, survey.listed) }
    }
  }
}

// Unless the stylesheet is UTF-8, a selector with a byte outside ASCII is never removed or trimmed.
pub proof fn only_ascii_is_lost(survey: Survey, at: Size) {
  require at < survey.findings.size and survey.sheet.rules[at].prelude.encoding is :other
  claim if selector_parser.parse_list(survey.sheet.rules[at].prelude) returns _ {
    finding = survey.findings[at]
    left = selector_parser.parse_list(finding.trimmed()?.prelude else finding.rule.prelude)
    every text in selector_parser.texts_in(survey.sheet.rules[at].prelude.text) {
      text.is_ascii() or (finding.verdict() is not :removed and left.unknown.has(text.utf8_lossy()))
    }
  }
}

pub fn Survey.smaller_stylesheet(self) -> List<u8> {
  claim result == @sheet.pieces
    .filter(piece => not is_dispensable(piece, @findings))
    .flat_map(piece => stylesheet.rewritten(piece, @sheet.rules, @new_preludes()))

  // Without trimming, no list is shortened.
  claim if not @trims {
    result == stylesheet.joined(@sheet.pieces.filter(piece => not is_dispensable(piece, @findings)))
  }

  @sheet.without(@findings.map(finding => finding.verdict() is :removed), @new_preludes())
}

fn Survey.new_preludes(self) -> List<List<u8>?> {
  @findings.map(finding => finding.trimmed()?.prelude.text)
}

spec fn is_dispensable(piece: Piece, findings: [Finding]) -> Bool {
  piece.serves is some(rules) and every at in rules.first..rules.end {
    at < findings.size and findings[at].verdict() is :removed
  }
}

// Going by a rule's own text, all of its selectors are understood, and none could match on any
// page.
spec fn is_unusable(rule: Rule, pages: [NamedPage], listed: ListedClasses) -> Bool {
  list = selector_parser.parse_list(rule.prelude)
  rule.obstacle() is none and list.unknown.is_empty() and every selector in list.understood {
    every named in pages { never_matches(selector, named.page, listed) }
  }
}
