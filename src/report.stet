// Words what a survey found. Names from the files are made safe to show in a terminal.
import printf
import ./pages { Doubt, Element }
import ./surveys { Finding, Sighting, Verdict }

pub fn describe_finding(finding: Finding) -> Text {
  prelude = on_one_line(finding.rule.prelude.text.utf8_lossy())
  var lines: List<Text> = [
    "{finding.verdict().name.pad_end(8)}  line {finding.rule.line}: {prelude}",
  ]
  if finding.sighting is some(sighting) { lines.push(describe_sighting(sighting)) }
  for selector in finding.selectors.unknown {
    lines.push("not understood: \"{on_one_line(selector)}\"")
  }

  if finding.rule.obstacle() is some(obstacle) { lines.push("not judged: {obstacle.message}") }
  for mention in finding.mentions {
    place = "{mention.place.file_name}:{mention.place.line}"
    lines.push("not judged: {place} mentions \"{mention.name}\"")
  }

  if finding.trimmed() is some(trimmed) {
    for selector in trimmed.lost {
      lines.push("trimmed: \"{on_one_line(selector.utf8_lossy())}\"")
    }
  }

  lines.map(line => printf.replace_control_chars(line)).join("\n" + " ".repeat(10)) + "\n"
}

fn on_one_line(text: Str) -> Text { text.words().list().join(" ") }

fn describe_sighting(sighting: Sighting) -> Text {
  if sighting.strength is :uncertain {
    return "not judged: the structure of {sighting.page_name} is uncertain"
  }

  element = sighting.element
  start = if sighting.strength is :certain {
    sighting.page_name
  } else {
    "could match {sighting.page_name}"
  }

  place = element.place else return "{start} {describe_element(element)} (implied)"
  "{start}:{place.line}:{place.column} {describe_element(element)}"
}

fn describe_element(element: Element) -> Text {
  var text = "<{element.tag}"
  for name in ["id", "class"] {
    value = element.attributes.get(name) else continue
    text.add(" {name}=\"{pages.split_words(value).join(" ")}\"")
  }

  text + ">"
}

pub fn describe_doubt(page_name: Str, doubt: Doubt) -> Text {
  place = "{printf.replace_control_chars(page_name)}:{doubt.place.line}:{doubt.place.column}"
  "warning   {place}: {doubt.oddity.message}, so this page's structure is uncertain\n"
}

pub fn describe_skipped(file_name: Str) -> Text {
  "skipped   {printf.replace_control_chars(file_name)}: not taken for a page\n"
}

pub fn summarize(findings: [Finding], page_count: Size, old_size: Size, new_size: Size) -> Text {
  counts = Verdict.all.map(verdict => {
    "{findings.count(finding => finding.verdict() == verdict).with_commas()} {verdict.name}"
  })

  rules = findings.size.with_noun("rule", "rules")
  "{rules}, {page_count.with_noun("page", "pages")}: {counts.join(", ")}. "
    + "{old_size.with_commas()} bytes down to {new_size.with_commas()}.\n"
}
