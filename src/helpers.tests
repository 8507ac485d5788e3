// What the tests of several modules share.
import random { Rng }
import ./clues { Clues }
import ./html_events { HtmlParser }
import ./listed_classes { ListedClasses }
import ./mentions { Script }
import ./pages { Page }
import ./selector_parser
import ./selectors { Selector }
import ./stylesheet { Encoding, Prelude }
import ./surveys { Survey }
import ./tree_builder

pub fn pick(edit rng: Rng, choices: [Str]) -> Text { choices[rng.below(choices.size)] }

pub fn page_of(html: Str, is_xml: Bool = false) -> Page {
  tree_builder.build(HtmlParser.read_events(html, is_xml, with_scripts: false), is_xml)
}

pub fn prelude_of(text: [u8], encoding: Encoding = :utf8) -> Prelude { Prelude { text, encoding } }

pub fn selector_of(text: Str) -> Selector {
  list = selector_parser.parse_list(prelude_of(text))
  expect list.unknown == []
  :any_of(list.understood)
}

pub fn listed_classes_of(list: Str) -> ListedClasses {
  var listed = ListedClasses()
  listed.add_list(list)
  listed
}

// The pages are named by their positions, and the script is a.js.
pub fn survey_of(
  css: [u8],
  pages: [Str],
  script: Str? = none,
  listed: Str = "",
  trims: Bool = false,
  is_xml: Bool = false,
) -> Survey {
  var survey = Survey(stylesheet.parse(css), listed_classes_of(listed), trims)
  parsed = pages.map(html => page_of(html, is_xml))
  for at, page in parsed { survey.add_page("{at}", page) }

  text = script else return survey
  var clues = Clues(survey.findings.flat_map(finding => finding.selectors.understood))
  clues.add_script(Script { file_name: "a.js", text })
  for at, page in parsed { clues.add_page("{at}", page) }
  survey.keep_mentioned(clues)
  survey
}
