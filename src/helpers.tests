import ./html_events { HtmlParser }
import ./pages { Page }
import ./script_classes { ScriptClasses }
import ./selector_parser
import ./selectors { Selector }
import ./tree_builder

pub fn page_of(html: Str) -> Page {
  tree_builder.build(HtmlParser.read_events(html, is_xml: false, with_scripts: false))
}

pub fn selector_of(text: Str) -> Selector {
  list = selector_parser.parse_list(text, :utf8)
  expect list.unknown == []
  :any_of(list.understood)
}

pub fn scripts_of(list: Str) -> ScriptClasses {
  var scripts = ScriptClasses()
  scripts.add_list(list)
  scripts
}
