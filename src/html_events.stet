// Reads a page's tags with Python's html.parser. html_events.py answers the port.
import glue

// Lines and columns count from 1.
pub data Place { line: Int, column: Int }

// Names are in lower case. Of two attributes with one name, only the first is given.
pub data Tag { name: Text, attributes: Map<Text, Text>, closes_itself: Bool }

// Comments are left out, and so is what the text says. After `ambiguous`, browsers may not see the
// same tags, and the events have those that any of them sees.
pub type Markup =
  | doctype(Text)
  | start_tag(Tag)
  | end_tag(Text)
  | text
  | spaces
  | ambiguous
  | script(Text)  // If scripts are asked for, an element's come after its start tag, at its place.

pub data Event { markup: Markup, place: Place }

pub port HtmlParser {
  read_events(page: [u8], is_xml: Bool, with_scripts: Bool) readonly -> List<Event>
    fails glue.LibraryError

  // Decodes it like a page that declares no encoding.
  decode_script(script: [u8]) readonly -> Text fails glue.LibraryError
}
