// Reads a page's file, as HTML or as XHTML.
import io
import ./file_names
import ./file_starts
import ./html_events { HtmlParser }
import ./pages { Page }
import ./tree_builder

pub data PageFile { name: Text, path: Path }

pub fn read_page(file: PageFile, with_scripts: Bool = false) -> Page {
  // The page is built from all of this file's bytes.
  claim if succeeds {
    any io.read(path, _) returned bytes {
      path == file.path
        and any HtmlParser.read_events(parsed, _, asked) returned events {
          parsed == bytes
            and asked == with_scripts
            and any tree_builder.build(given, _) returned page {
              identical(given, events) and identical(result, page)
            }
        }
    }
  }

  source = io.read(file.path)
  is_xml = may_be_xml(file.name, source)
  tree_builder.build(HtmlParser.read_events(source, is_xml, with_scripts), is_xml)
}

fn may_be_xml(name: Str, source: [u8]) -> Bool {
  file_names.has_xml_extension(name)
    or (not file_names.has_page_extension(name) and file_starts.has_xml_declaration(source))
}
