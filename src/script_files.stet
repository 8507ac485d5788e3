// Reads scripts' files. A script that's missed could lose its rules, so one that can't be read is a
// failure.
import glue
import io
import ./html_events { HtmlParser }
import ./mentions { Script }
import ./site

pub data ScriptFile { name: Text, path: Path }

pub data UnreadableScript { name: Text, reason: Text }

pub fn read_script(file: ScriptFile) -> Script {
  if original_of(file.name) is not none {
    fail UnreadableScript { name: file.name, reason: "it's packed, so unpack it first" }
  }

  text = HtmlParser.decode_script(io.read(file.path)) catch glue.LibraryError(e) {
    fail UnreadableScript { name: file.name, reason: e.message }
  }

  Script { file_name: file.name, text }
}

// Returns a packed file's name without its .gz or .br, which may come before a query or after it.
fn original_of(name: Str) -> Text? {
  if site.unpacked_name(name) is some(original) { return original }

  query = try own_name(name).cut('?').1
  "{try site.unpacked_name(name.trim_suffix("?{query}"))}?{query}"
}

fn own_name(name: Str) -> Str { name.cut_last('/').1 else name }
