// Finds scripts' files and reads them. A script that's missed could lose its rules, so one that
// can't be read is a failure.
import glue
import io
import ./html_events { HtmlParser }
import ./mentions { Script }
import ./site { Identity, original_of, own_name }

pub data ScriptFile { name: Text, path: Path }

pub data UnreadableScript { name: Text, reason: Text }

// Returns the scripts below a folder, by name. That includes packed ones that have no original.
pub fn find_scripts(name: Str, folder: Path, pages: Set<Identity>) -> List<ScriptFile> {
  var files = List<ScriptFile>()
  for entry in io.walk(folder, _ => true) {
    if is_script(folder, entry, pages) {
      files.push(ScriptFile { name: site.shown_name(name, entry), path: entry.path })
    }
  }

  files
}

fn is_script(folder: Path, entry: io.WalkEntry, pages: Set<Identity>) -> Bool {
  original = original_of(entry.name)
  if not has_script_name(original else entry.name) { return false }
  if original is some(name) and site.has_original(folder, name) { return false }

  stat = io.stat(entry.path) else return true  // Reading a broken link will fail.
  if stat.kind is :folder { return false }
  if stat.kind is not :file { fail io.error(entry.path, :not_file) }  // A pipe might never end.
  not (site.identity_of(entry.path) is some(identity) and pages.has(identity))
}

// A query may have been saved after the extension, or before it.
fn has_script_name(name: Str) -> Bool {
  [name, own_name(name).cut('?').0].any(part => site.extension_of(part) is "js" | "mjs")
}

pub fn read_script(file: ScriptFile) -> Script {
  // The script is all of this file's text, under the file's name.
  claim if succeeds {
    result.file_name == file.name
      and result.tag_line is none
      and any io.read(path, _) returned bytes {
        path == file.path
          and any HtmlParser.decode_script(given) returned text {
            given == bytes and text == result.text
          }
      }
  }

  if original_of(file.name) is not none {
    fail UnreadableScript { name: file.name, reason: "it's packed, so unpack it first" }
  }

  text = HtmlParser.decode_script(io.read(file.path)) catch glue.LibraryError(e) {
    fail UnreadableScript { name: file.name, reason: e.message }
  }

  Script { file_name: file.name, text }
}
