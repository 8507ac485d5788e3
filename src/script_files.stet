// Finds scripts' files and reads them. A script that's missed could lose its rules, so one that
// can't be read is a failure.
import glue
import io
import ./file_names
import ./html_events { HtmlParser }
import ./mentions { Script }
import ./site { Identity }

pub data ScriptFile { name: Text, path: Path }

pub data UnreadableScript { name: Text, reason: Text }

// Returns the scripts below a folder, by name. That includes packed ones that have no original.
pub fn find_scripts(name: Str, folder: Path, pages: Set<Identity>) -> List<ScriptFile> {
  var files = List<ScriptFile>()
  for entry in io.walk(folder, _ => true) {
    if is_script(folder, entry, pages) {
      files.push(ScriptFile { name: site.shown_name(name, entry), path: entry.path })
    }
  }

  files
}

fn is_script(folder: Path, entry: io.WalkEntry, pages: Set<Identity>) -> Bool {
  if not file_names.is_script(entry.name) or site.is_packed_copy(folder, entry.name) {
    return false
  }

  stat = io.stat(entry.path) else return true  // Reading a broken link will fail.
  if stat.kind is :folder { return false }
  if stat.kind is not :file { fail io.error(entry.path, :not_file) }  // A pipe might never end.
  not (site.identity_of(entry.path) is some(identity) and pages.has(identity))
}

pub fn read_script(file: ScriptFile) -> Script {
  // The script is all of this file's text, under the file's name.
  claim if succeeds {
    result.file_name == file.name
      and result.tag_line is none
      and any io.read(path, _) returned bytes {
        path == file.path
          and any HtmlParser.decode_script(given) returned text {
            given == bytes and text == result.text
          }
      }
  }

  if file_names.is_packed(file.name) {
    fail UnreadableScript { name: file.name, reason: "it's packed, so unpack it first" }
  }

  text = HtmlParser.decode_script(io.read(file.path)) catch glue.LibraryError(e) {
    fail UnreadableScript { name: file.name, reason: e.message }
  }

  Script { file_name: file.name, text }
}
