// Finds a saved website's pages, by their names and their first bytes. A page that's missed could
// lose its rules, so anything that can't be read is a failure.
import io
import ./file_names { is_archive, is_probably_asset }
import ./file_starts { has_early_doctype, is_markup_around_html, starts_with_html_tag }
import ./page_files { PageFile }

// A file that wasn't taken for a page, though it might hold some markup.
pub data SkippedFile { name: Text, path: Path }

pub data Found { pages: List<PageFile> = [], skipped: List<SkippedFile> = [] }

// The file holds a page in a form that can't be read.
pub data PackedPage { name: Text }

// The file was named as a page, but it may be a script or a list that's in the wrong place.
pub data NotAPage { name: Text }

spec fn is_accounted_for(entry: io.WalkEntry, folder: Path, found: Found) -> Bool {
  (any file in found.pages { file.path == entry.path })
    or (any file in found.skipped { file.path == entry.path })
    or is_folder(entry.path) returned true
    or any is_packed_copy(within, name) returned is_copy {
      within == folder and name == entry.name and is_left_out(name, is_copy)
    }
}

// Returns what's below a folder, by name. Anything else that's named has to be a page.
pub fn find_pages(name: Str, path: Path) -> Found {
  // No page that's found is left out.
  claim if succeeds {
    every is_page(_, asked, _) returned answer {
      not answer or any file in result.pages { file.path == asked }
    }
  }

  // Each of a folder's entries is looked at, and is a page, skipped, a folder or left out.
  claim if succeeds {
    (result.pages.size == 1 and result.pages[0].path == path)
      or any io.walk(folder, _, _) returned entries {
        folder == path and every entry in entries {
          is_page(entry.name, entry.path, _) returned _ and is_accounted_for(entry, path, result)
        }
      }
  }

  if not is_folder(path) {
    if is_archive(name) or is_packed_page(name, path) { fail PackedPage { name } }
    if not may_be_named_as_page(name, path) { fail NotAPage { name } }
    return Found { pages: [PageFile { name, path }] }
  }

  var found = Found {}
  entries = io.walk(path, _ => true)
  for done, entry in entries {
    invariant every earlier in entries[..done] { is_page(earlier.name, earlier.path, _) returned _ }
    invariant every earlier in entries[..done] { is_accounted_for(earlier, path, found) }

    shown = shown_name(name, entry)
    is_copy = is_packed_copy(path, entry.name)
    is_unreadable =
      is_archive(entry.name) or (not is_copy and is_packed_page(entry.name, entry.path))
    if is_unreadable and not is_folder(entry.path) { fail PackedPage { name: shown } }

    if is_page(entry.name, entry.path, is_copy) {
      found.pages.push(PageFile { name: shown, path: entry.path })
    } else if not is_left_out(entry.name, is_copy) and not is_folder(entry.path) {
      found.skipped.push(SkippedFile { name: shown, path: entry.path })
    }
  }

  found
}

pub fn shown_name(folder_name: Str, entry: io.WalkEntry) -> Text {
  "{folder_name.trim_suffix("/")}/{entry.name}"
}

// Most sites have many such files, which would bury the others in the list of what's skipped.
fn is_left_out(name: Str, is_copy: Bool) -> Bool {
  is_copy or is_probably_asset(name) or file_names.is_hidden(name)
}

pub fn is_folder(path: Path) -> Bool { io.stat(path)?.kind == :folder }

// Two paths to one file have the same identity.
pub type Identity = (Int, Int)

pub fn identity_of(path: Path) -> Identity? { io.stat(path).map(stat => (stat.device, stat.inode)) }

// Only a file's first bytes can tell a packed page from a page whose query ends in .gz or .br.
fn is_packed_page(name: Str, path: Path) -> Bool {
  if not file_names.is_packed_page(name) { return false }
  if not file_names.has_packed_query(name) { return true }

  stat = io.stat(path) else return true
  if stat.kind is not :file { return true }

  start = file_starts.read_after_preamble(path, stat.size)
  not starts_with_html_tag(start) and not is_markup_around_html(start)
}

// Servers keep packed copies, such as a.html.gz beside a.html.
pub fn is_packed_copy(folder: Path, name: Str) -> Bool {
  original_name = file_names.original_of(name) else return false
  original = folder.inside(original_name) else return false

  // Whether an original that's out of reach stops the run is decided when its own turn comes.
  stat = io.stat(original) catch io.Error { reason: :denied, .. } { return false }
  stat?.kind == :file
}

// A downloader may save a page as `about`, `index.php?p=2` or `Node.js`, so a name can't rule one
// out.
fn is_page(name: Str, path: Path, is_copy: Bool) -> Bool {
  has_page_name = file_names.has_page_extension(name) and not file_names.is_packed(name)
  is_plainly_asset = file_names.is_plainly_asset(name)
  found = io.stat(path) catch e {
    if is_plainly_asset and e.reason is :denied { return false }
    fail e
  }

  stat = found else return has_page_name  // Reading a broken link will fail.
  if stat.kind != :file { return false }
  if has_page_name { return true }

  start = file_starts.read_after_preamble(path, stat.size)
  starts_with_html_tag(start)
    or (not is_plainly_asset and is_markup_around_html(start))
    or (not is_probably_asset(name) and has_early_doctype(path, stat.size, is_copy))
}

fn may_be_named_as_page(name: Str, path: Path) -> Bool {
  // A pipe can only be read once, and reading a missing file will fail.
  stat = io.stat(path) else return true
  stat.kind is not :file
    or is_page(file_names.own_name(name), path, is_copy: false)
    or file_starts.starts_with_markup(path, stat.size)
}
