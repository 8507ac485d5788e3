// unused-styles STYLESHEET SITE... [--out FILE] [--classes NAMES] [--classes-file FILE]
//   [--scripts] [--scripts-file FILE] [--trim]
//
// Reports which of a stylesheet's rules a saved website uses, and writes it without the rest.
import cli
import glue
import io
import system
import ./clues { Clues, own_scripts_of }
import ./listed_classes { ListedClasses }
import ./mentions { Script }
import ./page_files { PageFile }
import ./report
import ./script_files { ScriptFile }
import ./site { Found, SkippedFile, identity_of }
import ./stylesheet
import ./surveys { NamedPage, Survey }

// Nothing else changes a file.
claim never uses files except [files.read, run]

// Finds the rules in STYLESHEET that no page can use. Each SITE is a page or a folder of pages.
data Options {
  stylesheet: cli.File,
  sites: Sites,
  out: cli.File?,  // write the smaller stylesheet here; without this, only report
  classes: List<Text>,  // classes that scripts add later, with commas or spaces between them
  class_files: List<cli.File>,  // a file that lists more of them
  scripts: Bool,  // keep rules whose names the folders' and the pages' own scripts mention
  script_files: List<cli.File>,  // the same, for this script and the pages' own
  trim: Bool,  // also take the dead selectors out of the rules that stay
}

type Sites = List<cli.File> where it.size > 0

Options is cli.Cli {
  stylesheet as "STYLESHEET",
  sites as "SITE",
  out as "-o --out FILE",
  classes as "-c --classes NAMES",
  class_files as "--classes-file FILE",
  scripts as "--scripts",
  script_files as "--scripts-file FILE",
  trim as "--trim"
}

type Failure { message: Text }

spec fn has_pages_of(named: cli.File, files: [PageFile]) -> Bool {
  any site.find_pages(_, path) returned found {
    path == named.path() and every file in found.pages { files.has(file) }
  }
}

spec fn has_skipped_of(named: cli.File, files: [SkippedFile]) -> Bool {
  any site.find_pages(_, path) returned found {
    path == named.path() and every file in found.skipped { files.has(file) }
  }
}

fn find_pages(sites: [cli.File]) -> Found {
  claim if succeeds {
    every named in sites {
      has_pages_of(named, result.pages) and has_skipped_of(named, result.skipped)
    }
  }

  var all = Found {}
  for named in sites {
    found = site.find_pages("{named}", named.path())

    // This is probably the wrong folder, and going on would remove rules that are in use.
    if found.pages.is_empty() {
      fail Failure { message: "{named}: there are no pages in this folder" }
    }

    all.pages.append(found.pages)
    all.skipped.append(found.skipped)
  }

  all
}

// Leaves out the files that the command line names, however it spells them.
fn without_named(skipped: [SkippedFile], options: Options) -> List<SkippedFile> {
  var named = [options.stylesheet] + options.sites + options.class_files + options.script_files
  if options.out is some(out) { named.push(out) }

  identities = Set.of(named.filter_map(file => identity_of(file.path())))
  skipped.filter(
    file => not (identity_of(file.path) is some(identity) and identities.has(identity))
  )
}

fn read_listed_classes(options: Options) -> ListedClasses {
  var listed = ListedClasses()
  for list in options.classes { add_classes(edit listed, list, "--classes") }
  for file in options.class_files {
    add_classes(edit listed, io.read_text(file.path()), "{file}")
  }

  listed
}

fn add_classes(edit listed: ListedClasses, list: Str, place: Str) {
  listed.add_list(list) catch e {
    advice = "list names as they'd be in a class attribute"
    fail Failure { message: "{place}: {e.name} isn't a plain name, so {advice}" }
  }
}

// Those that are named come first.
fn find_scripts(options: Options, pages: [PageFile]) -> List<ScriptFile> {
  claim if succeeds {
    every named in options.script_files {
      any file in result { file.path == named.path() }
    }
  }

  claim if succeeds {
    every script_files.find_scripts(_, _, _) returned found {
      every file in found { result.has(file) }
    }
  }

  var files = options.script_files.map(file => ScriptFile { name: "{file}", path: file.path() })
  if not options.scripts { return files }

  identities = Set.of(pages.filter_map(page => identity_of(page.path)))
  for named in options.sites {
    if not site.is_folder(named.path()) { continue }
    files.append(script_files.find_scripts("{named}", named.path(), identities))
  }

  files
}

spec fn are_scripts_of(files: [ScriptFile], scripts: [Script]) -> Bool {
  scripts.size == files.size and every at, file in files {
    any script_files.read_script(opened) returned script {
      opened == file and script == scripts[at]
    }
  }
}

// Returns none unless the options ask for scripts to be read.
fn read_scripts(options: Options, files: [ScriptFile], survey: Survey) -> Clues? {
  claim if succeeds {
    (result is not none) == (options.scripts or options.script_files.size > 0)
  }

  claim if succeeds and result is not none {
    every file in files { script_files.read_script(file) returned _ }
  }

  claim if succeeds and result is some(gathered) {
    gathered.pages.size == 0 and are_scripts_of(files, gathered.scripts())
  }

  if not options.scripts and options.script_files.is_empty() { return none }

  var clues = Clues(survey.findings.flat_map(finding => finding.selectors.understood))
  for done, file in files {
    invariant clues.pages.size == 0 and are_scripts_of(files[..done], clues.scripts())

    clues.add_script(script_files.read_script(file))
  }

  clues
}

spec fn was_found_apart(out: Path, input: Path) -> Bool {
  io.is_same_file(out, input) returned false
}

spec fn is_apart_from_inputs(
  out: Path,
  options: Options,
  files: [PageFile],
  scripts: [ScriptFile],
) -> Bool {
  was_found_apart(out, options.stylesheet.path())
    and (every file in options.class_files { was_found_apart(out, file.path()) })
    and (every file in files { was_found_apart(out, file.path) })
    and (every file in scripts { was_found_apart(out, file.path) })
}

fn refuse_to_overwrite(out: Path, options: Options, files: [PageFile], scripts: [ScriptFile]) {
  claim if succeeds { is_apart_from_inputs(out, options, files, scripts) }

  refuse_same_file(out, options.stylesheet.path())
  for file in options.class_files { refuse_same_file(out, file.path()) }

  for file in files { refuse_same_file(out, file.path) }
  for file in scripts { refuse_same_file(out, file.path) }
}

fn refuse_same_file(out: Path, input: Path) {
  if io.is_same_file(out, input) {
    fail Failure { message: "--out names one of the input files" }
  }
}

// The survey's page at `at` is what was read from the file, and has the file's name.
spec fn has_page(survey: Survey, at: Int, file: PageFile) -> Bool {
  0 <= at < survey.pages.size
    and survey.pages[at].name == file.name
    and any page_files.read_page(opened, _) returned page {
      opened == file and identical(page, survey.pages[at].page)
    }
}

// The clues come from these pages, and from the files' scripts followed by the pages' own.
spec fn has_clues_of(gathered: Clues, from_files: [Script], pages: [NamedPage]) -> Bool {
  identical(gathered.pages, pages.map(named => named.page))
    and gathered.scripts()
      == from_files + pages.flat_map(named => own_scripts_of(named.name, named.page))
}

// Returns warnings about the pages. Only one page is in memory at a time.
fn survey_pages(edit survey: Survey, files: [PageFile], edit clues: Clues?) -> Text {
  proved require survey.pages.size == 0 and survey.has_no_mentions()
  proved require if clues is some(start) { start.pages.size == 0 }
  claim identical(survey.sheet, old survey.sheet) and identical(survey.listed, old survey.listed)
  claim survey.trims == old survey.trims
  claim if succeeds { Survey.add_page.calls.size == files.size }
  claim if succeeds {
    survey.pages.size == files.size and every at, file in files { has_page(survey, at, file) }
  }

  // Without clues, no rule is kept for a script. With them, all the pages and scripts count.
  claim (clues is none) == (old clues is none)
  claim if clues is none { survey.has_no_mentions() }
  claim before page_files.read_page(_, with_scripts) { with_scripts == (old clues is not none) }
  claim if succeeds and clues is some(gathered) and old clues is some(start) {
    has_clues_of(gathered, start.scripts(), survey.pages) and every finding in survey.findings {
      surveys.heeds_scripts(finding, gathered, survey.listed)
    }
  }

  var warnings = ""
  for file in files {
    page = page_files.read_page(file, with_scripts: clues is not none) catch glue.LibraryError(e) {
      fail Failure { message: "{file.name}: html.parser couldn't read this page: {e.message}" }
    }

    if page.doubt is some(doubt) { warnings.add(report.describe_doubt(file.name, doubt)) }
    survey.add_page(file.name, page)
    if edit clues is some(so_far) { so_far.add_page(file.name, page) }
  }

  if clues is some(gathered) { survey.keep_mentioned(gathered) }
  warnings
}

fn write_stylesheet(out: Path, bytes: [u8]) {
  claim before io.save_or_print(path, _) { path == out }

  io.save_or_print(out, add => add(bytes))
}

// The survey is of the stylesheet, the classes and all of the sites that the options name. It only
// trims if they ask for that.
spec fn is_survey_of(options: Options, survey: Survey, files: [PageFile]) -> Bool {
  (any io.read(path, _) returned source {
    path == options.stylesheet.path() and stylesheet.joined(survey.sheet.pieces) == source
  })
    and (any read_listed_classes(_) returned listed { identical(listed, survey.listed) })
    and (any find_pages(sites) returned found { sites == options.sites and found.pages == files })
    and survey.trims == options.trim
}

fn run(options: Options) {
  // Nothing is written or reported until every page has been read.
  claim before io.save_or_print(_, _) { survey_pages returned _ }
  claim before io.with_stdout(_) { survey_pages returned _ }
  claim if options.out is none { io.save_or_print never called }
  claim never uses files except [files.read, io.save_or_print]

  // What's written is the survey's smaller stylesheet, and it goes where it was asked for.
  claim never uses io.save_or_print except [write_stylesheet]
  claim before write_stylesheet(path, bytes) {
    options.out is some(out)
      and path == out.path()
      and any survey_pages(survey, files, _) returned _ {
        is_survey_of(options, survey, files) and bytes == survey.smaller_stylesheet()
      }
  }

  claim before survey_pages(_, _, given) {
    any read_scripts(asked, _, _) returned gathered {
      identical(asked, options) and identical(given, gathered)
    }
  }

  claim if succeeds and options.out is not none { write_stylesheet returned _ }

  // A run that's refused writes nothing. Once it starts to write, only its output can fail.
  claim if fails {
    write_stylesheet never called or write_stylesheet failed _ or io.with_stdout failed _
  }

  // Nothing is written unless every script was read, and no script that was read is overwritten.
  claim before write_stylesheet(_, _) {
    any find_scripts(_, _) returned found { read_scripts(files: found) returned _ }
  }

  claim before write_stylesheet(path, _) {
    script_files.read_script never failed
      and every script_files.read_script(file) returned _ { was_found_apart(path, file.path) }
  }

  // No input is overwritten.
  claim before write_stylesheet(path, _) {
    any survey_pages(_, files, _) returned _ {
      any read_scripts(_, scripts, _) returned _ {
        is_apart_from_inputs(path, options, files, scripts)
      }
    }
  }

  source = io.read(options.stylesheet.path())
  sheet = stylesheet.parse(source) catch _ {
    fail Failure { message: "{options.stylesheet}: convert this stylesheet to UTF-8 first" }
  }

  found = find_pages(options.sites)
  files = found.pages
  skipped = without_named(found.skipped, options)
  scripts = find_scripts(options, files)
  if options.out is some(out) { refuse_to_overwrite(out.path(), options, files, scripts) }

  var survey = Survey(sheet, read_listed_classes(options), trims: options.trim)
  var clues = read_scripts(options, scripts, survey)
  warnings = survey_pages(edit survey, files, edit clues)
  smaller = survey.smaller_stylesheet()
  if options.out is some(out) { write_stylesheet(out.path(), smaller) }

  io.with_stdout(add => {
    for finding in survey.findings { add(report.describe_finding(finding)) }
    add(warnings)
    for file in skipped { add(report.describe_skipped(file.name)) }
    add(report.summarize(survey.findings, files.size, source.size, smaller.size))
  })
}

fn main() -> u8 {
  options = cli.read<Options>("unused-styles") catch e { return cli.report(e) }
  run(options) catch e {
    message = match e {
      Failure(failure) => failure.message
      site.PackedPage(page) =>
        "{page.name}: this page is archived or packed, so save or unpack it as HTML"
      site.NotAPage(file) => "{file.name}: this doesn't begin with a tag, "
        + "and a page in any other form needs a name ending in .html"
      script_files.UnreadableScript(script) =>
        "{script.name}: this script can't be read: {script.reason}"
      io.Error(error) => error.unquoted()
    }

    return io.report(1, "unused-styles: {system.unquoted_line(message)}")
  }

  0
}
