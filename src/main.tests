// These tests run the real main, with the real Python, on a simulated machine. This file has
// the main job, and the helpers that the main_*.tests files share. Each of those has one subject.
import glue
import server/scenarios { CommandResult, read_file, run_command, write_file }
import ./html_events { Event, HtmlParser }

pub fn with_files(files: [(Str, Str)], scene: fn()) {
  scenarios.run(main, autostart: false, files: files.map(x => (x.0, x.1.bytes)), scene)
}

pub fn failure(message: Str) -> CommandResult {
  CommandResult { exit_code: 1, stderr: "unused-styles: {message}\n" }
}

pub fn packed_page(name: Str) -> CommandResult {
  failure("{name}: this page is archived or packed, so save or unpack it as HTML")
}

pub fn not_a_page(name: Str) -> CommandResult {
  failure(
    "{name}: this doesn't begin with a tag, and a page in any other form needs a name ending in .html"
  )
}

pub fn packed_script(name: Str) -> CommandResult {
  failure("{name}: this script can't be read: it's packed, so unpack it first")
}

pub fn unusable_class(place: Str, name: Str) -> CommandResult {
  failure("{place}: {name} isn't a plain name, so list names as they'd be in a class attribute")
}

pub const home = "<!doctype html>\n<p class=home>Hello</p>\n"

const css = """
  nav > a \{ color: blue }
  .gone \{ color: red }
  @media print \{
    td,
    .gone \{ color: black }
  }
  p:frob \{ color: green }

  """

pub fn with_site(scene: fn()) {
  files = [
    ("style.css", css),
    ("site/index.html", "<!doctype html>\n<nav> <a id=home class='big  link'></a></nav>"),
    ("site/more/table.html", "<table><td>"),
    ("pictures/a.png", ""),
  ]

  with_files(files, scene)
}

// Generated folders of pages and of scripts share these parts of a file's name.
pub table Subfolder | text: Str | is_dotted: Bool {
  top               | ""        | false
  below             | "v1.js/"  | false
  dotted            | "a/.b/c/" | true
}

pub table Packing | text: Str {
  plain           | ""
  gzip            | ".gz"
  brotli          | ".BR"
}

test "it reports on each rule, and writes the stylesheet without the unused ones" with scenarios {
  stdout = """
    used      line 1: nav > a
              site/index.html:2:7 <a id="home" class="big link">
    removed   line 2: .gone
    used      line 4: td, .gone
              site/more/table.html:1:8 <td>
    kept      line 7: p:frob
              not understood: "p:frob"
    4 rules, 2 pages: 2 used, 0 possible, 1 kept, 1 removed. 117 bytes down to 96.

    """

  with_site(() => {
    expect run_command("style.css site") == CommandResult { stdout }
    expect run_command("style.css site/index.html site/more -o new.css") == CommandResult { stdout }
    expect read_file("new.css") == css.replace("\n.gone \{ color: red }", "")
    expect read_file("style.css") == css
  })
}

test "a carriage return ends a stylesheet's line" with scenarios {
  stdout = """
    used      line 1: p
              index.html:2:1 <p class="home">
    removed   line 2: .a
    used      line 6: .home
              index.html:2:1 <p class="home">
    3 rules, 1 page: 2 used, 0 possible, 0 kept, 1 removed. 29 bytes down to 24.

    """

  rules = "p\{}\r.a\{}\r\n/* x\ry */\n\r.home\{}\r"
  with_files([("style.css", rules), ("index.html", home)], () => {
    expect run_command("style.css index.html") == CommandResult { stdout }
    expect run_command("style.css index.html --out new.css") == CommandResult { stdout }
    expect read_file("new.css") == "p\{}\r\n/* x\ry */\n\r.home\{}\r"
  })
}

test "nothing is written unless every input can be read" with scenarios {
  with_site(() => {
    write_file("wide.css", [0xff, 0xfe, 'a', 0])
    expect run_command("x.css site -o new.css") == failure("x.css: no such file or folder")
    expect run_command("style.css site x -o new.css") == failure("x: no such file or folder")
    expect run_command("style.css site pictures -o new.css")
      == failure("pictures: there are no pages in this folder")
    expect run_command("wide.css site -o new.css")
      == failure("wide.css: convert this stylesheet to UTF-8 first")
    expect run_command("style.css -o new.css").exit_code == 2
    expect read_file("new.css") is none
  })
}

test "an input is never overwritten" with scenarios {
  input = each("./style.css", "site/more/table.html")
  with_site(() => {
    before = read_file(input.trim_prefix("./"))
    expect run_command("style.css site -o {input}") == failure("--out names one of the input files")
    expect read_file(input.trim_prefix("./")) == before
  })
}

test "whatever fails, the output is the old one or the new one" with scenarios {
  with_site(() => {
    write_file("new.css", "old")
    scenarios.check_all_or_nothing("style.css site -o new.css")
  })
}

// It reads every page as empty, and gives up on one.
type FussyParser {}

FussyParser is HtmlParser {
  fn read_events(self, page: [u8], _is_xml: Bool, _with_scripts: Bool) -> List<Event> {
    if page == "odd" { fail glue.LibraryError { message: "no" } }
    []
  }

  fn decode_script(self, script: [u8]) -> Text { script.utf8_lossy() }
}

test "a page that html.parser gives up on stops the run"
    with scenarios, HtmlParser = FussyParser {} {
  with_site(() => {
    write_file("site/z.html", "odd")
    result = run_command("style.css site -o new.css")
    expect result.exit_code == 1 and result.stdout == "" and read_file("new.css") is none
    expect result.stderr.starts_with(
      "unused-styles: site/z.html: html.parser couldn't read this page"
    )
  })
}
