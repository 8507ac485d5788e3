// These tests run the real main, with the real Python, on a simulated machine.
import glue
import server/scenarios { CommandResult, read_file, run_command, write_file }
import ./html_events { Event, HtmlParser }

pub fn with_files(files: [(Str, Str)], scene: fn()) {
  scenarios.run(main, autostart: false, files: files.map(x => (x.0, x.1.bytes)), scene)
}

pub fn failure(message: Str) -> CommandResult {
  CommandResult { exit_code: 1, stderr: "unused-styles: {message}\n" }
}

pub fn packed_page(name: Str) -> CommandResult {
  failure("{name}: this page is archived or packed, so save or unpack it as HTML")
}

pub fn not_a_page(name: Str) -> CommandResult {
  failure(
    "{name}: this doesn't begin with a tag, and a page in any other form needs a name ending in .html"
  )
}

pub fn packed_script(name: Str) -> CommandResult {
  failure("{name}: this script can't be read: it's packed, so unpack it first")
}

fn unusable_class(place: Str, name: Str) -> CommandResult {
  failure("{place}: {name} isn't a plain name, so list names as they'd be in a class attribute")
}

pub const home = "<!doctype html>\n<p class=home>Hello</p>\n"

const css = """
  nav > a \{ color: blue }
  .gone \{ color: red }
  @media print \{
    td,
    .gone \{ color: black }
  }
  p:frob \{ color: green }

  """

pub fn with_site(scene: fn()) {
  files = [
    ("style.css", css),
    ("site/index.html", "<!doctype html>\n<nav> <a id=home class='big  link'></a></nav>"),
    ("site/more/table.html", "<table><td>"),
    ("pictures/a.png", ""),
  ]

  with_files(files, scene)
}

// Generated folders of pages and of scripts share these parts of a file's name.
pub table Subfolder | text: Str | is_dotted: Bool {
  top               | ""        | false
  below             | "v1.js/"  | false
  dotted            | "a/.b/c/" | true
}

pub table Packing | text: Str {
  plain           | ""
  gzip            | ".gz"
  brotli          | ".BR"
}

test "it reports on each rule, and writes the stylesheet without the unused ones" with scenarios {
  stdout = """
    used      line 1: nav > a
              site/index.html:2:7 <a id="home" class="big link">
    removed   line 2: .gone
    used      line 4: td, .gone
              site/more/table.html:1:8 <td>
    kept      line 7: p:frob
              not understood: "p:frob"
    4 rules, 2 pages: 2 used, 0 possible, 1 kept, 1 removed. 117 bytes down to 96.

    """

  with_site(() => {
    expect run_command("style.css site") == CommandResult { stdout }
    expect run_command("style.css site/index.html site/more -o new.css") == CommandResult { stdout }
    expect read_file("new.css") == css.replace("\n.gone \{ color: red }", "")
    expect read_file("style.css") == css
  })
}

test "it says what it couldn't judge, and why" with scenarios {
  stdout = """
    kept      line 1: i u
              not judged: the structure of odd.html is uncertain
    used      line 1: body
              site/index.html <body> (implied)
              not judged: it has rules nested in it
    removed   line 1: .\u{fffd}
    warning   odd.html:1:4: tags are misnested or left open, so this page's structure is uncertain
    3 rules, 3 pages: 1 used, 0 possible, 1 kept, 1 removed. 20 bytes down to 14.

    """

  with_site(() => {
    write_file("odd.css", "i u\{}body\{a\{}}.\u{202e}\{}")
    write_file("odd.html", "<a><a><u></u><i>")
    expect run_command("odd.css odd.html site") == CommandResult { stdout }
  })
}

test "nothing is written unless every input can be read" with scenarios {
  with_site(() => {
    write_file("wide.css", [0xff, 0xfe, 'a', 0])
    expect run_command("x.css site -o new.css") == failure("x.css: no such file or folder")
    expect run_command("style.css site x -o new.css") == failure("x: no such file or folder")
    expect run_command("style.css site pictures -o new.css")
      == failure("pictures: there are no pages in this folder")
    expect run_command("wide.css site -o new.css")
      == failure("wide.css: convert this stylesheet to UTF-8 first")
    expect run_command("style.css -o new.css").exit_code == 2
    expect read_file("new.css") is none
  })
}

test "an input is never overwritten" with scenarios {
  input = each("./style.css", "site/more/table.html")
  with_site(() => {
    before = read_file(input.trim_prefix("./"))
    expect run_command("style.css site -o {input}") == failure("--out names one of the input files")
    expect read_file(input.trim_prefix("./")) == before
  })
}

test "whatever fails, the output is the old one or the new one" with scenarios {
  with_site(() => {
    write_file("new.css", "old")
    scenarios.check_all_or_nothing("style.css site -o new.css")
  })
}

test "classes that scripts add can be listed in an option or a file" with scenarios {
  stdout = """
    possible  line 1: nav.a .b.c:hover
              could match site/index.html:2:7 <a id="home" class="big link">
    removed   line 1: .d
    2 rules, 2 pages: 0 used, 1 possible, 0 kept, 1 removed. 22 bytes down to 18.

    """

  with_site(() => {
    write_file("js.css", `nav.a .b.c:hover{}.d{}`)
    write_file("list", "b\nc\n")
    expect run_command("js.css site -c a,b --classes c") == CommandResult { stdout }
    expect run_command("js.css site -c a --classes-file list") == CommandResult { stdout }
    expect run_command("js.css site --classes-file x") == failure("x: no such file or folder")
    expect run_command("js.css site --classes-file list -o list")
      == failure("--out names one of the input files")
  })
}

// It reads every page as empty, and gives up on one.
type FussyParser {}

FussyParser is HtmlParser {
  fn read_events(self, page: [u8], _is_xml: Bool, _with_scripts: Bool) -> List<Event> {
    if page == "odd" { fail glue.LibraryError { message: "no" } }
    []
  }

  fn decode_script(self, script: [u8]) -> Text { script.utf8_lossy() }
}

test "a page that html.parser gives up on stops the run"
    with scenarios, HtmlParser = FussyParser {} {
  with_site(() => {
    write_file("site/z.html", "odd")
    result = run_command("style.css site -o new.css")
    expect result.exit_code == 1 and result.stdout == "" and read_file("new.css") is none
    expect result.stderr.starts_with(
      "unused-styles: site/z.html: html.parser couldn't read this page"
    )
  })
}

test "a rule for text that a search reveals is possible" with scenarios {
  rules = ".faq:not([hidden]) p\{}\n.faq[hidden]\{}\n.draft:not([hidden])\{}\n"
  faq = """
    <!doctype html>
    <div class=faq hidden=Until-Found>
    <p>Yes</p>
    </div>
    <div class=draft hidden>No</div>

    """

  stdout = """
    possible  line 1: .faq:not([hidden]) p
              could match faq.html:3:1 <p>
    used      line 2: .faq[hidden]
              faq.html:2:1 <div class="faq">
    removed   line 3: .draft:not([hidden])
    3 rules, 1 page: 1 used, 1 possible, 0 kept, 1 removed. 61 bytes down to 38.

    """

  with_files([("style.css", rules), ("faq.html", faq)], () => {
    expect run_command("style.css faq.html") == CommandResult { stdout }
  })
}

test "a carriage return ends a stylesheet's line" with scenarios {
  stdout = """
    used      line 1: p
              index.html:2:1 <p class="home">
    removed   line 2: .a
    used      line 6: .home
              index.html:2:1 <p class="home">
    3 rules, 1 page: 2 used, 0 possible, 0 kept, 1 removed. 29 bytes down to 24.

    """

  rules = "p\{}\r.a\{}\r\n/* x\ry */\n\r.home\{}\r"
  with_files([("style.css", rules), ("index.html", home)], () => {
    expect run_command("style.css index.html") == CommandResult { stdout }
    expect run_command("style.css index.html --out new.css") == CommandResult { stdout }
    expect read_file("new.css") == "p\{}\r\n/* x\ry */\n\r.home\{}\r"
  })
}

test "a list of classes in JSON, or written as selectors, stops the run" with scenarios {
  (option, place, name) = each(
    ("--classes-file keep.json", "keep.json", `["menu"`),
    (`--classes 'open,sm\:flex'`, "--classes", `sm\:flex`),
    ("--classes .Open.active", "--classes", ".Open.active"),
  )
  with_files([("style.css", `.menu{}.open{}.active{}.sm\:flex{}`), ("index.html", home)], () => {
    write_file("keep.json", "[\"menu\", \"active\"]\n")
    expect run_command("style.css index.html {option} --out new.css") == unusable_class(place, name)
    expect read_file("new.css") is none
  })
}

table Class | text: Str              | selector: Str {
  plain     | "open"                 | ".open"
  colon     | "sm:flex"              | `.sm\:flex`
  dot       | "w-1.5"                | `.w-1\.5`
  quotes    | "before:content-['']"  | `.before\:content-\[\'\'\]`
  brackets  | "[&>a,b]:grid-[1,'a']" | `.\[\&\>a\,b\]\:grid-\[1\,\'a\'\]`
}

// The ways in which someone might write a list. Only the plain ones have to work.
table Notation | start: Str   | before: Str | after: Str | between: Str | end: Str | is_plain: Bool {
  spaces       | ""           | ""          | ""         | " "          | ""       | true
  commas       | ""           | ""          | ""         | ","          | "\n"     | true
  dots         | ""           | "."         | ""         | ","          | ""       | false
  compound     | ""           | "."         | ""         | ""           | ""       | false
  quoted       | ""           | `"`         | `"`        | ","          | ""       | false
  json         | "["          | `"`         | `"`        | ","          | "]"      | false
  spaced_json  | "["          | `"`         | `"`        | ", "         | "]"      | false
  python       | "["          | "'"         | "'"        | ", "         | "]"      | false
  javascript   | "keep = [\n" | "'"         | "'"        | ",\n"        | "\n];"   | false
}

test "however a list is written, it saves each of its classes or stops the run" (
  classes: List<Class>,
  notation: Notation,
  is_escaped: Bool,
) with scenarios {
  set_time_limit(120s)
  names = classes.map(class => if is_escaped { class.selector[1..] } else { class.text })
  entries = names.map(name => "{notation.before}{name}{notation.after}")
  list = "{notation.start}{entries.join(notation.between)}{notation.end}"
  rules = classes.map(class => "{class.selector}\{}").join("")
  with_files([("style.css", rules), ("index.html", home), ("list", list)], () => {
    result = run_command("style.css index.html --classes-file list --out new.css")
    if result.exit_code == 0 or (notation.is_plain and not is_escaped) {
      expect read_file("new.css") == rules
    } else {
      expect result.exit_code == 1 and result.stderr.ends_with("in a class attribute\n")
      expect read_file("new.css") is none
    }
  })
}

test "a rule that typing or deleting could make match is possible" with scenarios {
  rules = """
    .new:not(:empty)\{}
    .new:empty\{}
    .note:empty::before, .old\{}
    .note p:empty\{}
    .fixed:not(:empty)\{}
    .new b\{}

    """

  page = """
    <!doctype html>
    <div class=new contenteditable></div>
    <div class=note contenteditable=plaintext-only>
    <p>Hi</p></div>
    <div class=fixed contenteditable=FALSE></div>

    """

  stdout = """
    possible  line 1: .new:not(:empty)
              could match index.html:2:1 <div class="new">
    used      line 2: .new:empty
              index.html:2:1 <div class="new">
    possible  line 3: .note:empty::before, .old
              could match index.html:3:1 <div class="note">
              trimmed: ".old"
    possible  line 4: .note p:empty
              could match index.html:4:1 <p>
    removed   line 5: .fixed:not(:empty)
    removed   line 6: .new b
    6 rules, 1 page: 1 used, 3 possible, 0 kept, 2 removed. 106 bytes down to 70.

    """

  with_files([("style.css", rules), ("index.html", page)], () => {
    expect run_command("style.css index.html --trim") == CommandResult { stdout }
  })
}

test "a name in a stylesheet that declares GB2312 isn't understood" with scenarios {
  // In GB2312, the bytes of Ŀ¼ spell 目录.
  rules = """
    @charset "gb2312";
    .Ŀ¼ \{}
    p, .Ŀ¼, .old \{}
    .\\76EE\\5F55 \{}
    .gone \{}

    """

  stdout = """
    kept      line 2: .Ŀ¼
              not understood: ".Ŀ¼"
    possible  line 3: p, .Ŀ¼, .old
              index.html:2:1 <p class="目录">
              not understood: ".Ŀ¼"
              trimmed: ".old"
    used      line 4: .\\76EE\\5F55
              index.html:2:1 <p class="目录">
    removed   line 5: .gone
    4 rules, 1 page: 1 used, 1 possible, 1 kept, 1 removed. 70 bytes down to 55.

    """

  page = "<!doctype html>\n<p class=\"目录\">Hello</p>\n"
  with_files([("style.css", rules), ("index.html", page)], () => {
    expect run_command("style.css index.html --trim") == CommandResult { stdout }
  })
}
