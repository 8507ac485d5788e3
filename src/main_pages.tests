// Runs main to test which files are pages, which stop the run, and which are listed as skipped.
import server/scenarios { CommandResult, read_file, run_command, write_file }
import ./main { Packing, Subfolder, home, not_a_page, packed_page, with_files }

test "a page is read though a notice is above its doctype, and a script isn't" with scenarios {
  files: List<(Str, Str)> = [
    ("style.css", ".home\{}\n.cart\{}\n.gone\{}\n"),
    ("site/index.html", home),
    ("site/index.html.gz", "packed"),
    ("site/index.html.br", "packed"),
    ("site/cart.php", "Notice: Undefined index: q\n<!DOCTYPE html>\n<p class=cart>Empty</p>\n"),
    ("site/app.js", "frame.write('<!doctype html><p class=gone>')\n"),
    ("site/app.js.gz", "packed"),
  ]

  stdout = """
    used      line 1: .home
              site/index.html:2:1 <p class="home">
    used      line 2: .cart
              site/cart.php:3:1 <p class="cart">
    removed   line 3: .gone
    3 rules, 2 pages: 2 used, 0 possible, 0 kept, 1 removed. 24 bytes down to 16.

    """

  with_files(files, () => {
    expect run_command("style.css site") == CommandResult { stdout }
  })
}

test "a query that holds a slash can follow a page's name, but not a script's" with scenarios {
  files: List<(Str, Str)> = [
    ("style.css", ".next\{}\n.load\{}\n.below\{}\n.view\{}\n"),
    ("site/index.html", "<!doctype html>\n<p>Hello</p>\n"),
    ("site/list.html?next=/a", "Go <b class=next>on</b>\n"),
    ("site/load.php?file=a.js", "show('load');\n"),
    ("site/c.js?v/d", "show('below');\n"),
    ("site/view.php?file=a.png", "Notice\n<!doctype html>\n<p class=view>Hi</p>\n"),
  ]

  stdout = """
    used      line 1: .next
              site/list.html?next=/a:1:4 <b class="next">
    kept      line 2: .load
              not judged: site/load.php?file=a.js:1 mentions "load"
    removed   line 3: .below
    used      line 4: .view
              site/view.php?file=a.png:3:1 <p class="view">
    skipped   site/c.js?v/d: not taken for a page
    skipped   site/load.php?file=a.js: not taken for a page
    4 rules, 3 pages: 2 used, 0 possible, 1 kept, 1 removed. 33 bytes down to 24.

    """

  with_files(files, () => {
    expect run_command("style.css site --scripts") == CommandResult { stdout }
  })
}

test "markup can be named as a page, and plain classes can be listed" with scenarios {
  rules = """
    .bar\{}
    .logo\{}
    .cart\{}
    .plain\{}
    .w-1\\.5\{}
    .open\{}
    .before\\:content-\\[\\'\\'\\]\{}
    .w-1\{}

    """

  files: List<(Str, Str)> = [
    ("style.css", rules),
    ("nav.inc", "\n  <nav class=bar></nav>\n"),
    ("logo.svg", "<svg class=\"logo\"></svg>\n"),
    ("cart.php", "Notice: Undefined index: q\n<!DOCTYPE html>\n<p class=cart>Empty</p>\n"),
    ("plain.html", "Hello\n<b class=plain>you</b>\n"),
  ]

  stdout = """
    used      line 1: .bar
              nav.inc:2:3 <nav class="bar">
    used      line 2: .logo
              logo.svg:1:1 <svg class="logo">
    used      line 3: .cart
              cart.php:3:1 <p class="cart">
    used      line 4: .plain
              plain.html:2:1 <b class="plain">
    possible  line 5: .w-1\\.5
              could match nav.inc <html> (implied)
    possible  line 6: .open
              could match nav.inc <html> (implied)
    possible  line 7: .before\\:content-\\[\\'\\'\\]
              could match nav.inc <html> (implied)
    removed   line 8: .w-1
    8 rules, 4 pages: 4 used, 3 possible, 0 kept, 1 removed. 85 bytes down to 78.

    """

  classes = `--classes "w-1.5,.open,before:content-['']"`
  with_files(files, () => {
    expect run_command("style.css nav.inc logo.svg cart.php plain.html {classes}")
      == CommandResult { stdout }
  })
}

test "a script, a list, a stylesheet or a zip file that's named as a page stops the run"
    with scenarios {
  files: List<(Str, Str)> = [
    ("style.css", ".open\{}\n.active\{}\n"),
    ("site/index.html", home),
    ("site/js/a.js", "show('open');\n"),
    ("site/js/tabs.js", "if (a <b) show('active');\n"),
    ("a.txt", "open\n"),
    ("b.txt", "active\n"),
    ("print.css", "p\{}\n"),
    ("site.zip", "PK\x03\x04index.html<!doctype html><p class=open>"),
  ]

  (before, name) = each(
    ("site --scripts-file site/js/a.js", "site/js/tabs.js"),
    ("site --classes-file a.txt", "b.txt"),
    ("", "print.css"),
    ("", "site.zip"),
  )
  with_files(files, () => {
    expect run_command("style.css {before} {name} --out new.css") == not_a_page(name)
    expect read_file("new.css") is none
  })
}

const archive = """
  From: <Saved by Blink>\r
  MIME-Version: 1.0\r
  Content-Type: multipart/related; boundary="x"\r
  \r
  --x\r
  Content-Type: text/html\r
  Content-Transfer-Encoding: quoted-printable\r
  \r
  <!DOCTYPE html><nav class=3D"menu"></nav>\r
  --x--\r

  """

test "an archive that's named stops the run" with scenarios {
  with_files([("style.css", ".menu\{}\n"), ("saved.mhtml", archive)], () => {
    expect run_command("style.css saved.mhtml --out new.css") == packed_page("saved.mhtml")
    expect read_file("new.css") is none
  })
}

test "an archive or a packed page in a folder stops the run" with scenarios {
  (name, contents) = each(("site/states/OPEN.MHT", archive), ("site/archive/old.html.gz", "packed"))
  with_files([("style.css", ".home\{}\n.menu\{}\n.old\{}\n"), (name, contents)], () => {
    write_file("site/index.html", home)
    write_file("site/old.html", home)
    expect run_command("style.css site --out new.css") == packed_page(name)
    expect read_file("new.css") is none
  })
}

test "a packed page or an archive with a query stops the run" with scenarios {
  (name, contents) = each(("site/list.html?p=2.br", "packed"), ("site/x.mhtml?dl=1", archive))
  files = [("style.css", ".home\{}\n.pager\{}\n"), ("site/index.html", home), (name, contents)]
  with_files(files, () => {
    expect run_command("style.css site --out new.css") == packed_page(name)
    expect read_file("new.css") is none
  })
}

test "a packed copy with a query is passed over, and a page whose query ends in .gz is read"
    with scenarios {
  files: List<(Str, Str)> = [
    ("style.css", ".pager\{}\n.get\{}\n.gone\{}\n"),
    ("site/list.html?p=2", "<!doctype html>\n<p class=pager>2</p>\n"),
    ("site/list.html?p=2.gz", "packed"),
    ("site/list.html.br?p=2", "packed"),
    ("site/get.html?f=a.tar.gz", "<!doctype html>\n<p class=get>Download</p>\n"),
  ]

  stdout = """
    used      line 1: .pager
              site/list.html?p=2:2:1 <p class="pager">
    used      line 2: .get
              site/get.html?f=a.tar.gz:2:1 <p class="get">
    removed   line 3: .gone
    3 rules, 2 pages: 2 used, 0 possible, 0 kept, 1 removed. 24 bytes down to 16.

    """

  with_files(files, () => {
    expect run_command("style.css site") == CommandResult { stdout }
    write_file("site/list.html?p=2.gz", [0x1f, 0x8b, 8, 0])
    expect run_command("style.css site") == CommandResult { stdout }
  })
}

const mixed_site: List<(Str, Str)> = [
  ("style.css", ".home\{}\n.bar\{}\n"),
  ("site/index.html", home),
  ("site/nav.inc", "<nav class=bar></nav>\n"),
  ("site/robots.txt", "User-agent: *\n"),
  ("site/classes.txt", "open\n"),
  ("site/data.csv.gz", "packed"),
  ("site/logo.png", "picture"),
  ("site/font.woff?v=3", "font"),
  ("site/.htaccess", "Options -Indexes\n"),
  ("site/.cache/entry", "x\n"),
  ("site/odd.xhtml", "<html><body></body></html>\n"),
]

const xhtml_warning = "warning   site/odd.xhtml:1:1: XHTML can be read as XML or as HTML, "
  + "so this page's structure is uncertain"

test "a folder's files that aren't taken for pages are listed" with scenarios {
  stdout = """
    used      line 1: .home
              site/index.html:2:1 <p class="home">
    removed   line 2: .bar
    {xhtml_warning}
    skipped   site/classes.txt: not taken for a page
    skipped   site/data.csv.gz: not taken for a page
    skipped   site/nav.inc: not taken for a page
    skipped   site/robots.txt: not taken for a page
    2 rules, 2 pages: 1 used, 0 possible, 0 kept, 1 removed. 15 bytes down to 8.

    """

  with_files(mixed_site, () => {
    expect run_command("style.css site") == CommandResult { stdout }
  })
}

test "a file that the command line names isn't listed as skipped" with scenarios {
  stdout = """
    used      line 1: .home
              site/index.html:2:1 <p class="home">
    used      line 2: .bar
              ./site/nav.inc:1:1 <nav class="bar">
    {xhtml_warning}
    skipped   site/data.csv.gz: not taken for a page
    skipped   site/robots.txt: not taken for a page
    2 rules, 3 pages: 2 used, 0 possible, 0 kept, 0 removed. 15 bytes down to 15.

    """

  with_files(mixed_site, () => {
    expect run_command("style.css site ./site/nav.inc --classes-file site/classes.txt")
      == CommandResult { stdout }
  })
}

test "the stylesheet and the output aren't listed, and other names are safe to show"
    with scenarios {
  stdout = """
    skipped   site/b\u{fffd}\u{fffd}.inc: not taken for a page
    skipped   more/a.inc: not taken for a page
    0 rules, 2 pages: 0 used, 0 possible, 0 kept, 0 removed. 0 bytes down to 0.

    """

  names = ["site/a.html", "site/b\n\x1b.inc", "site/style", "site/new", "more/a.html", "more/a.inc"]
  with_files(names.map(name => (name, "")), () => {
    expect run_command("site/style site/ more -o more/../site/new") == CommandResult { stdout }
  })
}

// A folder is generated from parts, so that each file's fate is known without reading its name.
data SavedFile { subfolder: Subfolder, base: BaseName, packing: Packing, body: Body, use: Use }

table BaseName | text: Str {
  page         | "a.html"
  archive      | "a.mht"
  script       | "a.js"
  font         | "a.WOFF?v=3"
  include      | "nav.inc"
  program      | "view.php?file=a.png"
  bare         | "css"
  dotted       | ".env"
}

table Body | text: Str {
  fragment | "<nav"
  document | "<!doctype html><nav"
  notice   | "Notice\n<!doctype html><nav"
}

// What the command line names the file as.
type Use = nothing | page | classes

fn SavedFile.original(self) -> Text { ".site/{@subfolder.text}{@base.text}" }
fn SavedFile.name(self) -> Text { @original() + @packing.text }
fn SavedFile.is_asset(self) -> Bool { @base is :script | :font }

fn SavedFile.is_copy(self, files: [SavedFile]) -> Bool {
  @packing is not :plain and files.any(other => other.name() == @original())
}

fn SavedFile.is_packed_page(self, files: [SavedFile]) -> Bool {
  if @packing is :plain { return @base is :archive }
  @base is :page and (@use is :page or not @is_copy(files))
}

fn SavedFile.stops_run(self, files: [SavedFile]) -> Bool {
  @is_packed_page(files) or (@use is :page and not @is_read())
}

fn SavedFile.refusals(self, files: [SavedFile]) -> List<CommandResult> {
  if not @is_packed_page(files) { return [not_a_page("./{@name()}")] }
  [packed_page(@name()), packed_page("./{@name()}")]
}

fn SavedFile.is_read(self) -> Bool {
  (@use is :page and @body is :fragment)
    or (@base is :page and @packing is :plain)
    or @body is :document
    or (@body is :notice and not @is_asset())
}

fn SavedFile.is_left_out(self, files: [SavedFile]) -> Bool {
  @is_asset() or @is_copy(files) or @subfolder.is_dotted or @base is :dotted or @use is not :nothing
}

// Returns the arguments that name the files. Each file has an id of its own, with a rule.
fn save_files(files: [SavedFile]) -> Text {
  var arguments = ".site", rules = ""
  for at, file in files {
    write_file(file.name(), "{file.body.text} id=f{at}></nav>")
    rules.add("#f{at}\{}")
    match file.use {
      :nothing => {}
      :page => arguments.add(" './{file.name()}'")
      :classes => arguments.add(" --classes-file './{file.name()}'")
    }
  }

  write_file("style.css", rules)
  arguments
}

fn check_folder(files: [SavedFile]) {
  result = run_command("style.css {save_files(files)} --out new.css")
  stoppers = files.filter(file => file.stops_run(files))
  if not stoppers.is_empty() {
    expect stoppers.any(file => file.refusals(files).has(result))
    expect read_file("new.css") is none
    return
  }

  var survivors = "", skipped = List<Text>()
  for at, file in files {
    if file.is_read() {
      survivors.add("#f{at}\{}")
    } else if not file.is_left_out(files) {
      skipped.push("skipped   {file.name()}: not taken for a page")
    }
  }

  expect result.exit_code == 0 and read_file("new.css") == survivors
  expect result.stdout.lines().filter(line => line.starts_with("skipped")).join("\n")
    == skipped.join("\n")
}

test "each file in a folder is read, stops the run, is listed, or is of a kind that's left out" (
  drawn: List<SavedFile>,
) with scenarios {
  set_time_limit(120s)
  files = Map.of(drawn, file => (file.name(), file)).values().sorted_by(file => file.name())

  // Most large folders are refused, so each is also tried without the files that stop the run.
  saved = if each(false, true) { files.filter(file => not file.stops_run(files)) } else { files }
  with_files([(".site/index.html", home)], () => check_folder(saved))
}
