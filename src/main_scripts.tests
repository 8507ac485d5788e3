// Runs main to test which scripts are read, in what order, and which stop the run.
import server/scenarios { CommandResult, read_file, run_command, write_file }
import ./main { Packing, Subfolder, failure, home, packed_script, with_files, with_site }

test "scripts that are named are read in order, and aren't listed as skipped" with scenarios {
  files: List<(Str, Str)> = [
    ("style.css", `.home.a.b{}.c{}`),
    ("site/index.html", home),
    ("site/z.vue", "\nuse('b')"),
    ("site/unnamed.js", "use('c')"),
    ("a.js", "use('a', 'b')"),
  ]

  stdout = """
    kept      line 1: .home.a.b
              not judged: a.js:1 mentions "a"
              not judged: ./site/z.vue:2 mentions "b"
    removed   line 1: .c
    2 rules, 1 page: 0 used, 0 possible, 1 kept, 1 removed. 15 bytes down to 11.

    """

  with_files(files, () => {
    expect run_command("style.css site --scripts-file ./site/z.vue --scripts-file a.js -o new.css")
      == CommandResult { stdout }
    expect read_file("new.css") == `.home.a.b{}`
  })
}

const scripted_site: List<(Str, Str)> = [
  (
    "style.css",
    ".lit\{}\n.row\{}\n.both\{}\n.shared\{}\n.tooltip, .prose, .old\{}\n.late\{}\n.cached\{}\n",
  ),
  ("site/index.html", scripted_page),
  ("site/lib/z.MJS", "// one\r// two\r\nuse('shared', 'both', 'late');\n"),
  ("site/main.js?v=3", "use('cached');\n"),
  ("site/widget.vue", "\nuse('both');\n"),
  ("site/lib/z.MJS.gz", "packed"),
]

const scripted_page = """
  <!doctype html>
  <p onclick="this.classList.toggle('lit')" title="tooltip">prose</p>
  <script type="text/template">
  <li class="row both shared">
  </script>
  <!-- <script>show("old")</script> -->

  """

test "a page's own scripts are read after a named one" with scenarios {
  stdout = """
    kept      line 1: .lit
              not judged: site/index.html:2 mentions "lit"
    kept      line 2: .row
              not judged: site/index.html:3 mentions "row"
    kept      line 3: .both
              not judged: site/widget.vue:2 mentions "both"
    kept      line 4: .shared
              not judged: site/index.html:3 mentions "shared"
    removed   line 5: .tooltip, .prose, .old
    removed   line 6: .late
    removed   line 7: .cached
    7 rules, 1 page: 0 used, 0 possible, 4 kept, 3 removed. 75 bytes down to 32.

    """

  with_files(scripted_site, () => {
    expect run_command("style.css site --scripts-file site/widget.vue") == CommandResult { stdout }
    expect run_command("style.css site").stdout.ends_with("7 removed. 75 bytes down to 1.\n")
  })
}

test "named scripts come first, then a folder's, then the pages' own" with scenarios {
  stdout = """
    kept      line 1: .lit
              not judged: site/index.html:2 mentions "lit"
    kept      line 2: .row
              not judged: site/index.html:3 mentions "row"
    kept      line 3: .both
              not judged: site/widget.vue:2 mentions "both"
    kept      line 4: .shared
              not judged: site/lib/z.MJS:3 mentions "shared"
    removed   line 5: .tooltip, .prose, .old
    kept      line 6: .late
              not judged: site/lib/z.MJS:3 mentions "late"
    kept      line 7: .cached
              not judged: site/main.js?v=3:1 mentions "cached"
    7 rules, 1 page: 0 used, 0 possible, 6 kept, 1 removed. 75 bytes down to 50.

    """

  with_files(scripted_site, () => {
    expect run_command("style.css site --scripts --scripts-file site/widget.vue")
      == CommandResult { stdout }
  })
}

test "a named script that can't be read stops the run" with scenarios {
  with_site(() => {
    start = "style.css site -o new.css --scripts-file"
    expect run_command("{start} x.js") == failure("x.js: no such file or folder")
    expect run_command("{start} pictures") == failure("pictures: it's a folder")

    write_file("site/a.js", "")
    for name in ["site/a.js.gz", "a.vue.BR", "a.js.br?v=3", "a.js?v=3.gz"] {
      write_file(name, "packed")
      expect run_command("{start} '{name}'") == packed_script(name)
    }

    write_file("b.js", [0x1f, 0x8b, 8, 0])
    expect run_command("{start} b.js") == failure(
      "b.js: this script can't be read: ValueError: it's compressed with gzip, so unpack it first"
    )
    expect read_file("new.css") is none
  })
}

test "a packed script in a folder stops the run" with scenarios {
  with_files([("style.css", ".menu\{}\n"), ("site/js/menu.js.br", "packed")], () => {
    write_file("site/index.html", "<!doctype html>\n<p>Hello</p>\n")
    expect run_command("style.css site --scripts --out new.css")
      == packed_script("site/js/menu.js.br")
    expect read_file("new.css") is none
  })
}

test "a named script is never overwritten" with scenarios {
  with_site(() => {
    write_file("a.js", "show()")
    expect run_command("style.css site --scripts-file a.js -o site/../a.js")
      == failure("--out names one of the input files")
    expect read_file("a.js") == "show()"
  })
}

test "a folder's script is never overwritten" with scenarios {
  with_files([("style.css", ".menu\{}\n"), ("site/app.js", "show('menu');\n")], () => {
    write_file("site/index.html", "<!doctype html>\n<p>Hello</p>\n")
    expect run_command("style.css site --scripts --out ./site/app.js")
      == failure("--out names one of the input files")
    expect read_file("site/app.js") == "show('menu');\n"
  })
}

// Scripts are generated from parts too. Each mentions an id of its own, and one that all share.
data SavedScript { subfolder: Subfolder, base: ScriptName, packing: Packing, use: ScriptUse }

table ScriptName | text: Str            | query: Str | is_script: Bool {
  plain          | "a.js"               | ""         | true
  module         | "a.MJS"              | ""         | true
  with_query     | "a.js"               | "?v=1.2"   | true
  packed_query   | "b.js?v=3"           | ""         | true
  in_query       | "load.php?file=a.js" | ""         | true
  map            | "a.js.map"           | ""         | false
  json           | "a.json"             | "?js"      | false
  bare           | "js"                 | ""         | false
  below_query    | "c.js?v/d"           | ""         | false
}

table ScriptUse    | start: Str {
  nothing          | ""
  named_as_script  | ""
  named_as_page    | "<nav>"
  begins_like_page | "<p>"
}

fn SavedScript.start(self) -> Text { "site/{@subfolder.text}{@base.text}" }
fn SavedScript.name(self) -> Text { @start() + @packing.text + @base.query }

fn SavedScript.is_found(self, files: [SavedScript]) -> Bool {
  is_copy = @packing is not :plain and files.any(other => other.name() == @start() + @base.query)
  @base.is_script and not is_copy and @use is :nothing | :named_as_script
}

// Returns the scripts that should be read, in order.
fn scripts_to_read(files: [SavedScript], reads_folder: Bool) -> List<SavedScript> {
  found = files.filter(file => reads_folder and file.is_found(files))
  files.filter(file => file.use is :named_as_script) + found.sorted_by(file => file.name())
}

fn check_scripts(files: [SavedScript], reads_folder: Bool) {
  var arguments = if reads_folder { "site --scripts" } else { "site" }, rules = "#all\{}"
  to_read = scripts_to_read(files, reads_folder)
  var places = to_read.first_items(1).map(file => "{file.name()}:1 mentions \"all\"")
  for at, file in files {
    write_file(file.name(), "{file.use.start}f{at}(all)")
    rules.add("#f{at}\{}")
    if to_read.has(file) { places.push("{file.name()}:1 mentions \"f{at}\"") }
    if file.use is :named_as_script { arguments.add(" --scripts-file '{file.name()}'") }
    if file.use is :named_as_page { arguments.add(" './{file.name()}'") }
  }

  write_file("style.css", rules)
  result = run_command("style.css {arguments} --out new.css")
  if to_read.first_where(file => file.packing is not :plain) is some(packed) {
    expect result == packed_script(packed.name()) and read_file("new.css") is none
    return
  }

  expect result.exit_code == 0
  expect result.stdout.lines().filter_map(line => line.cut_text("not judged: ").1).join("\n")
    == places.join("\n")
}

test "just the scripts that the options ask for are read, in order, or the run stops" (
  drawn: List<SavedScript>,
  reads_folder: Bool,
) with scenarios {
  set_time_limit(120s)
  files = Map.of(drawn, file => (file.name(), file)).values()

  // Most large folders are refused, so each is also tried with its packed files beside originals.
  originals = files.map(file => SavedScript { ..file, packing: :plain })
  copies = files.map(file => SavedScript { ..file, use: :nothing })
  saved = Map.of(each(files, copies + originals), file => (file.name(), file)).values()
  with_files([("site/index.html", home)], () => check_scripts(saved, reads_folder))
}
