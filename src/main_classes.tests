// Runs main to test the lists of classes that scripts add.
import server/scenarios { CommandResult, read_file, run_command, write_file }
import ./main { failure, home, unusable_class, with_files, with_site }

test "classes that scripts add can be listed in an option or a file" with scenarios {
  stdout = """
    possible  line 1: nav.a .b.c:hover
              could match site/index.html:2:7 <a id="home" class="big link">
    removed   line 1: .d
    2 rules, 2 pages: 0 used, 1 possible, 0 kept, 1 removed. 22 bytes down to 18.

    """

  with_site(() => {
    write_file("js.css", `nav.a .b.c:hover{}.d{}`)
    write_file("list", "b\nc\n")
    expect run_command("js.css site -c a,b --classes c") == CommandResult { stdout }
    expect run_command("js.css site -c a --classes-file list") == CommandResult { stdout }
    expect run_command("js.css site --classes-file x") == failure("x: no such file or folder")
    expect run_command("js.css site --classes-file list -o list")
      == failure("--out names one of the input files")
  })
}

test "a list of classes in JSON, or written as selectors, stops the run" with scenarios {
  (option, place, name) = each(
    ("--classes-file keep.json", "keep.json", `["menu"`),
    (`--classes 'open,sm\:flex'`, "--classes", `sm\:flex`),
    ("--classes .Open.active", "--classes", ".Open.active"),
  )
  with_files([("style.css", `.menu{}.open{}.active{}.sm\:flex{}`), ("index.html", home)], () => {
    write_file("keep.json", "[\"menu\", \"active\"]\n")
    expect run_command("style.css index.html {option} --out new.css") == unusable_class(place, name)
    expect read_file("new.css") is none
  })
}

table Class | text: Str              | selector: Str {
  plain     | "open"                 | ".open"
  colon     | "sm:flex"              | `.sm\:flex`
  dot       | "w-1.5"                | `.w-1\.5`
  quotes    | "before:content-['']"  | `.before\:content-\[\'\'\]`
  brackets  | "[&>a,b]:grid-[1,'a']" | `.\[\&\>a\,b\]\:grid-\[1\,\'a\'\]`
}

// The ways in which someone might write a list. Only the plain ones have to work.
table Notation | start: Str   | before: Str | after: Str | between: Str | end: Str | is_plain: Bool {
  spaces       | ""           | ""          | ""         | " "          | ""       | true
  commas       | ""           | ""          | ""         | ","          | "\n"     | true
  dots         | ""           | "."         | ""         | ","          | ""       | false
  compound     | ""           | "."         | ""         | ""           | ""       | false
  quoted       | ""           | `"`         | `"`        | ","          | ""       | false
  json         | "["          | `"`         | `"`        | ","          | "]"      | false
  spaced_json  | "["          | `"`         | `"`        | ", "         | "]"      | false
  python       | "["          | "'"         | "'"        | ", "         | "]"      | false
  javascript   | "keep = [\n" | "'"         | "'"        | ",\n"        | "\n];"   | false
}

test "however a list is written, it saves each of its classes or stops the run" (
  classes: List<Class>,
  notation: Notation,
  is_escaped: Bool,
) with scenarios {
  set_time_limit(120s)
  names = classes.map(class => if is_escaped { class.selector[1..] } else { class.text })
  entries = names.map(name => "{notation.before}{name}{notation.after}")
  list = "{notation.start}{entries.join(notation.between)}{notation.end}"
  rules = classes.map(class => "{class.selector}\{}").join("")
  with_files([("style.css", rules), ("index.html", home), ("list", list)], () => {
    result = run_command("style.css index.html --classes-file list --out new.css")
    if result.exit_code == 0 or (notation.is_plain and not is_escaped) {
      expect read_file("new.css") == rules
    } else {
      expect result.exit_code == 1 and result.stderr.ends_with("in a class attribute\n")
      expect read_file("new.css") is none
    }
  })
}
