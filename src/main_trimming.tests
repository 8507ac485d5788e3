// Runs main to test what --trim writes and reports.
import server/scenarios { CommandResult, read_file, run_command, write_file }
import ./main { with_files }

fn with_shop(rules: Str, scene: fn()) {
  page =
    "<!doctype html>\n<h1>Shop</h1>\n<h2 title=\"a,b\">Cakes</h2>\n<a class=btn href=x>Buy</a>\n"
  with_files([("style.css", rules), ("site/index.html", page)], scene)
}

const lists = """
  h4,h1,  h2 \{ margin: 0 }
  h1,h4,  h2 \{ padding: 0 }
  .btn, .old-btn \{ color: red }
  h2 \{ color: blue }

  """

test "--trim takes dead selectors out of the rules that stay" with scenarios {
  stdout = """
    used      line 1: h4,h1, h2
              site/index.html:2:1 <h1>
              trimmed: "h4"
    used      line 2: h1,h4, h2
              site/index.html:2:1 <h1>
              trimmed: "h4"
    used      line 3: .btn, .old-btn
              site/index.html:4:1 <a class="btn">
              trimmed: ".old-btn"
    used      line 4: h2
              site/index.html:3:1 <h2>
    4 rules, 1 page: 4 used, 0 possible, 0 kept, 0 removed. 100 bytes down to 84.

    """

  with_shop(lists, () => {
    expect run_command("style.css site --trim --out new.css") == CommandResult { stdout }
    expect read_file("new.css")
      == "h1,  h2 \{ margin: 0 }\nh1,  h2 \{ padding: 0 }\n.btn \{ color: red }\nh2 \{ color: blue }\n"
  })
}

test "without --trim, no list is shortened" with scenarios {
  stdout = """
    used      line 1: h4,h1, h2
              site/index.html:2:1 <h1>
    used      line 2: h1,h4, h2
              site/index.html:2:1 <h1>
    used      line 3: .btn, .old-btn
              site/index.html:4:1 <a class="btn">
    used      line 4: h2
              site/index.html:3:1 <h2>
    4 rules, 1 page: 4 used, 0 possible, 0 kept, 0 removed. 100 bytes down to 100.

    """

  with_shop(lists, () => {
    expect run_command("style.css site --out new.css") == CommandResult { stdout }
    expect read_file("new.css") == lists
  })
}

test "a list that runs over several lines is trimmed" with scenarios {
  rules = """
    @media print \{\r
      h5 ,\r
      h6,\r
      h1  ,\r
      h2   >\r
        a,\r
      .btn,\r
      #old\r
      \{ color: black }\r
    }\r

    """

  stdout = """
    used      line 2: h5 , h6, h1 , h2 > a, .btn, #old
              site/index.html:2:1 <h1>
              trimmed: "h5"
              trimmed: "h6"
              trimmed: "h2 > a"
              trimmed: "#old"
    1 rule, 1 page: 1 used, 0 possible, 0 kept, 0 removed. 98 bytes down to 54.

    """

  with_shop(rules, () => {
    expect run_command("style.css site --trim --out new.css") == CommandResult { stdout }
    expect read_file("new.css")
      == "@media print \{\r\n  h1,\r\n  .btn\r\n  \{ color: black }\r\n}\r\n"
  })
}

test "only a rule's own commas divide it, and the new size is given without --out" with scenarios {
  rules = """
    :is(.old, h1), :is(h5, h6)\{order:1}
    [title="b,c"],[title="a,b"]\{order:2}

    """

  stdout = """
    used      line 1: :is(.old, h1), :is(h5, h6)
              site/index.html:2:1 <h1>
              trimmed: ":is(h5, h6)"
    used      line 2: [title="b,c"],[title="a,b"]
              site/index.html:3:1 <h2>
              trimmed: "[title="b,c"]"
    2 rules, 1 page: 2 used, 0 possible, 0 kept, 0 removed. 73 bytes down to 46.

    """

  with_shop(rules, () => {
    expect run_command("style.css site --trim") == CommandResult { stdout }
  })
}

test "a repeat is reported again, and a list with a comment is left whole" with scenarios {
  rules = """
    h1,.old,h1,.old\{order:1}
    h5, h6\{order:2}
    h2, /* legacy */ h5\{order:3}
    /* buttons */ .old, .btn\{/* red */}
    h5, /* legacy */ h6\{order:5}

    """

  stdout = """
    used      line 1: h1,.old,h1,.old
              site/index.html:2:1 <h1>
              trimmed: ".old"
              trimmed: ".old"
    removed   line 2: h5, h6
    used      line 3: h2, /* legacy */ h5
              site/index.html:3:1 <h2>
    used      line 4: .old, .btn
              site/index.html:4:1 <a class="btn">
              trimmed: ".old"
    removed   line 5: h5, /* legacy */ h6
    5 rules, 1 page: 3 used, 0 possible, 0 kept, 2 removed. 135 bytes down to 74.

    """

  with_shop(rules, () => {
    expect run_command("style.css site --trim --out new.css") == CommandResult { stdout }
    expect read_file("new.css")
      == "h1,h1\{order:1}\nh2, /* legacy */ h5\{order:3}\n/* buttons */ .btn\{/* red */}\n"
  })
}

test "a list with nested rules is left whole, even if a misplaced @import is the reason shown"
    with scenarios {
  rules = """
    p, .old\{}
    p, #old\{b\{}}
    .old, .gone\{}
    @import "a.css";
    p, #old\{b\{}}
    .old, .gone\{}

    """

  files: List<(Str, Str)> = [
    ("style.css", rules),
    ("index.html", "<!doctype html>\n<p>Hello</p>\n"),
  ]

  stdout = """
    used      line 1: p, .old
              index.html:2:1 <p>
              not judged: removing it could switch on a misplaced @import, @charset or byte order mark
              trimmed: ".old"
    used      line 2: p, #old
              index.html:2:1 <p>
              not judged: removing it could switch on a misplaced @import, @charset or byte order mark
    kept      line 3: .old, .gone
              not judged: removing it could switch on a misplaced @import, @charset or byte order mark
    used      line 5: p, #old
              index.html:2:1 <p>
              not judged: it has rules nested in it
    removed   line 6: .old, .gone
    5 rules, 1 page: 3 used, 0 possible, 1 kept, 1 removed. 81 bytes down to 61.

    """

  with_files(files, () => {
    expect run_command("style.css index.html --trim") == CommandResult { stdout }
  })
}

test "trimmed selectors come after a rule's other lines, and are safe to show" with scenarios {
  stdout = """
    kept      line 1: .old, :frob, .\u{fffd}
              not understood: ":frob"
              trimmed: ".old"
              trimmed: ".\u{fffd}"
    kept      line 1: .old, .hit, #tip
              not judged: site/app.js:1 mentions "hit"
              trimmed: ".old"
    used      line 1: h1, .hit
              site/index.html:2:1 <h1>
    3 rules, 1 page: 1 used, 0 possible, 2 kept, 0 removed. 47 bytes down to 29.

    """

  with_shop(".old, :frob, .\u{202e}\{}.old, .hit, #tip\{}h1, .hit\{}", () => {
    write_file("site/app.js", "show(hit, tip)")
    expect run_command("style.css site --trim --scripts -o new.css") == CommandResult { stdout }
    expect read_file("new.css") == `:frob{}.hit, #tip{}h1, .hit{}`
  })
}
