// Runs main to test the verdicts on rules that a visitor could make match, or that can't be judged.
import server/scenarios { CommandResult, run_command, write_file }
import ./main { with_files, with_site }

test "a rule for text that a search reveals is possible" with scenarios {
  rules = ".faq:not([hidden]) p\{}\n.faq[hidden]\{}\n.draft:not([hidden])\{}\n"
  faq = """
    <!doctype html>
    <div class=faq hidden=Until-Found>
    <p>Yes</p>
    </div>
    <div class=draft hidden>No</div>

    """

  stdout = """
    possible  line 1: .faq:not([hidden]) p
              could match faq.html:3:1 <p>
    used      line 2: .faq[hidden]
              faq.html:2:1 <div class="faq">
    removed   line 3: .draft:not([hidden])
    3 rules, 1 page: 1 used, 1 possible, 0 kept, 1 removed. 61 bytes down to 38.

    """

  with_files([("style.css", rules), ("faq.html", faq)], () => {
    expect run_command("style.css faq.html") == CommandResult { stdout }
  })
}

test "a rule that typing or deleting could make match is possible" with scenarios {
  rules = """
    .new:not(:empty)\{}
    .new:empty\{}
    .note:empty::before, .old\{}
    .note p:empty\{}
    .fixed:not(:empty)\{}
    .new b\{}

    """

  page = """
    <!doctype html>
    <div class=new contenteditable></div>
    <div class=note contenteditable=plaintext-only>
    <p>Hi</p></div>
    <div class=fixed contenteditable=FALSE></div>

    """

  stdout = """
    possible  line 1: .new:not(:empty)
              could match index.html:2:1 <div class="new">
    used      line 2: .new:empty
              index.html:2:1 <div class="new">
    possible  line 3: .note:empty::before, .old
              could match index.html:3:1 <div class="note">
              trimmed: ".old"
    possible  line 4: .note p:empty
              could match index.html:4:1 <p>
    removed   line 5: .fixed:not(:empty)
    removed   line 6: .new b
    6 rules, 1 page: 1 used, 3 possible, 0 kept, 2 removed. 106 bytes down to 70.

    """

  with_files([("style.css", rules), ("index.html", page)], () => {
    expect run_command("style.css index.html --trim") == CommandResult { stdout }
  })
}

test "a rule stays that could match in a template, in quirks mode or by an implied tag"
    with scenarios {
  rules = """
    .row\{}
    ul > .row\{}
    ol > .row\{}
    .note\{}
    tbody > tr > td\{}

    """

  files: List<(Str, Str)> = [
    ("style.css", rules),
    ("site/list.html", "<!doctype html>\n<ul></ul>\n<template><li class=row></li></template>\n"),
    ("site/old.html", "<p class=Note>Hi</p>\n<table><tr><td>1</table>\n"),
  ]

  stdout = """
    possible  line 1: .row
              could match site/list.html:3:11 <li class="row">
    kept      line 2: ul > .row
              not judged: the structure of site/list.html is uncertain
    removed   line 3: ol > .row
    possible  line 4: .note
              could match site/old.html:1:1 <p class="Note">
    used      line 5: tbody > tr > td
              site/old.html:2:12 <td>
    5 rules, 2 pages: 1 used, 2 possible, 1 kept, 1 removed. 57 bytes down to 45.

    """

  with_files(files, () => {
    expect run_command("style.css site") == CommandResult { stdout }
  })
}

test "it says what it couldn't judge, and why" with scenarios {
  stdout = """
    kept      line 1: i u
              not judged: the structure of odd.html is uncertain
    used      line 1: body
              site/index.html <body> (implied)
              not judged: it has rules nested in it
    removed   line 1: .\u{fffd}
    warning   odd.html:1:4: tags are misnested or left open, so this page's structure is uncertain
    3 rules, 3 pages: 1 used, 0 possible, 1 kept, 1 removed. 20 bytes down to 14.

    """

  with_site(() => {
    write_file("odd.css", "i u\{}body\{a\{}}.\u{202e}\{}")
    write_file("odd.html", "<a><a><u></u><i>")
    expect run_command("odd.css odd.html site") == CommandResult { stdout }
  })
}

test "rules in a condition or a layer are judged, and those in a scope aren't" with scenarios {
  rules = """
    @media print\{.gone\{}}
    @layer base\{.gone\{}}
    @supports (gap:0)\{/* why */.gone\{}}
    @keyframes spin\{to\{}}
    @scope (.card)\{b\{}}
    .gone\{b\{}}

    """

  files: List<(Str, Str)> = [
    ("style.css", rules),
    ("index.html", "<!doctype html>\n<p>Hello</p>\n"),
  ]

  stdout = """
    removed   line 1: .gone
    removed   line 2: .gone
    removed   line 3: .gone
    kept      line 5: @scope (.card)
              not judged: this at-rule isn't understood
    kept      line 6: .gone
              not judged: it has rules nested in it
    5 rules, 1 page: 0 used, 0 possible, 2 kept, 3 removed. 132 bytes down to 97.

    """

  with_files(files, () => {
    expect run_command("style.css index.html") == CommandResult { stdout }
  })
}

test "a name in a stylesheet that declares GB2312 isn't understood" with scenarios {
  // In GB2312, the bytes of Ŀ¼ spell 目录.
  rules = """
    @charset "gb2312";
    .Ŀ¼ \{}
    p, .Ŀ¼, .old \{}
    .\\76EE\\5F55 \{}
    .gone \{}

    """

  stdout = """
    kept      line 2: .Ŀ¼
              not understood: ".Ŀ¼"
    possible  line 3: p, .Ŀ¼, .old
              index.html:2:1 <p class="目录">
              not understood: ".Ŀ¼"
              trimmed: ".old"
    used      line 4: .\\76EE\\5F55
              index.html:2:1 <p class="目录">
    removed   line 5: .gone
    4 rules, 1 page: 1 used, 1 possible, 1 kept, 1 removed. 70 bytes down to 55.

    """

  page = "<!doctype html>\n<p class=\"目录\">Hello</p>\n"
  with_files([("style.css", rules), ("index.html", page)], () => {
    expect run_command("style.css index.html --trim") == CommandResult { stdout }
  })
}

test "a byte order mark overrules a @charset" with scenarios {
  files: List<(Str, Str)> = [
    ("style.css", "\u{feff}@charset \"gb2312\";\n.目录, .标题\{}\n.标题\{}\n"),
    ("index.html", "<!doctype html>\n<p class=\"目录\">Hello</p>\n"),
  ]

  stdout = """
    used      line 2: .目录, .标题
              index.html:2:1 <p class="目录">
              trimmed: ".标题"
    removed   line 3: .标题
    2 rules, 1 page: 1 used, 0 possible, 0 kept, 1 removed. 51 bytes down to 32.

    """

  with_files(files, () => {
    expect run_command("style.css index.html --trim") == CommandResult { stdout }
  })
}
