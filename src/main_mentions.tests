// Runs main to test which rules are kept for the names that scripts mention.
import server/scenarios { CommandResult, read_file, run_command, write_file }
import ./main { with_files }

test "a rule is kept if a script mentions one of its names, and the rest are known" with scenarios {
  rules = """
    .results\{}
    @media print\{
    .results > a.hit\{}
    }
    .results .gone\{}
    .gone, #tip\{}
    ul > a\{}
    .results:empty\{}

    """

  script = """
    const box = document.querySelector('.results');
    for (const a of found) box.append(link(a, 'hit'));
    bubble.id = 'tip'; // gone-for-good, bygone

    """

  stdout = """
    used      line 1: .results
              site/index.html:2:1 <div class="results">
    kept      line 3: .results > a.hit
              not judged: site/app.js:1 mentions "results"
              not judged: site/app.js:2 mentions "hit"
    removed   line 5: .results .gone
    kept      line 6: .gone, #tip
              not judged: site/app.js:3 mentions "tip"
    removed   line 7: ul > a
    kept      line 8: .results:empty
              not judged: site/app.js:1 mentions "results"
    6 rules, 1 page: 1 used, 0 possible, 3 kept, 2 removed. 103 bytes down to 77.

    """

  with_files([("style.css", rules), ("site/app.js", script)], () => {
    write_file(
      "site/index.html",
      "<!doctype html>\n<div class=results>None</div>\n<ul><li><a href=x>X</a></li></ul>\n",
    )
    expect run_command("style.css site --scripts --out new.css") == CommandResult { stdout }
    expect read_file("new.css")
      == rules.replace("\n.results .gone\{}", "").replace("\nul > a\{}", "")
  })
}

test "scripts mention attributes in other spellings, and classes and ids by their starts"
    with scenarios {
  rules = """
    .btn[aria-expanded=true]\{}
    [data-color-scheme=dark] .btn\{}
    .btn[aria-busy]\{}
    [class^=col-]\{}
    .hljs-keyword\{}
    .size-12\{}
    #card__title\{}
    .tab-one\{}
    .md\\:flex\{}
    .js-x\{}

    """

  script = """
    el.ariaExpanded = true;
    root.dataset.colorScheme = choice;
    el.className = "hljs-" + kind;
    el.classList.add(`size-$\{n}`, 'MD:flex');
    el.id = 'card__' + part;
    width = tab-1;

    """

  stdout = """
    kept      line 1: .btn[aria-expanded=true]
              not judged: site/app.js:1 mentions "aria-expanded"
    kept      line 2: [data-color-scheme=dark] .btn
              not judged: site/app.js:2 mentions "data-color-scheme"
    removed   line 3: .btn[aria-busy]
    kept      line 4: [class^=col-]
              not judged: site/app.js:3 mentions "class"
    kept      line 5: .hljs-keyword
              not judged: site/app.js:3 mentions "hljs-keyword"
    kept      line 6: .size-12
              not judged: site/app.js:4 mentions "size-12"
    kept      line 7: #card__title
              not judged: site/app.js:5 mentions "card__title"
    removed   line 8: .tab-one
    kept      line 9: .md\\:flex
              not judged: site/app.js:4 mentions "md:flex"
    removed   line 10: .js-x
    10 rules, 1 page: 0 used, 0 possible, 7 kept, 3 removed. 166 bytes down to 129.

    """

  with_files([("style.css", rules), ("site/app.js", script)], () => {
    write_file("site/index.html", "<!doctype html>\n<p class=btn>Go</p>\n")
    expect run_command("style.css site --scripts") == CommandResult { stdout }
  })
}

test "scripts mention tags in quotes and in markup" with scenarios {
  rules = """
    kbd\{}
    x-bar > span\{}
    table\{}
    mar\{}
    #help kbd\{}
    .help kbd\{}
    .about #help kbd\{}
    kbd.wide\{}
    kbd + kbd\{}

    """

  script = """
    const table = \{};
    box.innerHTML = '<mark>Press</mark> <KBD>S</KBD>';
    document.createElement("x-bar");

    """

  stdout = """
    kept      line 1: kbd
              not judged: site/app.js:2 mentions "kbd"
    kept      line 2: x-bar > span
              not judged: site/app.js:3 mentions "x-bar"
    removed   line 3: table
    removed   line 4: mar
    kept      line 5: #help kbd
              not judged: site/app.js:2 mentions "kbd"
    removed   line 6: .help kbd
    kept      line 7: .about #help kbd
              not judged: site/app.js:2 mentions "kbd"
    kept      line 8: kbd.wide
              not judged: site/app.js:2 mentions "kbd"
    kept      line 9: kbd + kbd
              not judged: site/app.js:2 mentions "kbd"
    9 rules, 2 pages: 0 used, 0 possible, 6 kept, 3 removed. 101 bytes down to 75.

    """

  with_files([("style.css", rules), ("site/app.js", script)], () => {
    write_file("site/about.html", "<!doctype html>\n<p class=about>Us</p>\n")
    write_file("site/index.html", "<!doctype html>\n<div id=help><span>?</span></div>\n")
    expect run_command("style.css site --scripts --classes wide") == CommandResult { stdout }
  })
}

test "an id on a page or a listed class is only known as that kind of name" with scenarios {
  rules = """
    .hit .box\{}
    .hit #box\{}
    .hit box\{}
    .hit.wide\{}
    .hit#wide\{}

    """

  files: List<(Str, Str)> = [
    ("style.css", rules),
    ("site/index.html", "<!doctype html>\n<p id=BOX>Hello</p>\n"),
    ("site/app.js", "show('hit');\n"),
  ]

  stdout = """
    removed   line 1: .hit .box
    kept      line 2: .hit #box
              not judged: site/app.js:1 mentions "hit"
    removed   line 3: .hit box
    kept      line 4: .hit.wide
              not judged: site/app.js:1 mentions "hit"
    removed   line 5: .hit#wide
    5 rules, 1 page: 0 used, 0 possible, 2 kept, 3 removed. 59 bytes down to 25.

    """

  with_files(files, () => {
    expect run_command("style.css site --scripts --classes wide") == CommandResult { stdout }
  })
}

test "names in :not needn't be known, and other verdicts stay as they are" with scenarios {
  rules = """
    .panel:not([hidden])\{}
    .toast:not(.gone)\{}
    :is(.gone, .toast) b\{}
    :where(.gone, .lost) .toast\{}
    .panel:not(.panel)\{}
    .toast:frob\{}
    .panel:hover\{}

    """

  script = """
    el.hidden = false;
    show('toast');

    """

  stdout = """
    kept      line 1: .panel:not([hidden])
              not judged: site/app.js:1 mentions "hidden"
    kept      line 2: .toast:not(.gone)
              not judged: site/app.js:2 mentions "toast"
    kept      line 3: :is(.gone, .toast) b
              not judged: site/app.js:2 mentions "toast"
    removed   line 4: :where(.gone, .lost) .toast
    removed   line 5: .panel:not(.panel)
    kept      line 6: .toast:frob
              not understood: ".toast:frob"
    possible  line 7: .panel:hover
              could match site/index.html:2:1 <div class="panel">
    7 rules, 1 page: 0 used, 1 possible, 4 kept, 2 removed. 146 bytes down to 95.

    """

  with_files([("style.css", rules), ("site/app.js", script)], () => {
    write_file("site/index.html", "<!doctype html>\n<div class=panel hidden><b>Hi</b></div>\n")
    expect run_command("style.css site --scripts") == CommandResult { stdout }
  })
}

test "a rule for what a script adds to an open details is kept" with scenarios {
  stdout = """
    kept      line 1: details[open] .hit
              not judged: site/app.js:2 mentions "hit"
    removed   line 2: dialog[open] .hit
    removed   line 3: p[open]
    3 rules, 1 page: 0 used, 0 possible, 1 kept, 2 removed. 51 bytes down to 21.

    """

  files = [
    ("style.css", "details[open] .hit\{}\ndialog[open] .hit\{}\np[open]\{}\n"),
    ("site/index.html", "<!doctype html>\n<details><summary>More</summary><p>Text</p></details>\n"),
    ("site/app.js", "// Search\nmatch.classList.add('hit');\n"),
  ]

  with_files(files, () => {
    expect run_command("style.css site --scripts") == CommandResult { stdout }
  })
}
