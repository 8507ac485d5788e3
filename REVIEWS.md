# Reviews

## 2027-01-07, of 74f8464
I found three bugs, all on uncommon input, and none in `--trim`. No browser was at hand, so what a
browser does is taken from the standards and from html5lib's trees.

### Bugs, worst first
**1. A packed page with a query in its name isn't treated as packed.** README.md lets a page have a
query after its extension. It says that a packed page stops the run, unless its original is beside it.
Both halves fail. In each case the stylesheet is `.pager{}`, site/index.html is `<!doctype html><p>`,
the second page has `<p class="pager">`, and the command is `tmp/main s.css site --out o.css`.

| The second page's files | Right answer | What it did |
|-|-|-|
| `list.html?p=2.br`, in Brotli | Exit with 1 and write nothing, as for `list.html.br` | Counted it as a page, removed `.pager`, wrote an empty o.css and exited with 0, with no warning or skipped line |
| `list.html?p=2`, and its copy `list.html?p=2.gz`, as `gzip -k` leaves them | `.pager` is used, as it is without the copy | Exited with 1: "it's compressed with gzip, so unpack it first" |

**2. Selectors match SVG's `xlink:href` and `xmlns` as if they were plain attributes.** The page is
`<!doctype html><svg xmlns="http://www.w3.org/2000/svg"><use xlink:href="#a"/></svg>`. HTML's parser
puts both attributes in a namespace, and a selector with no `|` only matches attributes that have none.

| Rule | Right answer | What it did |
|-|-|-|
| `use:not([xlink\:href]){}` or `svg:not([xmlns]){}` | It matches, so it stays (NOTES.md, rule 1) | Removed it, with no warning |
| `use[xlink\:href]{}` | It doesn't match, so it isn't "used" (rule 5) | Called it used, and showed the `<use>` |

**3. An `iframe` or a `textarea` whose text looks like a comment can be taken for empty.** The page is
`<!doctype html><iframe src=a /><!-- c --></iframe>`, and the stylesheet is
`iframe:not(:empty){} iframe:empty{}`. In an `iframe` that comment is text, so the first rule matches
and the second doesn't. The program removed the first and called the second used, with no warning.
The same happens for `textarea` with `<textarea><!-- c -->` at the end of a page, and with
`<svg><foreignObject><textarea><!-- c --></textarea></foreignObject></svg>`.

### For the owner to decide
These follow the tickets, README.md or NOTES.md. I tried each, and each can change how a site looks
though the run succeeds. There's no warning unless one is given here.
- **Should more of what scripts do count, with `--scripts`?** These rules are all removed:
  - `html:not(.no-js) p`, with the common `className.replace(/\bno-js\b/, "js")`. A name straight
    after an escape isn't a mention, so `.card` goes too with `"class=\u0022card\u0022"`.
  - `#list tbody tr.hit`, where a script puts `<tr class=hit>` in an empty table. The browser supplies
    the `tbody`, so it isn't a known name.
  - `[class^="icon-"]` with `addClass("icon-ok")`, and `label[for]` with `htmlFor`.
  - `.open`, if it's only named in `href="javascript:…"`, or in an attribute such as `:class`.
- **Should a list of classes in another form be refused?** A `--classes-file` that holds
  `["open", "active"]` saves neither `.open` nor `.active`. Nor does `--classes .open.active`.
- **Should a file that's plainly not HTML be read as a page?** Naming site.zip in place of the folder
  removed the rules of all its pages. In a folder, an archive saved as `x.eml` or `x.mhtml?dl=1` is
  counted as a page, but its classes are lost, since it spells them `class=3D"b"`.
- **Should more files be listed as skipped?** The rules of these are removed with no such line: the
  pages behind a link `site/reveal.js` to a folder outside, `site/.partials/nav.inc`, and a page saved
  as `Node.js` with a notice above its doctype.
- **Should a page that's cut short get a warning?** An empty page gets none. Nor does one that ends
  inside a quoted attribute or a comment.
- **Should `--trim` spare browser hacks?** `_:fullscreen, h1 {…}` becomes `h1 {…}`, which then
  applies in the browsers that it was meant to leave out.
- **Are README.md's limits still acceptable?** Rules go that only an iframe's `srcdoc` or a conditional
  comment uses, such as `.lt-ie9 p`. So does `textarea[style]`, and `.x:not(p)` for `<P class="x"/>` in
  XHTML, where the page does get a warning.

### What else I tried
- **Trimming.** 30,000 generated lists with known answers, with escapes, line ends, blocks and scripts,
  gave the right bytes and `trimmed` lines, and the same verdicts as without `--trim`. 2,500 broken
  stylesheets caused no panic. A second run on each output changed nothing.
- **Trees.** On 100,000 random pages without templates, I wrote a rule for each element of html5lib's
  tree, with scripts on and off. Besides bug 3, rules only went where html5lib is behind the standard
  (`summary`), and for `body` or `title` in a `select`, or a `noscript` in an SVG in a `noscript`.
  I don't count those, since no real page is likely to have them.
- **Files.** Pages in 17 encodings, odd file names, pipes, the same folder twice, links inside and
  outside the folder, a page deleted during the run, a full disk, and `--out` as a link to an input.
- **Size.** 2,476 real pages (122 MB) took 62 s, mostly in Python, and an attribute of 80 MB took 5 s.
  One page of two million elements took 66 s, or 172 s with 500 rules that could match on hover.

## 2027-01-07, of 30d568f
This review looked where the one above didn't: the stylesheet's encoding, XHTML read as XML, slips on
the command line, and what scripts mention. I found three more bugs, all on uncommon input. The code
hasn't changed, so those above still stand. No browser was at hand, so XML was checked against expat.

### Bugs, worst first
**1. A stylesheet in an older encoding can lose rules that are in use.** Save these two in GB2312, as
`iconv -f utf-8 -t gb2312` does, and run `tmp/main s.css p.html --trim --out o.css`.

    p.html: <!doctype html><meta charset=gb2312><p class="目录">你好
    s.css:  @charset "gb2312"; /* 你好 */ .目录 {} [class="目录"] {} p, .目录 {} p:not(.目录) {}

The first three rules match, so they stay (NOTES.md, rules 1 and 14). NOTES.md also says that a
selector which isn't UTF-8 is kept. The program showed the name as `Ŀ¼`, removed the first two rules,
trimmed the third to `p`, and called the fourth used, though it doesn't match. It exited with 0 and
gave no warning. `.目录` also goes without the comment or `--trim`.

It depends on the name: `.标题` is kept, as it should be. `.홈` in EUC-KR, `.続` in EUC-JP and `.Ні` in
Windows-1251 are removed too.

**2. XHTML loses some rules that match it as XML.** Each of these matches, so it stays (rule 1). Each
was removed. The page gets XHTML's usual warning, but that doesn't save the rule, and none of these is
among README.md's limits. In the first three, p.xhtml is
`<html xmlns="http://www.w3.org/1999/xhtml"><body>…</body></html>`.

| The page | Rule | Why it matches |
|-|-|-|
| `<p class="btn⏎icon-ok"/>`, where ⏎ is a line feed | `[class*=" icon-"]{}` | XML reads a line end in an attribute as a space |
| `<目录 class="toc"/>`, or `<_x class="toc"/>` | `.toc{}` | XML allows those names |
| `<p class="b">é</p>`, in UTF-16LE with no byte order mark, and declared by `<?xml version="1.0" encoding="UTF-16LE"?>` | `.b{}` | The page is in the encoding that it declares |
| feed.xml, named on the command line: `<?xml version="1.0"?><rss class="feed"><channel/></rss>` | `rss:root{}` or `:root.feed{}` | `rss` is the root |

**3. A page that declares UTF-7 can cause a panic.** It came from generated input, and a real site is
unlikely to have it. The page is what `printf '<meta charset=utf-7><p title="+3AA-">\xff'` writes, and
the stylesheet is `p{}`. Browsers ignore that label, so `p` is used. A refusal with exit code 1 would
do too. The program printed a stack trace that doesn't name the page, and exited with 101. Nothing was
written.

### For the owner to decide
These follow the tickets, README.md or NOTES.md. I tried each. Each removes a rule that the site
needs, and the run succeeds with no warning. The first is likelier than any of the bugs.
- **Should a script, a stylesheet or a list be refused where a page is expected?** Any extra argument
  is read as a page, and the only sign is the count of pages.
  - `s.css site --scripts-file site/js/*.js` reads only the first script. The others become pages, and
    the rules that they mention go. Adding `--scripts` doesn't help, since it passes over pages.
  - `s.css site --scripts site/js/a.js` reads every script except a.js.
  - `--classes-file a.txt b.txt` saves none of b.txt's classes.
  - `s.css t.css --out o.css` removes every class's rule, since t.css is the only page.
- **Should a fragment's elements count as being inside other pages?** index.shtml has
  `<header><!--#include virtual="nav.inc" --></header>`, and nav.inc has `<nav class=bar>`. Naming
  nav.inc, as README.md advises, saves `.bar` and ends the skipped line. But `header .bar` still goes.
- **Should a listed class be accepted with CSS's escapes?** `--classes 'sm\:flex'`, as copied from the
  stylesheet, doesn't save `.sm\:flex`.
- **Should an encoding that has to be guessed get a warning?** `.меню` goes, in a UTF-8 stylesheet, if
  its page is in Windows-1251 and only the server said so. It also goes if it's only in a Windows-1251
  script, even when the page declares that encoding.
- **Should what a visitor types count?** With `<div class=ed contenteditable></div>`,
  `.ed:not(:empty)` and `.ed b` go, though no script is needed. README.md doesn't give this limit.

### What else I tried
- **Matching.** 60,000 random selectors, with escapes, every operator, formulas and nested `:is` and
  `:not`, agreed with a separate matcher on each verdict, line and column.
- **Scripts.** 30,000 random rules agreed with a separate reading of the ticket, on each verdict and
  each `mentions` line.
- **Damaged pages.** 6,000 real pages, cut short and spliced with odd markup, were read as HTML or
  XHTML with `--scripts --trim`. Only bug 3 stopped a run.
- **By hand.** Templates, odd formulas, misplaced at-rules, `--out` as the file on standard input or
  as a hard link, 300 nested folders, and 6,000 files with only 64 descriptors.
- **Size.** 40,000 rules on 462 real pages took 11 s. Listing 1,000 classes took 2,475 pages from 74 s
  to 88 s. A script of 210 MB took 3 s, and trimming a list of 100,000 selectors took 1 s.
