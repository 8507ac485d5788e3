# Reviews

## 2027-01-07, of 74f8464
I found three bugs, all on uncommon input, and none in `--trim`. No browser was at hand, so what a
browser does is taken from the standards and from html5lib's trees.

### Bugs, worst first
**1. A packed page with a query in its name isn't treated as packed.** README.md lets a page have a
query after its extension. It says that a packed page stops the run, unless its original is beside it.
Both halves fail. In each case the stylesheet is `.pager{}`, site/index.html is `<!doctype html><p>`,
the second page has `<p class="pager">`, and the command is `tmp/main s.css site --out o.css`.

| The second page's files | Right answer | What it did |
|-|-|-|
| `list.html?p=2.br`, in Brotli | Exit with 1 and write nothing, as for `list.html.br` | Counted it as a page, removed `.pager`, wrote an empty o.css and exited with 0, with no warning or skipped line |
| `list.html?p=2`, and its copy `list.html?p=2.gz`, as `gzip -k` leaves them | `.pager` is used, as it is without the copy | Exited with 1: "it's compressed with gzip, so unpack it first" |

**2. Selectors match SVG's `xlink:href` and `xmlns` as if they were plain attributes.** The page is
`<!doctype html><svg xmlns="http://www.w3.org/2000/svg"><use xlink:href="#a"/></svg>`. HTML's parser
puts both attributes in a namespace, and a selector with no `|` only matches attributes that have none.

| Rule | Right answer | What it did |
|-|-|-|
| `use:not([xlink\:href]){}` or `svg:not([xmlns]){}` | It matches, so it stays (NOTES.md, rule 1) | Removed it, with no warning |
| `use[xlink\:href]{}` | It doesn't match, so it isn't "used" (rule 5) | Called it used, and showed the `<use>` |

**3. An `iframe` or a `textarea` whose text looks like a comment can be taken for empty.** The page is
`<!doctype html><iframe src=a /><!-- c --></iframe>`, and the stylesheet is
`iframe:not(:empty){} iframe:empty{}`. In an `iframe` that comment is text, so the first rule matches
and the second doesn't. The program removed the first and called the second used, with no warning.
The same happens for `textarea` with `<textarea><!-- c -->` at the end of a page, and with
`<svg><foreignObject><textarea><!-- c --></textarea></foreignObject></svg>`.

### For the owner to decide
These follow the tickets, README.md or NOTES.md. I tried each, and each can change how a site looks
though the run succeeds. There's no warning unless one is given here.
- **Should more of what scripts do count, with `--scripts`?** These rules are all removed:
  - `html:not(.no-js) p`, with the common `className.replace(/\bno-js\b/, "js")`. A name straight
    after an escape isn't a mention, so `.card` goes too with `"class=\u0022card\u0022"`.
  - `#list tbody tr.hit`, where a script puts `<tr class=hit>` in an empty table. The browser supplies
    the `tbody`, so it isn't a known name.
  - `[class^="icon-"]` with `addClass("icon-ok")`, and `label[for]` with `htmlFor`.
  - `.open`, if it's only named in `href="javascript:…"`, or in an attribute such as `:class`.
- **Should a list of classes in another form be refused?** A `--classes-file` that holds
  `["open", "active"]` saves neither `.open` nor `.active`. Nor does `--classes .open.active`.
- **Should a file that's plainly not HTML be read as a page?** Naming site.zip in place of the folder
  removed the rules of all its pages. In a folder, an archive saved as `x.eml` or `x.mhtml?dl=1` is
  counted as a page, but its classes are lost, since it spells them `class=3D"b"`.
- **Should more files be listed as skipped?** The rules of these are removed with no such line: the
  pages behind a link `site/reveal.js` to a folder outside, `site/.partials/nav.inc`, and a page saved
  as `Node.js` with a notice above its doctype.
- **Should a page that's cut short get a warning?** An empty page gets none. Nor does one that ends
  inside a quoted attribute or a comment.
- **Should `--trim` spare browser hacks?** `_:fullscreen, h1 {…}` becomes `h1 {…}`, which then
  applies in the browsers that it was meant to leave out.
- **Are README.md's limits still acceptable?** Rules go that only an iframe's `srcdoc` or a conditional
  comment uses, such as `.lt-ie9 p`. So does `textarea[style]`, and `.x:not(p)` for `<P class="x"/>` in
  XHTML, where the page does get a warning.

### What else I tried
- **Trimming.** 30,000 generated lists with known answers, with escapes, line ends, blocks and scripts,
  gave the right bytes and `trimmed` lines, and the same verdicts as without `--trim`. 2,500 broken
  stylesheets caused no panic. A second run on each output changed nothing.
- **Trees.** On 100,000 random pages without templates, I wrote a rule for each element of html5lib's
  tree, with scripts on and off. Besides bug 3, rules only went where html5lib is behind the standard
  (`summary`), and for `body` or `title` in a `select`, or a `noscript` in an SVG in a `noscript`.
  I don't count those, since no real page is likely to have them.
- **Files.** Pages in 17 encodings, odd file names, pipes, the same folder twice, links inside and
  outside the folder, a page deleted during the run, a full disk, and `--out` as a link to an input.
- **Size.** 2,476 real pages (122 MB) took 62 s, mostly in Python, and an attribute of 80 MB took 5 s.
  One page of two million elements took 66 s, or 172 s with 500 rules that could match on hover.
