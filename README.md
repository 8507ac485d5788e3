# Unused Style Finder

Matches a stylesheet's selectors against a saved website, and removes the rules that no page can
use. It keeps anything that it can't judge. Pages are read by Python's html.parser, in a sandbox.

## Running it
`stet build` writes tmp/main, and the folder tmp/main.foreign, which has to stay beside it. Building
needs Python 3.11 or later and a C compiler.

    tmp/main example/style.css example/site --classes open --out tmp/smaller.css

prints

    used      line 1: nav > a
              example/site/index.html:3:6 <a class="current">
    possible  line 2: nav > a:hover
              could match example/site/index.html:3:6 <a class="current">
    possible  line 3: nav.open
              could match example/site/index.html:3:1 <nav>
    removed   line 4: .old-banner
    used      line 5: tbody tr:nth-child(even)
              example/site/prices.html:5:3 <tr id="cake">
    kept      line 6: ::-webkit-scrollbar
              not understood: "::-webkit-scrollbar"
    removed   line 9: nav + table td > a
    7 rules, 2 pages: 2 used, 2 possible, 1 kept, 2 removed. 248 bytes down to 162.

After the stylesheet, name any number of pages or folders. In a folder, a page is a file that ends
in .html, .htm, .shtml, .xhtml or .xht, perhaps with a query after that, or that begins like an HTML
document. So is one that has `<!doctype html` in its first 4,096 bytes, unless it's named like a
picture, a script or another asset. No guess is always right, so a folder's other files are listed
above the summary. If one holds markup, name it too, or the rules that only it uses are removed.

    skipped   site/nav.inc: not taken for a page

The list leaves out assets, a .gz or .br file whose original is beside it, files that the command line
names, and whatever has a name that begins with a dot, or is in such a subfolder.

An archive (.mhtml, .mht or .webarchive) or a packed page (such as a.html.gz or a.html.br) stops the
run, so save or unpack it as HTML first. In a folder, a packed page doesn't stop it if its original,
a.html, is beside it.

Without `--out` it only reports. List the classes that scripts add with `--classes a,b` or
`--classes-file FILE`. It exits with 1 if it can't do the job, and with 2 for a wrong command line.

| Verdict | The rule |
|-|-|
| used | stays, and matches the element that's shown, as the page is saved |
| possible | stays, and could match that element, as on hover or once a script adds a class |
| kept | stays, because it couldn't be judged or a script may need it, and the report says why |
| removed | matches nothing on any page |

It understands tags, classes, ids, attributes, the four combinators, `:is`, `:where`, `:not`,
`:root`, `:empty`, positions such as `:nth-child(2n)`, states such as `:hover` and `:checked`, and
common pseudo-elements. NOTES.md has the finer rules.

## Trimming lists
With `--trim`, a rule that stays loses its dead selectors: those that are understood, can't match on
any page, and aren't kept for a script. The report shows the rule as you wrote it, and then each
selector that it lost. Verdicts don't change, and the summary's new size is the trimmed one.

    used      line 3: .btn, .old-btn
              site/index.html:4:1 <a class="btn">
              trimmed: ".old-btn"

A dead selector takes everything back to the end of the one before it, and dead ones at the start take
everything up to the first that's left. Choices inside `:is(…)` are left alone. A list is left whole
if it has a comment before its `{`, if its rule has nested rules, or if no selector would be left.

A browser drops a whole rule if it doesn't know one of its selectors. So trimming a dead one such as
`.old:autofill` switches the rest on in a browser that's too old for it. If a list relies on that,
put a comment in it.

## Rules that scripts need
It can read your scripts for names, without running them. `--scripts` reads each .js or .mjs file
below the named folders, in any case and perhaps with a query, unless it's taken for a page.
`--scripts-file FILE` reads any file, and can be repeated. Either one also reads the pages' own
`script` elements, and their attributes that begin with `on`.

A rule that would be removed is kept if one of its selectors has a name that a script mentions, and
all of that selector's names are known: mentioned, listed as a class, or on some page as the same kind
of name. The attribute `open` is always known. Names in `:not` needn't be known, and in `:is` or
`:where` one choice is enough. Structure and attributes' values don't matter here.

    kept      line 4: .results > a.hit
              not judged: site/app.js:12 mentions "results"
              not judged: site/app.js:30 mentions "hit"

| Name | Is mentioned by, in any ASCII case |
|-|-|
| A class, an id or an attribute | itself, with no ASCII letter, digit, `-` or `_` on either side |
| A class or an id | a start of it that ends in `-` or `_`, before a quote or `$`, as in `"hljs-" + kind` |
| An attribute | itself without `data-`, its dashes or both, as in `dataset.theme` and `ariaExpanded` |
| The attribute `class` | `className` and `classList` |
| A tag | itself alone between quotes or backticks, or straight after `<` |

Each name's earliest mention is shown. Named scripts come first, then the folders', and then the
pages' own, which have the line of their element's start tag.

Scripts are decoded like pages that declare no encoding. One that can't be read stops the run. So does
a packed one, such as app.js.gz, unless it's a folder's copy beside its original. `--out` can't name
a script that's read.

## Limits
Each of these can remove a rule, or trim a selector, that a browser would use.
- **Reading scripts is a guess.** Names that a script builds in other ways, or fetches, are missed.
  List such classes, or also give it a page that was saved after the script ran. Without `--scripts`
  or `--scripts-file`, scripts are taken only to add and remove the listed classes.
- **Of the attributes that a browser sets by itself, only `open` and `hidden=until-found` count.** So
  `textarea[style]` goes unless a saved page shows it, though resizing a `textarea` sets `style`.
- **An iframe's `srcdoc`, conditional comments and a DTD's own entities aren't part of a page.** If
  the markup in them uses the stylesheet, save it as a page of its own.
- **The names of a page's elements and attributes are read in lower case, even in XHTML.** So `<P>`
  is taken for `<p>` there, and `:not(p)` doesn't match it.

## What's proved
- **No rule that matches a page's tree is removed.** A rule goes only if each selector that's read
  from its own text is understood, and none can match an element of any page's tree. That holds
  whichever elements are hovered, focused, opened, revealed by a search (`hidden=until-found`) or
  given a script's class. On a page with a warning or a template, it holds however the elements, or
  copies of them, are arranged. A rule marked as not judged stays. Finding the pages, and building
  the trees that a browser would, is only tested.
- **Scripts only save rules.** The step that applies them can turn "removed" into "kept", and save a
  selector from being trimmed. It changes nothing else. That asking for a page's own scripts doesn't
  change its tags is only tested.
- **No rule that scripts keep is removed.** That's by the test above, over all the pages, and all the
  scripts that were found, wherever in their text a mention is. Finding the scripts is only tested.
- **Each place that's given really mentions the name,** on that line of that script, or in a page's
  own script with that start tag's line. That it's the earliest, and which names are given in what
  order, are only tested.
- **No selector that could be used is trimmed.** A selector is only taken for dead if it can't match
  on any page's tree, in the same sense as above, and scripts don't keep it. That a shortened list
  reads back as the same selectors less just the dead ones, with all that aren't understood, is
  checked for each list as it runs. One that doesn't is left whole.
- **Without `--trim`, no list is shortened.** With it, a shortened list keeps at least one selector,
  and each of the others is recorded as lost, in order. Printing those is only tested.
- **A used rule's element matches.** It's in the named page's tree, outside any template, on a page
  with no warning, and it matches one of the rule's selectors as the page is saved.
- **What survives is your own text.** The stylesheet is cut into pieces that join up to the original
  bytes. The smaller one is those pieces in order, less exactly those whose rules were all removed.
  A piece that goes is either one removed rule (spaces, its selectors, and text from `{` to `}`), or
  one end of a block. A block's two ends go together, and only if all that's between them does.
  `--trim` changes only a rule's list. That's cut into selectors and separators that join up to its
  bytes, and loses the lost selectors, their separators and the one before the first that's left.
- **That's what is written.** The bytes handed to `write_stylesheet` are the smaller stylesheet, from
  a survey of the named stylesheet and of every page that was found, each built from its own file.
  They go to `--out`, and only after every page and every script that was found has been read, and
  `--out` has been found to be none of those or the other inputs. A run that succeeds with `--out`
  writes them, and nothing else changes a file.
  A run that's refused writes nothing: once it has begun to write, only that or the report can fail.
- **No file in a folder is forgotten.** Unless the run stops, each entry of a named folder is among
  the pages, is among the skipped files, or was judged to be a folder or of a kind that's left out.
  Those judgments, taking off the files that the command line names, and printing the list are only
  tested.

src/meaning.stet says what a match is, and calls none of the matching code. The matcher's shortcuts,
and each page's index of names, classes and positions, are proved against it. In the same way,
src/mention_meaning.stet says what a mention is, and when scripts keep a rule.

The proofs start from these, which are only tested:

| Taken as given | Tested by |
|-|-|
| The tags that are read from a page's text | Examples, generated tags whose attributes are known, and generated text that mustn't hide the next element |
| The tree that's built from them, whether it gets a warning, and which of its attributes are unsure | Random markup, against a model of the HTML standard's parser (src/browser.tests), with scripts on and off. Without a warning the trees have to be equal, outside templates and a noscript's text. In any case, a rule for each of the model's elements has to stay. So does one for the elements of generated XHTML |
| Where a selector's case matters | Examples |
| Where a selector list's commas are, what each selector means, and which aren't understood | Examples, and random selectors against a slow model of CSS |
| Which of a list's bytes are each selector, and which are separators | Examples, and generated lists whose trimmed text is known |
| Which braces are in strings, comments or URLs, where a rule ends, and which rules aren't judged | Examples, and generated stylesheets whose survivors are known |
| How a class attribute splits into words, and that scripts can only put their classes and its own words in it | Generated attributes, and their rewritings |
| Which files are pages, are refused or are left out, how they're decoded, and which classes a list names | Examples, and generated folders, files and lists |
| Which of a folder's files are scripts, which scripts are refused as packed, and how they're decoded | Examples, and generated folders |
| The text and lines of a page's own scripts | Examples |

## What else is only tested
- That unused rules do get removed, and dead selectors trimmed. Random pages and selectors are
  compared with a slow model.
- That `--trim` changes no verdict, and leaves a list whole if it has a comment or nested rules.
- That scripts keep no more rules than they should, and that the earliest mention is the one shown.
  There are examples, and random names and scripts are compared with a slow model.
- The report, and so that you're told of a selector that isn't understood.
- The one line of `write_stylesheet` that passes its bytes to the file.

No real browser was compared. The model of one leaves out framesets, `plaintext`, and attributes
that change how a page is parsed, all of which give a page a warning.

That an element comes after its parent and its previous sibling is checked for each page as it runs.
