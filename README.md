# Unused Style Finder

Stylesheets grow for years because nobody dares delete anything. This command matches a stylesheet's
selectors against a saved copy of your website, and writes the stylesheet again without the rules that
no page can use. It keeps anything that it can't judge. Pages are read by Python's html.parser, in a
sandbox.

## Running it
Build it with `stet build`, which needs Python 3.11 or later and a C compiler. That writes tmp/main,
and the folder tmp/main.foreign, which has to stay beside it.

Name a stylesheet, and then any number of pages or folders. This example also says that a script may
add the class `open`.

    tmp/main example/style.css example/site --classes open --out tmp/smaller.css

It prints a verdict on each rule, and writes tmp/smaller.css without the two that are removed.

    used      line 1: nav > a
              example/site/index.html:3:6 <a class="current">
    possible  line 2: nav > a:hover
              could match example/site/index.html:3:6 <a class="current">
    possible  line 3: nav.open
              could match example/site/index.html:3:1 <nav>
    removed   line 4: .old-banner
    used      line 5: tbody tr:nth-child(even)
              example/site/prices.html:5:3 <tr id="cake">
    kept      line 6: ::-webkit-scrollbar
              not understood: "::-webkit-scrollbar"
    removed   line 9: nav + table td > a
    7 rules, 2 pages: 2 used, 2 possible, 1 kept, 2 removed. 248 bytes down to 162.

| Verdict | The rule |
|-|-|
| used | stays, and matches the element that's shown, as the page is saved |
| possible | stays, and could match that element, as on hover or once a script adds a class |
| kept | stays, because it couldn't be judged or a script may need it, and the report says why |
| removed | matches nothing on any page |

Without `--out`, the command only reports. It exits with 1 if it can't do the job, and with 2 for a
wrong command line.

It understands tags, classes, ids, attributes, the four combinators, `:is`, `:where`, `:not`,
`:root`, `:empty`, positions such as `:nth-child(2n)`, states such as `:hover` and `:checked`, and
common pseudo-elements. Comments, `@layer` blocks and at-rules without selectors, such as `@keyframes`
and `@font-face`, always stay.

A page can change after it's loaded, so the command allows for hover and other states, a `details` or
a `dialog` being open or closed, text that a search reveals, an editable element being empty or not,
and the classes that you list. If a page has a `template`, or gets a warning that its structure is
uncertain, the command allows for any arrangement of its elements. NOTES.md has the finer rules.

## Rules that scripts need
If you know which classes your scripts add, list them with `--classes a,b` or `--classes-file FILE`.
Write them as they'd be in a `class` attribute, as in `sm:flex` and `w-1.5`, with spaces or commas
between them. One dot in front is allowed, as in `.open`. A name stops the run if it has a backslash,
begins with a quote or with `[` and a quote, or begins with a dot and has another.

The command can also read your scripts for names, without running them. `--scripts` reads each .js or
.mjs file below the named folders, in any case and perhaps with a query, unless it's taken for a page.
`--scripts-file FILE` reads any one file, and can be repeated. Either one also reads the pages' own
`script` elements, and their attributes that begin with `on`.

A rule that would be removed is kept if one of its selectors has a name that a script mentions, and
all of that selector's names are known: mentioned, listed as a class, or on some page as the same kind
of name. The attribute `open` is always known, though that isn't a mention. Names in `:not` needn't be
known, and in `:is` or `:where` one choice is enough. Structure and attributes' values don't matter
here.

    kept      line 4: .results > a.hit
              not judged: site/app.js:12 mentions "results"
              not judged: site/app.js:30 mentions "hit"

| Name | Is mentioned by, in any ASCII case |
|-|-|
| A class, an id or an attribute | itself, with no ASCII letter, digit, `-` or `_` on either side |
| A class or an id | a start of it that ends in `-` or `_`, before a quote or `$`, as in `"hljs-" + kind` |
| An attribute | itself without `data-`, its dashes or both, as in `dataset.theme` and `ariaExpanded` |
| The attribute `class` | `className` and `classList` |
| A tag | itself alone between quotes or backticks, or straight after `<` |

Each name's earliest mention is shown. Named scripts come first, then the folders', and then the
pages' own, which have the line of their element's start tag.

Scripts are decoded like pages that declare no encoding. One that can't be read stops the run. So does
a packed one, such as app.js.gz, unless it's a folder's copy beside its original.

## Trimming lists
With `--trim`, a rule that stays loses its dead selectors: those that are understood, can't match on
any page, and aren't kept for a script. The report shows the rule as you wrote it, and then each
selector that it lost. Verdicts don't change, and the summary's new size is the trimmed one.

    used      line 3: .btn, .old-btn
              site/index.html:4:1 <a class="btn">
              trimmed: ".old-btn"

A dead selector takes everything back to the end of the one before it, and dead ones at the start take
everything up to the first that's left. Choices inside `:is(…)` are left alone. A list is left whole
if it has a comment before its `{`, if its rule has nested rules, or if no selector would be left.

A browser drops a whole rule if it doesn't know one of its selectors. So trimming a dead one such as
`.old:autofill` switches the rest on in a browser that's too old for it. If a list relies on that,
put a comment in it.

## Which files are pages
In a folder, a page is a file that ends in .html, .htm, .shtml, .xhtml or .xht, perhaps with a query
after that, or that begins like an HTML document. So is one that has `<!doctype html` in its first
4,096 bytes, unless it's named like a picture, a script or another asset. No guess is always right, so
a folder's other files are listed above the summary. If one holds markup, name it too, or the rules
that only it uses are removed.

    skipped   site/nav.inc: not taken for a page

The list leaves out assets, a packed file whose original is beside it, files that the command line
names, and whatever has a name that begins with a dot, or is in such a subfolder. A file is packed if
it has .gz or .br at the end of its name, or just before a query. Its original has the same name
without that.

A file that you name as a page stops the run, unless it would be taken for one in a folder, or begins
with `<` after any byte order mark and whitespace. Give a page in any other form a name ending in
.html. Whatever comes through a pipe or a device is read as a page.

An archive (.mhtml, .mht or .webarchive, perhaps with a query) or a packed page (such as a.html.gz)
stops the run, so save or unpack it as HTML first. In a folder, a packed page doesn't stop the run if
its original is beside it. A file such as `get.html?f=a.tar.gz`, with the ending after its query, is
read if it begins like an HTML document.

## Limits
A page that declares UTF-7 can crash the run, with nothing written. Each of the other limits can
remove a rule, or trim a selector, that a browser would use.
- **Reading scripts is a guess.** Names that a script builds in other ways, or fetches, are missed. So
  are names straight after an escape, in `javascript:` links and in attributes such as `:class`. It
  also misses `htmlFor`, a `tbody` that a browser supplies for a script's rows, and `[class^=icon-]`
  after `addClass`. List such classes, or also give it a page that was saved after the script ran.
  Without `--scripts` or `--scripts-file`, scripts are taken only to add and remove the listed classes.
- **A script can be named as a page by mistake,** if it comes through a pipe or begins with `<`, as a
  .vue file does. The names that it mentions may then be missed.
- **A fragment is a page of its own.** So `header .bar` can go, though a server puts the file that has
  `.bar` inside another page's `header`.
- **Some pages are misread or missed with no warning.** There's none for an undeclared encoding, a page
  that's empty or cut short, or an .eml file that's taken for a page. Pages are missed behind a link
  that leads outside the folder and is named like an asset.
- **Of the attributes that a browser sets by itself, only `open` and `hidden=until-found` count.** So
  `textarea[style]` goes unless a saved page shows it, though resizing a `textarea` sets `style`.
- **Elements that a visitor adds or deletes don't count.** An element with `contenteditable`, unless
  that's `false`, may be empty or not, and so may each element inside it. But `.note b` goes unless a
  saved page shows bold text there.
- **An iframe's `srcdoc`, conditional comments and a DTD's own entities aren't part of a page.** If
  the markup in them uses the stylesheet, save it as a page of its own.
- **An `iframe` or a `textarea` can be taken for empty** if its text looks like a comment.
- **SVG's `xmlns` and `xlink:href` match as plain attributes,** though a browser puts them in a
  namespace. So `svg:not([xmlns])` can go.
- **XHTML isn't read quite as XML is.** Rules can be lost to a line end in an attribute, a name such as
  `_x`, UTF-16 with no byte order mark, or a root that isn't `html`. Names of elements and attributes
  are read in lower case, so `<P>` is taken for `<p>`, and `:not(p)` doesn't match it.
- **A stylesheet is read as UTF-8 unless it shows otherwise.** It does if any of its bytes aren't valid
  UTF-8, or if its `@charset` names another encoding and no UTF-8 byte order mark overrules that. A
  selector with a byte outside ASCII then isn't understood, so it stays. If only your server or your
  pages give a stylesheet's encoding, add a `@charset`.

## What's proved
The proofs are about the pages, scripts and selectors as the command has read them. Finding and
reading those is only tested, and so is printing the report. A mistake there can still lose a rule,
as some of the limits above do.

- **No rule that matches a page is removed.** A rule goes only if all of its selectors are understood,
  and none can match on any page, even after the changes that "Running it" allows for. A rule marked
  "not judged" stays.
- **A used rule's element matches it,** as the page is saved. That element is outside any template,
  on a page with no warning.
- **No rule that scripts keep is removed.** That's by the test in "Rules that scripts need", over all
  of the pages and scripts that were found.
- **Scripts only save rules.** What they mention can turn "removed" into "kept", or save a selector
  from being trimmed, and changes nothing else.
- **Each place that's shown for a name really mentions it.** For a page's own script, the line is that
  of the start tag.
- **No selector that can match, or that scripts keep, is taken for dead.** That a trimmed list has
  lost only dead selectors is checked for each list as the command runs. A list that fails the check
  is left whole.
- **In a stylesheet that isn't UTF-8, no selector with a byte outside ASCII is removed or trimmed.**
  A stylesheet with invalid bytes always counts as one. Reading its `@charset` is only tested.
- **Without `--trim`, no list is shortened.** With it, a list keeps at least one selector, and those
  that it loses are recorded for the report, in order.
- **What survives is your own text,** byte for byte and in order. Only these are taken out:
  - each removed rule, with the spaces before it;
  - a block such as `@media`, whole, and only if all that's in it goes;
  - each trimmed selector, with what separates it from its neighbor.
- **`--out` gets that stylesheet, and no other file changes.** It's written only after every page and
  script that was found has been read, and never over one of those, your stylesheet or a list of
  classes. A run that's refused writes nothing. The last step, which hands the bytes to the file, is
  only tested.
- **Each file in a named folder is considered.** Unless the run stops, it's taken for a page, counted
  as skipped, or left out on purpose, as an asset is. That the choice is right is only tested.

"Match" is defined in src/meaning.stet, and "mention" in src/mention_meaning.stet, apart from the code
that does the work. That the first agrees with a browser isn't proved.

## What's only tested
The proofs take these as given:

| Taken as given | Tested by |
|-|-|
| The tags that are read from a page's text | Examples, generated tags whose attributes are known, and generated text that mustn't hide the next element |
| The tree that's built from them, whether it gets a warning, and which of its attributes are unsure | Random markup, against a model of the HTML standard's parser (src/browser.tests), with scripts on and off. Without a warning the trees have to be equal, outside templates and a noscript's text. In any case, a rule for each of the model's elements has to stay. So does one for the elements of generated XHTML |
| Where a selector's case matters | Examples |
| Where a selector list's commas are, what each selector means, and which aren't understood | Examples, and random selectors against a slow model of CSS |
| Whether a stylesheet's `@charset` names another encoding, and that a byte order mark overrules it | Generated stylesheets whose survivors are known |
| Which of a list's bytes are each selector, and which are separators | Examples, and generated lists whose trimmed text is known |
| Which braces are in strings, comments or URLs, where a rule ends, and which rules aren't judged | Examples, and generated stylesheets whose survivors are known |
| How a class attribute splits into words, and that scripts can only put their classes and its own words in it | Generated attributes, and their rewritings |
| Which files are pages, are refused or are left out, how they're decoded, and which classes your lists name, or whether they're refused | Examples, and generated folders, files and lists |
| Which of a folder's files are scripts, which scripts are refused as packed, and how they're decoded | Examples, and generated folders |
| The text and lines of a page's own scripts, and that reading them doesn't change its tags | Examples |

These aren't proved either:
- That unused rules do get removed, and dead selectors trimmed. Random pages and selectors are
  compared with a slow model.
- That comments, `@layer` blocks and at-rules such as `@font-face` always stay.
- That `--trim` changes no verdict, and leaves a list whole if it has a comment or nested rules.
- That scripts keep no more rules than they should, and which mentions are shown, in what order.
  There are examples, and random names and scripts are compared with a slow model.
- That the report tells you of each selector that isn't understood or was trimmed, and of each
  skipped file.

No real browser was compared. The model of one leaves out framesets, `plaintext`, and attributes
that change how a page is parsed, all of which give a page a warning.

Two things that the proofs rely on are checked on every run, and stop it if they're false: that each
element comes after its parent and its previous sibling, and that the scripts were searched for each
name that's looked up.
