# Unused Style Finder

Matches a stylesheet's selectors against a saved website, and removes the rules that no page can
use. It keeps anything that it can't judge. Pages are read by Python's html.parser, in a sandbox.

## Running it
`stet build` writes tmp/main, and the folder tmp/main.foreign, which has to stay beside it. Building
needs Python 3.11 or later and a C compiler.

    tmp/main example/style.css example/site --classes open --out tmp/smaller.css

prints

    used      line 1: nav > a
              example/site/index.html:3:6 <a class="current">
    possible  line 2: nav > a:hover
              could match example/site/index.html:3:6 <a class="current">
    possible  line 3: nav.open
              could match example/site/index.html:3:1 <nav>
    removed   line 4: .old-banner
    used      line 5: tbody tr:nth-child(even)
              example/site/prices.html:5:3 <tr id="cake">
    kept      line 6: ::-webkit-scrollbar
              not understood: "::-webkit-scrollbar"
    removed   line 9: nav + table td > a
    7 rules, 2 pages: 2 used, 2 possible, 1 kept, 2 removed. 248 bytes down to 162.

After the stylesheet, name any number of pages or folders. In a folder, a page is a file that ends
in .html, .htm, .shtml, .xhtml or .xht, or that begins like an HTML document. Name any other page
yourself, and unpack compressed ones first. Without `--out` it only reports. List the classes that
scripts add with `--classes a,b` or `--classes-file FILE`. It exits with 1 if it can't do the job,
and with 2 for a wrong command line.

| Verdict | The rule |
|-|-|
| used | stays, and matches the element that's shown, as the page is saved |
| possible | stays, and could match that element, as on hover or once a script adds a class |
| kept | stays, because it couldn't be judged, and the report says why |
| removed | matches nothing on any page |

It understands tags, classes, ids, attributes, the four combinators, `:is`, `:where`, `:not`,
`:root`, `:empty`, positions such as `:nth-child(2n)`, states such as `:hover` and `:checked`, and
common pseudo-elements. It doesn't run scripts. If they create elements or set attributes, also give
it a page that was saved after they did. NOTES.md has the finer rules.

## What's proved
- A rule isn't removed if its selector matches an element in any page's tree, whichever elements
  are hovered, focused or given a script's class. A rule marked as not understood or not judged
  isn't removed either.
- The element that's recorded for a used rule is in the named page's tree, and matches it as saved.
- The stylesheet is cut into pieces that join up to the original bytes. The smaller one is those
  pieces in order, less exactly those whose rules were all removed.
- Nothing is written until every page that was found has been read, or at all without `--out`.

The first two cover lists, compounds, combinators, `:is` and `:not`. They start from the parsed
selector, the built tree, and each simple test's answer, such as whether an element has a class. Of
those tests, only the arithmetic of `:nth-child` is proved.

## What's only tested
- Finding and decoding pages, building their trees, and keeping more rules where a tree is uncertain.
- Parsing selectors, spotting what isn't understood, the simple tests, and which piece of the
  stylesheet belongs to which rule.
- That unused rules do get removed. Random pages and selectors are compared with a slow model.
- That the command hands the right pages to the proved code, and writes and reports its answer.
- The refusal to overwrite an input.

That an element comes after its parent and its previous sibling is checked for each page as it runs.
