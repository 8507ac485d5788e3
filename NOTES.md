# Notes

## Rules that must always hold
1. A selector that could match on any supplied page is never trimmed, and its rule is never removed.
   That includes a match on hover or focus, once a script adds a listed class, or with an editable
   element empty or holding text.
2. A selector that isn't understood stays, and is reported. In a stylesheet that isn't UTF-8, by the
   test in README.md's limits, that includes every selector with a byte outside ASCII.
3. When scripts are read, a selector stays if they mention one of its names, and all of its names are
   known. Reading them never removes a rule that would stay without them.
4. A rule that's understood, and that no page can use, is removed, unless scripts keep it.
5. What survives is the user's own stylesheet, byte for byte and in the same order. Only `--trim`
   shortens a list, and only by dead selectors, with their commas and spaces. The list keeps at least
   one selector, and the report names exactly those that it lost.
6. The page and element that are shown for a used rule really match it, and each place that's shown
   for a name really mentions it.
7. If a page or a script can't be read, or the run is refused for any other reason, nothing is
   written. The stylesheet, the pages and the scripts that are read are never overwritten.
8. Each file in a named folder is read as a page, stops the run, or is listed as skipped, unless it's
   named like an asset, a packed copy beside its original, under a name that begins with a dot, or
   named on the command line.

## Other rules

### Stylesheets
- Every page is taken to use the stylesheet, and every `@media`, `@supports` or `@container`
  condition is taken to be possible. Such a block goes once all of its rules have, unless it holds
  anything else.
- These are kept and reported: rules with nested rules, incomplete rules, `@scope` and unknown
  at-rule blocks, and every rule of a stylesheet that has `@namespace`.
- Browsers ignore an `@import` below a rule, so the rules above one stay, lest it start to work. For
  the same reason, a first rule stays if there's a `@charset` below it, or a byte order mark that
  comes straight after a rule.
- A stylesheet in UTF-16, or whose encoding could hide punctuation, as Shift JIS and ISO-2022-JP can,
  is refused.
- Any `@charset` counts, even one that's misplaced or in single quotes, which a browser would ignore.
  It names another encoding unless it gives one of a browser's labels for UTF-8, such as `utf8`.
- A comment inside a selector counts among its bytes, and one before or after it doesn't.

### Matching
- A rule that matches, but also has a selector that isn't understood, is only "possible".
- A selector with over 256 compounds in a row, or over 16 levels of `:is` and `:not`, isn't understood.
- Any element may be in any state, such as `:checked`. One that holds only spaces may be `:empty`.
- `hidden` may go where its value is `until-found`, in any case. It never comes or takes another value.
- `contenteditable` is `false` in any case. That has no effect inside an editable element, where even
  a `br` may be empty or not.
- The case of classes and ids may be ignored on a page without `<!doctype html>`. The case of listed
  classes always is.
- In SVG and MathML, and on a page with a warning, a match that may rely on ignoring the case of a
  name, or of a value such as `type`'s, is only "possible", and so is its opposite.

### Trimming
- Each selector is judged by itself. So scripts can save one in a rule that's used, with no line in
  the report, and dead ones are trimmed beside one that isn't understood, or above a misplaced
  `@import`.
- A broken list is left whole if what's left would be empty or read as something else, as with
  `.old, {` and `.old, @media print {`.

### Reading a page
- A page is read as UTF-8 if it's valid UTF-8, and otherwise in the encoding that it declares. If
  it declares none, its invalid bytes are read as Windows-1252. A page in gzip is an error.
- A page is XHTML if it's named .xhtml, .xht or .xml, or begins with `<?xml` and isn't named as HTML.
- Tags that HTML lets authors leave out, such as `tbody` and `</li>`, are supplied. A tag that never
  ends takes the rest of the page with it, as in a browser.
- A page gets a warning if a browser might repair it, if browsers may see different tags in it, if
  it declares a shadow root, or if it's XHTML. Any of its `html` and `body` tags may then apply, and
  it makes a rule at most "possible".
- What's in a `noscript` counts as elements, as with scripts off. If that changes the rest of the
  page, it gets a warning.
- A `template` gives a page no warning, but a match inside it is at most "possible".

### Finding pages
- A file is named like an asset by what comes before any query, `.gz` or `.br`. So `app.js?v=3` is,
  and `view.php?file=a.png` isn't.
- A doctype in the first 4,096 bytes has to end its word `html` there, and may be in UTF-16. It
  doesn't make a page of a copy in gzip whose original is beside it. Below a notice, it doesn't show
  that `get.html?f=a.br` isn't packed, since Brotli can store text as it is.
- An archive or a packed page is known by its own name, in any case, even below a folder whose name
  begins with a dot. A packed copy's original has to be a file, with exactly the rest of its name.
- A file that's named as a page is judged by its own name, whatever its folders are called. Its byte
  order mark may be UTF-16's. An empty one is refused unless it has a page's name.
- A named folder with no pages is an error, and so is a file in it that can't be read. So is a link
  that leads outside, unless it's named like an asset with nothing after the name.

### Scripts
- A folder's script may have its query before the extension, as `load.php?file=a.js` does. That one
  isn't named like an asset, so it's also listed as skipped. Scripts below dotted folders are read.
- A folder's file isn't read as a script if it's the same file as any page, even one that's only a
  page because the command line names it. `--scripts-file` reads it anyway.
- With `--scripts`, a script that's a pipe, a broken link or a link that leads outside stops the run.
  So does any script in gzip, whatever its name.
- A `script` element that's never closed runs to the end of the page. In SVG, MathML and XHTML, its
  text counts both as written and as XML reads it, and `<script/>` has none.
- The quotes on the two sides of a tag needn't be of one kind.

### The report
- In line numbers, a line feed, a carriage return or the pair each end one line.
- A mention shows a class or an id as the selector first spells it, and a tag or an attribute in lower
  case. Names that differ only in case or kind, as in `.menu#Menu`, share one line.
- Skipped files come after the warnings, in the order in which pages are found. A pipe or a broken
  link is listed too. A link to a folder isn't, and nor is a link to a file that's named.
