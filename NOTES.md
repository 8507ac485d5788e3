# Notes

## Open questions
- **Should what comes through a pipe have to look like a page too?** The ticket says that a page given
  that way still works, and a pipe can't be given a name ending in .html. So I read any pipe or device
  as a page, even if it holds a script.

## Rules that must always hold
1. A rule that matches any page I supplied is never removed.
2. A rule that could match on hover or focus, or once a script adds a class I listed, is never removed.
3. A selector that the command doesn't understand is kept, and I'm told about it.
4. What survives is my own stylesheet, byte for byte and in the same order, less only the dead
   selectors that `--trim` takes out, with their commas and spaces.
5. The page and element shown for a rule in use really match it.
6. A rule that's understood, and that no page can use, is removed, unless my scripts keep it.
7. If a page or a script can't be read, or the run is refused for any other reason, nothing is
   written. My stylesheet, my pages and the scripts that are read are never overwritten.
8. Each file in a folder that I name is read as a page, stops the run, or is listed as skipped,
   unless it's named like an asset, a packed copy beside its original, under a name that begins with
   a dot, or named on the command line.
9. Reading scripts never removes a rule that would stay without them.
10. When scripts are read, a rule is never removed if one of its selectors has a name that they
    mention, and all of that selector's names are known.
11. Each place that's shown for a name really mentions it.
12. Without `--trim`, no list is shortened.
13. A rule that stays keeps at least one selector, and the report names exactly those that it lost.
14. A selector that would save its rule under 1, 2, 3 or 10 is never trimmed.
15. A selector that could match with an editable element empty, or holding text, is never removed or
    trimmed.
16. In a stylesheet that isn't UTF-8, by the test in README.md's limits, no selector with a byte
    outside ASCII is removed or trimmed.

## Other rules
- A selector is dead if it's understood, can't match on any page, and doesn't pass the scripts' test.
  Each is judged by itself, so scripts can save one in a rule that's used, with no line in the report.
- Dead selectors are trimmed beside one that isn't understood, and above a misplaced `@import`.
- A list is left whole if its rule has nested rules, since they take their specificity from all of it.
  So is the list of a rule that has to stay though all of its selectors are dead.
- A comment inside a selector leaves its list whole, as one between selectors does.
- A broken list is left whole if what's left would be empty or read as something else, as with
  `.old, {` and `.old, @media print {`.
- Every page is taken to use the stylesheet, and every `@media`, `@supports` or `@container`
  condition is taken to be possible.
- Such a block goes once all of its rules have, unless it holds anything else. `@layer` blocks,
  comments, and at-rules without selectors, such as `@keyframes` and `@font-face`, always stay.
- These are kept and reported: rules with nested rules, incomplete rules, `@scope` and unknown
  at-rule blocks, and every rule of a stylesheet that has `@namespace`.
- Browsers ignore an `@import` below a rule, so the rules above one stay, lest it start to work. For
  the same reason, a first rule stays if there's a `@charset` below it, or a byte order mark that
  comes straight after a rule.
- A rule that matches, but also has a selector that isn't understood, is only "possible".
- A selector with over 256 compounds in a row, or over 16 levels of `:is` and `:not`, isn't understood.
- Any element may be in any state, such as `:checked`, and `open` may come and go on `details` and
  `dialog`. An element that holds only spaces may be `:empty`.
- `hidden` may go where its value is `until-found`, in any case, since a search reveals such text.
  It never comes or takes another value, and any other `hidden` stays as saved.
- Only the value `false`, in any case, stops `contenteditable` from making an element editable. Inside
  an editable element it doesn't, and even a `br` there may be empty or not.
- Tags that HTML lets authors leave out, such as `tbody` and `</li>`, are supplied.
- A page gets a warning if a browser might repair it, if browsers may see different tags in it, if
  it declares a shadow root, or if it's XHTML. Any of its elements may then be related to any other,
  any of its `html` and `body` tags may apply, and it makes a rule at most "possible".
- A page is XHTML if it's named .xhtml, .xht or .xml, or begins with `<?xml` and isn't named as HTML.
- What's in a `noscript` counts as elements, as with scripts off. If that changes the rest of the
  page, it gets a warning.
- A tag that never ends takes the rest of the page with it, as in a browser.
- On a page with a `template`, any element may be related to any other too, with no warning. A
  match inside the template is at most "possible".
- The case of classes and ids may be ignored on a page without `<!doctype html>`. The case of
  scripts' classes always is.
- In SVG and MathML, and on a page with a warning, a match that may rely on ignoring the case of a
  name, or of a value such as `type`'s, is only "possible", and so is its opposite.
- A page is read as UTF-8 if it's valid UTF-8, and otherwise in the encoding that it declares. If
  it declares none, its invalid bytes are read as Windows-1252. A page in gzip is an error.
- In the report's line numbers, a line feed, a carriage return or the pair each end one line.
- A stylesheet in UTF-16, or whose encoding could hide punctuation, as Shift JIS and ISO-2022-JP can,
  is refused.
- Any `@charset` counts, even one that's misplaced or in single quotes, which a browser would ignore.
  It names another encoding unless it gives one of a browser's labels for UTF-8, such as `utf8`.
- A comment inside a selector counts among its bytes, and one before or after it doesn't.
- A file that's named as a page is judged by its own name, whatever its folders are called. Its byte
  order mark may be UTF-16's. An empty one is refused unless it has a page's name.
- An archive or a packed page is known by its own name, in any case, even below a folder whose name
  begins with a dot. A packed copy's original has to be a file, with exactly the rest of its name.
- A doctype below a notice doesn't show that `get.html?f=a.br` isn't packed, since Brotli can store
  text as it is.
- A file is named like an asset by what comes before any query, `.gz` or `.br`. So `app.js?v=3` is,
  and `view.php?file=a.png` isn't. Such a file is still a page if it begins like one.
- A doctype in the first 4,096 bytes has to end its word `html` there, and may be in UTF-16. It
  doesn't make a page of a copy in gzip whose original is beside it.
- Skipped files come after the warnings, in the order in which pages are found. A pipe or a broken
  link is listed too. A link to a folder isn't, and nor is a link to a file that's named.
- A named folder with no pages is an error, and so is a file in it that can't be read. So is a link
  that leads outside, unless it's named like an asset with nothing after the name.
- With `--scripts`, a script that's a pipe, a broken link or a link that leads outside stops the run
  too. So does any script in gzip, whatever its name.
- A folder's script may have its query before the extension, as `load.php?file=a.js` does. That one
  isn't named like an asset, so it's still listed as skipped. Scripts below dotted folders are read.
- A folder's file isn't read as a script if it's the same file as any page, even one that's only a
  page because the command line names it. `--scripts-file` reads it anyway.
- Any file is packed if `.gz` or `.br` comes before its query or after it. Its original has the same
  name without that.
- When scripts are read, the attribute `open` is always known, though that doesn't make it mentioned.
- An attribute is also mentioned with only `data-`, or only its dashes, left out.
- The quotes on the two sides of a tag needn't be of one kind.
- A mention shows a class or an id as the selector first spells it, and a tag or an attribute in lower
  case. Names that differ only in case or kind, as in `.menu#Menu`, share one line.
- A `script` element that's never closed runs to the end of the page. In SVG, MathML and XHTML, its
  text counts both as written and as XML reads it, and `<script/>` has none.
