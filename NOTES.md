# Notes

## Open questions
- **Do scripts add only classes?** The spec speaks of nothing else, so a listed class may appear on,
  or leave, any element of a saved page, and that's all. A rule that needs an element that a script
  creates, or an attribute that a script sets (`[aria-expanded=true]`), is removed unless a supplied
  page shows it. The remedy today is to supply a page saved in that state.
- **Is a warning enough for a broken page with several `html` or `body` tags?** A browser merges
  their attributes, but after a repair it isn't known which of the tags it sees. The element is kept
  as it was before and after each tag, and not in every combination, and only the last is `:root`.
  So `:root:not(.a)` can be removed if `<html class=a>` is hidden in a `<title>` that's never closed.

## Rules that must always hold
1. A rule that matches any page I supplied is never removed.
2. A rule that could match on hover or focus, or once a script adds a class I listed, is never removed.
3. A selector that the command doesn't understand is kept, and I'm told about it.
4. What survives is my own stylesheet, byte for byte and in the same order.
5. The page and element shown for a rule in use really match it.
6. A rule that's understood, and that no page can use, is removed.
7. If a page can't be read, nothing is written. My stylesheet and pages are never overwritten.

## Other rules
- A rule stays or goes whole. Unused selectors aren't trimmed from a list.
- Every page is taken to use the stylesheet, and every `@media`, `@supports` or `@container`
  condition is taken to be possible.
- Such a block goes once all of its rules have, unless it holds anything else. `@layer` blocks,
  comments, and at-rules without selectors, such as `@keyframes` and `@font-face`, always stay.
- These are kept and reported: rules with nested rules, incomplete rules, `@scope` and unknown
  at-rule blocks, and every rule of a stylesheet that has `@namespace`.
- Browsers ignore an `@import` below a rule, so the rules above one stay, lest it start to work. For
  the same reason, a first rule stays if there's a `@charset` below it, or a byte order mark that
  comes straight after a rule.
- A rule that matches, but also has a selector that isn't understood, is only "possible".
- A selector with over 256 compounds in a row, or over 16 levels of `:is` and `:not`, isn't understood.
- Any element may be in any state, such as `:checked`, and `open` may come and go on `details` and
  `dialog`. An element that holds only spaces may be `:empty`.
- Tags that HTML lets authors leave out, such as `tbody` and `</li>`, are supplied.
- A page that a browser might repair, or that's XHTML, gets a warning. Any of its elements may then
  be related to any other, and it makes a rule at most "possible".
- A page is read as with scripts off, so what's in a `noscript` counts as elements.
- On a page with a `template`, any element may be related to any other too, with no warning. A
  match inside the template is at most "possible".
- The case of classes and ids may be ignored on a page without `<!doctype html>`. The case of
  scripts' classes always is.
- A page is read as UTF-8 if it's valid UTF-8, and otherwise in the encoding that it declares. If
  it declares none, its invalid bytes are read as Windows-1252.
- A stylesheet needn't be UTF-8, but selectors that aren't are kept. One in UTF-16, or whose
  encoding could hide punctuation, as Shift JIS and ISO-2022-JP can, is refused.
- A named folder with no pages is an error. So is a link in it that leads outside, unless it's named
  like a picture, a script or another asset.
