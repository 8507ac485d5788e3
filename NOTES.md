# Notes

## Open questions
- **Do scripts add only classes?** The spec speaks of nothing else, so a listed class may appear on,
  or leave, any element of a saved page, and that's all. A rule that needs an element that a script
  creates, or an attribute that a script sets (`[aria-expanded=true]`), is removed unless a supplied
  page shows it. The remedy today is to supply a page saved in that state.

## Rules that must always hold
1. A rule that matches any page I supplied is never removed.
2. A rule that could match on hover or focus, or once a script adds a class I listed, is never removed.
3. A selector that the command doesn't understand is kept, and I'm told about it.
4. What survives is my own stylesheet, byte for byte and in the same order.
5. The page and element shown for a rule in use really match it.
6. A rule that's understood, and that no page can use, is removed.
7. If a page can't be read, nothing is written. My stylesheet and pages are never overwritten.
