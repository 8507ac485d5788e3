#!/bin/sh
# Runs the built program, $PROGRAM, on a large site, and on inputs that would make a matcher backtrack.
set -eu

mkdir site
awk 'BEGIN {
  for (rule = 0; rule < 20000; rule++) print "ul > li.c" rule " a:hover { color: red }" > "style.css"
  for (page = 0; page < 200; page++) {
    file = "site/" page ".html"
    print "<!doctype html><ul>" > file
    for (item = 0; item < 250; item++) print "<li class=c" (page * 50 + item % 50) "><a>x</a>" > file
    close(file)
  }
}'
"$PROGRAM" style.css site --out new.css > report
grep -qF '20,000 rules, 200 pages: 0 used, 10,000 possible, 0 kept, 10,000 removed.' report
head -n 10000 style.css | cmp - new.css

awk 'BEGIN {
  print "<!doctype html><p></p>" > "odd.html"
  for (depth = 0; depth < 400; depth++) print "<div>" > "odd.html"
  for (item = 0; item < 100000; item++) print "<i></i>" > "odd.html"
  for (step = 0; step < 100; step++) { down = down " div"; along = along " ~ i" }
  print "p" down " {}\np" along " {}\nbody" down " > i" along " {}" > "odd.css"
  for (depth = 0; depth < 10000; depth++) printf "@media print {" > "odd.css"
  printf ".gone {}" > "odd.css"
  for (depth = 0; depth < 10000; depth++) printf "}" > "odd.css"
}'
"$PROGRAM" odd.css odd.html --out new.css > report
grep -qF '4 rules, 1 page: 1 used, 0 possible, 0 kept, 3 removed.' report
test "$(grep -c @media new.css)" = 0

# The end of the page isn't searched for again from each tag that never ends.
for start in '<a ' '</' '<?' '<!doctype'; do
  awk -v start="$start" 'BEGIN { for (count = 0; count < 200000; count++) printf "%s", start }' > open.html
  timeout 60 "$PROGRAM" style.css open.html > report
  grep -qF '20,000 removed.' report
done

# Each skipped file isn't compared with each file that's named.
mkdir -p many/named many/other
touch many/index.html
awk 'BEGIN { for (n = 0; n < 5000; n++) print "many/named/" n ".inc many/other/" n ".inc" }' | xargs touch
for file in many/named/*; do echo '<nav>' > "$file"; done
echo 'p{}' > small.css
timeout 60 "$PROGRAM" small.css many many/named/* > report
test "$(grep -c '^skipped   many/other/' report)" = 5000
test "$(grep -c '^skipped' report)" = 5000

# A script isn't searched again for each name, and its lines aren't counted again for each mention.
awk 'BEGIN {
  for (line = 0; line < 500000; line++) print "show(item, \"x" line "\", c" (line % 15000) ");"
}' > site/app.js
timeout 60 "$PROGRAM" style.css site --scripts --out new.css > report
grep -qF '20,000 rules, 200 pages: 0 used, 10,000 possible, 5,000 kept, 5,000 removed.' report
grep -qF 'site/app.js:15000 mentions "c14999"' report
head -n 15000 style.css | cmp - new.css

# A long name's starts aren't each stored, and nor is the text of each script that's left open.
awk 'BEGIN { printf "."; for (n = 0; n < 200000; n++) printf "a-"; print "b{}" }' > long.css
for start in '<script>' '<svg><script><![CDATA['; do
  awk -v start="$start" 'BEGIN { for (n = 0; n < 20000; n++) print start; print "`a-a-`" }' > open.html
  timeout 60 "$PROGRAM" long.css open.html --scripts > report
  grep -qF 'open.html:1 mentions "a-a-a-' report
done

# Many lists are trimmed, and a long list's selectors aren't each compared with all the dead ones.
awk 'BEGIN {
  for (rule = 0; rule < 10000; rule++) {
    print ".old" rule ", li.c" rule " a, .c" (rule + 10000) " {}" > "lists.css"
    print "li.c" rule " a" (rule < 5000 ? ", .c" (rule + 10000) : "") " {}" > "expected.css"
  }
}'
timeout 60 "$PROGRAM" lists.css site --trim --scripts --out new.css > report
cmp expected.css new.css
test "$(grep -c '^ *trimmed: ' report)" = 15000

awk 'BEGIN { for (n = 0; n < 100000; n++) print ".old" n ", li,"; print "a{}" }' > list.css
timeout 60 "$PROGRAM" list.css site/0.html --trim --out new.css > report
awk 'BEGIN { for (n = 1; n < 100000; n++) printf "li, "; print "li,\na{}" }' | cmp - new.css
test "$(grep -c '^ *trimmed: ' report)" = 100000

# An element's ancestors aren't searched for an editor each time that it's asked whether it's empty.
awk 'BEGIN {
  print "<!doctype html><div contenteditable>" > "editor.html"
  for (depth = 0; depth < 400; depth++) print "<div>" > "editor.html"
  for (item = 0; item < 100000; item++) print "<i>x</i>" > "editor.html"
  for (rule = 0; rule < 200; rule++) print "i:empty {}" > "editor.css"
}'
timeout 60 "$PROGRAM" editor.css editor.html > report
grep -qF '200 possible, 0 kept, 0 removed.' report

# Any amount of whitespace may come before a named page's first tag.
awk 'BEGIN { for (n = 0; n < 1000000; n++) print "         " }' > blank
{ cat blank; echo '<nav><p>'; } > padded
timeout 60 "$PROGRAM" small.css padded > report
grep -qF 'padded:1000001:6 <p>' report
if timeout 60 "$PROGRAM" small.css blank 2> error; then exit 1; fi
grep -qF 'ending in .html' error

# One byte at the end of a large stylesheet shows that it isn't UTF-8.
awk 'BEGIN { for (n = 0; n < 50000; n++) print "@charset \"utf-8\"; .é" n ", .e" n " {}" }' > old.css
printf '/* \251 */' >> old.css
timeout 60 "$PROGRAM" old.css site/0.html --trim > report
grep -qF '50,000 kept, 0 removed.' report
test "$(grep -c '^ *trimmed: ' report)" = 50000
