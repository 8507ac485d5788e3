#!/bin/sh
# Runs the built program, $PROGRAM, on real files and links. It starts in an empty folder.
set -eu

mkdir -p site/docs elsewhere
echo '<!doctype html><nav><a class=home></a></nav>' > site/index.html
echo '<!doctype html><table><tr><td>' > site/docs/table
echo '<!doctype html><em>' > elsewhere/page.html
ln -s index.html site/home.html
ln -s ../elsewhere/library.js site/library.js
mkfifo site/pipe
truncate -s 1G site/blank.img  # Only its start is read.
printf 'nav .home:hover{}\nem{}\ntbody td{}\nnav.open{}\n:frob{}\n' > style.css

"$PROGRAM" style.css site --classes open --out new.css > report
printf 'nav .home:hover{}\ntbody td{}\nnav.open{}\n:frob{}\n' | cmp - new.css
grep -qF 'site/docs/table:1:27 <td>' report
grep -qF '5 rules, 3 pages: 1 used, 2 possible, 1 kept, 1 removed.' report

# What isn't a page is listed, even a pipe or a broken link. A link to a folder or a named file isn't.
ln -s nowhere site/broken
ln -s docs site/manual
echo open > site/classes
ln -s classes site/classes-again
touch site/library.js.gz site/home.html.br
"$PROGRAM" style.css site --classes-file site/classes > report
printf 'skipped   site/%s: not taken for a page\n' blank.img broken pipe > skipped
grep '^skipped' report | cmp - skipped

expect_refusal() {
  code=0
  "$PROGRAM" "$@" > report 2> error || code=$?
  test "$code" = 1 && test -s error && test ! -s report && test ! -e refused.css
}

# An input isn't overwritten through a link.
ln -s style.css alias.css
expect_refusal style.css site --out alias.css
grep -q 'em{}' style.css

# A link to a folder isn't a packed page's original.
ln -s docs site/old.html
touch site/old.html.gz
expect_refusal style.css site --out refused.css
rm site/old.html site/old.html.gz

# Pages that are out of reach stop the run, since their rules would be lost.
for target in ../elsewhere/page.html ../elsewhere nowhere; do
  ln -s "$target" site/link.html
  expect_refusal style.css site --out refused.css
  rm site/link.html
done

# So do scripts that are out of reach, and pipes, but only if the folder's scripts are read.
expect_refusal style.css site --scripts --out refused.css
grep -qF site/library.js error
rm site/library.js site/library.js.gz
for make in 'ln -s nowhere' mkfifo; do
  $make site/odd.js
  expect_refusal style.css site --scripts --out refused.css
  grep -qF site/odd.js error
  "$PROGRAM" style.css site > report
  rm site/odd.js
done

# A folder may be named like a script. A script isn't overwritten through a link.
mkdir site/chart.js
echo 'make("em")' > site/chart.js/app.js
"$PROGRAM" style.css site --scripts > report
grep -qF 'site/chart.js/app.js:1 mentions "em"' report
ln -s site/chart.js/app.js soft.css
ln site/chart.js/app.js hard.css
for out in soft.css hard.css; do expect_refusal style.css site --scripts --out "$out"; done
grep -qF 'make("em")' site/chart.js/app.js

# A page is only read once, so its own scripts are found even if it comes through a pipe.
echo '<p onclick="make(`em`)">' | "$PROGRAM" style.css /dev/stdin --scripts > report
grep -qF '/dev/stdin:1 mentions "em"' report

# A pipe can't be given a page's name, so it may hold a page in any form.
echo 'Hello <em>you</em>' | "$PROGRAM" style.css /dev/stdin > report
grep -qF '/dev/stdin:1:7 <em>' report

# A file on standard input is looked at like any other, and is still read from its start.
echo '<em>' > fragment
"$PROGRAM" style.css /dev/stdin < fragment > report
grep -qF '/dev/stdin:1:1 <em>' report
expect_refusal style.css /dev/stdin --out refused.css < site/chart.js/app.js
