#!/bin/sh
# Runs the built program on six kinds of large drawing, each within a time limit:
# 1. 50,000 lines with branches and marked comments.
# 2. The same size, with icons and unmarked comments.
# 3. 20,000 outermost lines that could each be prose.
# 4. 50,000 lines in AsciiDoc, with line breaks, ranges and lists of wildcards.
# 5. 50,000 names that are ignored and absent, with a named move.
# 6. 50,000 lines of a subfolder in Windows' style, inside <pre>.
set -eu

# 1. Every folder has lost a file and gained one.
mkdir big
echo 'big/' > tree.txt
for folder in $(seq 100 599); do
  mkdir "big/d$folder"
  (cd "big/d$folder" && touch $(seq -f 'f%g.py' 101 200))
  echo "├── d$folder/"
  seq -f '│   ├── f%g.py # a comment' 100 199
done >> tree.txt

timeout 60 "$PROGRAM" update tree.txt --dir big > out
[ "$(grep -c ': missing: ' out)" = 500 ]
[ "$(grep -c ': unmentioned: ' out)" = 500 ]
[ "$(grep -c '# a comment' tree.txt)" = 49500 ]
timeout 60 "$PROGRAM" check tree.txt --dir big

# 2. Only the folder can tell these comments from their names.
mkdir bare
echo '📦 bare' > close.txt
for folder in $(seq 100 599); do
  mkdir "bare/d$folder"
  (cd "bare/d$folder" && touch $(seq -f 'f%g' 101 200))
  echo "├── 📂 d$folder: a folder"
  seq -f '│   ├── 📄 f%g has a comment' 100 199
done >> close.txt

timeout 60 "$PROGRAM" update close.txt --dir bare > out
[ "$(grep -c ': missing: ' out)" = 500 ]
[ "$(grep -c '📄 f[0-9]*  has a comment' close.txt)" = 49500 ]
timeout 60 "$PROGRAM" check close.txt --dir bare

# 3. With no root or indent, each line could be prose until the folder shows that it's not.
mkdir flat flat/src
(cd flat && touch src/a.py b.py $(seq -f 'f%g' 1 20000))
for line in 'f%g has a comment' 'f%g: has a comment' '📄 f%g' 'f%g  # a comment'; do
  { printf '```\nsrc/\n  a.py\nb.py\n'; seq -f "$line" 1 20000; } > below.md
  { echo '```'; seq -f "$line" 1 20000; printf 'src/\n  a.py\nb.py\n'; } > above.md
  { printf '```\nsrc/\n  a.py\nb.py\n'; seq -f f%g 1 10000; seq -f "$line" 10001 20000; } > half.md
  for document in below.md above.md half.md; do
    timeout 30 "$PROGRAM" check "$document" --dir flat
  done
done

# 4. This draws the first trial's folder, between four dots.
{
  printf '....\nbig/<br>\n'
  for folder in $(seq 100 599); do
    echo "├── d$folder/<br>"
    seq -f '│   ├── f%g.py # a comment<br>' 100 197
    echo '│   ├── f198.py ... f200.py<br>'
    echo '│   └── *.md, f1*<br>'
  done
  echo '....'
} > marks.adoc

timeout 120 "$PROGRAM" update marks.adoc --dir big > out
[ "$(grep -c ': missing: ' out)" = 500 ]
[ "$(wc -l < out)" -eq 1001 ]
[ "$(grep -c '<br>$' marks.adoc)" = 50001 ]
timeout 60 "$PROGRAM" check marks.adoc --dir big

# 5. On a fresh clone, every file that's drawn is ignored by its folder's own .gitignore.
mkdir fresh
echo '.' > fresh.txt
for folder in $(seq 100 599); do
  mkdir "fresh/d$folder"
  touch "fresh/d$folder/new.py"
  printf '*.log\nout*/\n' > "fresh/d$folder/.gitignore"
  echo "├── d$folder/"
  seq -f '│   ├── f%g.log # a comment' 100 149
  seq -f '│   ├── out%g has a comment' 150 199
done >> fresh.txt

mv fresh/d100 fresh/moved
timeout 120 "$PROGRAM" update fresh.txt --dir fresh --move d100=moved > out
[ "$(grep -c ' is ignored and absent$' out)" = 50000 ]
[ "$(grep -c ': unmentioned: ' out)" = 500 ]
[ "$(grep -c ' a comment' fresh.txt)" = 50000 ]
timeout 60 "$PROGRAM" check fresh.txt --dir fresh > out

# 6. The top holds one more of the drawn folders than the subfolder does.
mkdir page page/web
printf '<pre>\nweb/\n' > page.html
for folder in $(seq 100 599); do
  mkdir "page/$folder - part" "page/web/$folder - part"
  (cd "page/web/$folder - part" && touch $(seq -f 'f%g.py' 101 199))
  echo "├───$folder - part"
  seq -f '│       f%g.py  # a comment' 100 199
done >> page.html

mkdir page/gone
echo '└───gone</pre>' >> page.html
timeout 120 "$PROGRAM" update page.html --dir page > out
[ "$(grep -c ': missing: web/' out)" = 501 ]
[ "$(grep -c '───f[0-9]*.py  *# a comment' page.html)" = 49500 ]
tail -n 1 page.html | grep -q 'f199.py .*</pre>$'
timeout 60 "$PROGRAM" check page.html --dir page
