#!/bin/sh
# Follows moves in drawings of 50,000 lines.
set -eu

# Every folder has been renamed, and has sent one file to a new folder.
mkdir big big/misc
echo '.' > was.txt
for folder in $(seq 100 599); do
  mkdir "big/new$folder"
  (cd "big/new$folder" && touch __init__.py $(seq -f "f$folder-%g.py" 2 99) "../misc/f$folder-1.py")
  echo "├── old$folder/"
  echo '│   ├── __init__.py # a comment'
  seq -f "│   ├── f$folder-%g.py # a comment" 1 99
done >> was.txt

cp was.txt guessed.txt
timeout 120 "$PROGRAM" update guessed.txt --dir big --follow --force > out
[ "$(grep -c ': moved: ' out)" = 1000 ]
[ "$(wc -l < out)" -eq 1001 ]
[ "$(grep -c '# a comment' guessed.txt)" = 50000 ]
timeout 60 "$PROGRAM" check guessed.txt --dir big

# Naming the same moves gives the same drawing.
cp was.txt named.txt
moves=$(sed -n 's/.*: moved: \(.*\) -> \(.*\)/--move \1=\2/p' out)
timeout 120 "$PROGRAM" update named.txt --dir big $moves > out
cmp named.txt guessed.txt

# Every gone folder fits every new one, so just the files with names of their own are followed.
mkdir alike
(cd alike && mkdir $(seq -f 'new%g' 1 5000))
(cd alike && touch $(seq -f 'new%g/index.js' 1 5000) $(seq -f 'new%g/style.css' 1 5000))
echo '.' > alike.txt
for folder in $(seq 1 5000); do
  : > "alike/new$folder/part$folder.js"
  printf '├── old%s/\n│   ├── index.js\n│   ├── style.css\n│   └── part%s.js\n' "$folder" "$folder"
done >> alike.txt

timeout 120 "$PROGRAM" update alike.txt --dir alike --follow --force > out
[ "$(grep -c ': moved: ' out)" = 5000 ]
[ "$(grep -c ': missing: ' out)" = 5000 ]
timeout 60 "$PROGRAM" check alike.txt --dir alike
