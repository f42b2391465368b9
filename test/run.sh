#!/bin/sh
# Runs the built program, $PROGRAM, on a real folder that has links and awkward names.
set -eu

expect_exit() {
  expected=$1
  shift
  code=0
  "$PROGRAM" "$@" > out 2> err || code=$?
  if [ "$code" != "$expected" ]; then
    echo "$*: expected exit code $expected, but got $code: $(cat out err)"
    exit 1
  fi
}

# Lists all that's in the folder, with what would show that it had been touched.
describe() { ls -lAiR --full-time app; }

mkdir -p app/src app/docs
touch app/src/main.py app/src/new.py app/docs/a.md 'app/odd # name' "app/$(printf 'latin\351')"
ln -s .. app/src/loop
mkfifo app/pipe
cat > LAYOUT.md <<'END'
Intro

    app/
    |-- docs/
    |   `-- ...
    `-- src/ # code
        |-- main.py # start
        `-- old.py # dates
END
chmod 640 LAYOUT.md
describe > before

expect_exit 1 check LAYOUT.md --dir app
grep -qxF 'LAYOUT.md:8: missing: src/old.py' out
expect_exit 0 update LAYOUT.md --dir app
grep -qxF 'LAYOUT.md:8: dropped the comment on src/old.py: # dates' out
grep -qxF '    |-- "odd # name"' LAYOUT.md
grep -qxF '    |-- src/         # code' LAYOUT.md
grep -qxF '    |   |-- main.py  # start' LAYOUT.md
[ "$(stat -c %a LAYOUT.md)" = 640 ]
expect_exit 0 check LAYOUT.md --dir app

# A correct document isn't even saved again.
stamp=$(stat -c '%i %y' LAYOUT.md)
expect_exit 0 update LAYOUT.md --dir app --tidy
[ "$(stat -c '%i %y' LAYOUT.md)" = "$stamp" ]

describe | diff before -

expect_exit 2 check missing.md
expect_exit 2 update
expect_exit 0 --help
