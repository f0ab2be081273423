#!/bin/sh
# Tests the output and exit codes of the built program, $PROGRAM. It runs in an empty folder.
set -eu

# Runs a command, saves what it prints in the files out and err, and checks its exit code.
expect_exit() {
  expected_code=$1
  shift
  code=0
  "$@" > out 2> err || code=$?
  if [ "$code" != "$expected_code" ]; then
    echo "$*: expected exit code $expected_code, but got $code: $(cat err)"
    exit 1
  fi
}

expect_text() {
  grep -qF -- "$2" "$1" || { echo "expected '$2' in $1, but got: $(cat "$1")"; exit 1; }
}

printf 'page 8 4\n2 2 4 #0000ff\n' > plot
expect_exit 0 "$PROGRAM" plot --dpi 72 --out f.pdf --preview f.png
expect_text out 'marks read: 1'

expect_exit 2 "$PROGRAM" missing --dpi 72 --out f.pdf --preview f.png
expect_text err 'no such file or folder'

expect_exit 2 "$PROGRAM" - --dpi 72 --out plot --preview f.png < plot
expect_text err 'an output would overwrite the input'
expect_text plot 'page 8 4'

ln -s new.pdf link
expect_exit 2 "$PROGRAM" plot --dpi 72 --out new.pdf --preview link
expect_exit 0 test -L link
expect_exit 1 test -e new.pdf

expect_exit 2 "$PROGRAM" plot --dpi 72 --out f.pdf --preview f.png --drop-redundant=yes

expect_exit 0 "$PROGRAM" --help
expect_text out usage
expect_text out '--min-size P'

expect_exit 2 "$PROGRAM" plot --dpi 72 --out new.pdf --preview new.png --min-size '1 '
expect_text err '--min-size'
expect_exit 1 test -e new.pdf -o -e new.png

expect_exit 0 "$PROGRAM" plot --dpi 72 --out /dev/stdout --preview f.png
cmp out f.pdf
expect_text err 'marks read: 1'

# This page has just as many pixels as the limit allows.
printf 'page 14400 14400\n5 5 4 #ff0000\n' > largest
expect_exit 0 "$PROGRAM" largest --dpi 2400 --out f.pdf --preview /dev/null
expect_text out 'of 230400000000'

# It can be thinned too.
{ cat largest; echo '5 5 2 #ff0000'; } > largest_twice
expect_exit 0 "$PROGRAM" largest_twice --dpi 2400 --out f.pdf --preview /dev/null --drop-redundant
expect_text out 'dropped though visible: 1'

# With one more dot per inch it's refused, though the pipe stays open.
mkfifo pipe
exec 3<> pipe
cat largest >&3
expect_exit 2 timeout 20 "$PROGRAM" - --dpi 2401 --out f.pdf --preview f.png < pipe
expect_text err 'use --dpi 2400 or less'

# Only the triangle is redundant, since the diamond is on the orange circle.
cat > corners <<END
page 14400 14400
10 10 6 #1f77b4
10.5 10 3 #1f77b4 triangle
14390 14390 6 #1f77b4 square
14390 14390 3 #ff7f0e
14390 14390 1 #1f77b4 diamond
END
expect_exit 0 "$PROGRAM" corners --dpi 600 --out f.pdf --preview /dev/null --drop-redundant
cmp out - <<END
marks read: 5
marks dropped: 1
marks kept: 4
kept though hidden: 0
dropped though visible: 1
pixels changed: 54 of 14400000000
END

# The largest minimum fills the page from far away, even at the finest resolution.
printf 'page 8 4\n-7000 7000 0.0001 #0000ff square\n' > far
expect_exit 0 "$PROGRAM" far --dpi 9600 --out f.pdf --preview f.png --min-size 14400
expect_text out 'pixels changed: 569778 of 569778'
