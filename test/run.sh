#!/bin/sh
# Tests the output and exit codes of the built program, $PROGRAM. It runs in an empty folder.
set -eu

# Runs a command, saves what it prints in the files out and err, and checks its exit code.
expect_exit() {
  expected_code=$1
  shift
  code=0
  "$@" > out 2> err || code=$?
  if [ "$code" != "$expected_code" ]; then
    echo "$*: expected exit code $expected_code, but got $code: $(cat err)"
    exit 1
  fi
}

expect_text() {
  grep -qF -- "$2" "$1" || { echo "expected '$2' in $1, but got: $(cat "$1")"; exit 1; }
}

expect_exit 2 "$PROGRAM" query missing 0 0 0 12:00
expect_text err 'no such file or folder'

expect_exit 0 "$PROGRAM" --help
expect_text out usage

cat > source.json <<'END'
{
  "areas": [{"name": "Camp", "floor": 0, "ceiling": 100,
             "outline": [[0, 0], [100, 0], [100, 100], [50, 60], [0, 100]]}],
  "corridors": [{"name": "Clinic", "route": [[50, 70], [50, 500]], "width": 4,
                 "floor": 0, "ceiling": 120}]
}
END

expect_exit 1 "$PROGRAM" pack source.json --out air.bin --max-corners 3
expect_text err "Camp: no way was found to go below 4 corners that wouldn't close corridor \"Clinic\""
test ! -e air.bin

expect_exit 0 "$PROGRAM" pack source.json --out air.bin --max-corners 4
expect_exit 0 "$PROGRAM" query air.bin 50 60 100 12:00
expect_text out 'Camp: 0 to 100 m, 00:00-24:00'

# A link is another way to name the source.
ln -s source.json link.json
expect_exit 2 "$PROGRAM" pack source.json --out link.json
expect_text err 'would overwrite the source'

# However --out is named, and wherever the output goes, success leaves just the file's bytes there.
pack_to() {
  "$PROGRAM" pack source.json --out "$1" --max-corners 4 || echo "--out $1 failed" > failure
}

for name in /dev/stdout /dev/fd/1; do
  pack_to $name 2> err | cat > piped.bin
  pack_to $name 2> err > redirected.bin
  cmp air.bin piped.bin
  cmp air.bin redirected.bin
  expect_text err 'packed 1 area'
done

pack_to same.bin 2> err > same.bin
cmp air.bin same.bin
pack_to /dev/stderr 2>&1 > out | cat > piped.bin
cmp air.bin piped.bin
expect_text out 'packed 1 area'
pack_to /dev/null 2> err > /dev/null
test ! -e failure || { cat failure; exit 1; }
