#!/bin/sh
# Runs the built program on the invented archive, and compares the results with test/beekeepers.
set -eu
here=$(dirname "$0")
cp -R "$here/../testdata/beekeepers" archives

fingerprint() {
  python3 -c '
import pathlib
for path in sorted(pathlib.Path("archives").glob("**/*")):
    print(path, path.stat().st_mtime_ns, path.stat().st_mode, path.is_file() and path.read_bytes())'
}

# The sample has two things in it that aren't mail, so the exit code is 1.
mend() {
  code=0
  "$PROGRAM" archives "$@" || code=$?
  test "$code" = 1
}

fingerprint > before
mend results
diff -u "$here/beekeepers/threads.txt" results/threads.txt
diff -u "$here/beekeepers/report.txt" results/report.txt

# A link that's left in OUT mustn't lead a save into the archives.
mkdir hard soft
ln archives/2004.mbox hard/threads.txt
ln -s ../archives/2004.mbox soft/threads.txt
mend hard
code=0
"$PROGRAM" archives soft || code=$?
test "$code" = 3

# Nor may one in the site.
mkdir -p hard/site soft-page/site
ln archives/2004.mbox hard/site/index.html
ln -s ../../archives/2004.mbox soft-page/site/index.html
mend hard --site
code=0
"$PROGRAM" archives soft-page --site || code=$?
test "$code" = 3
fingerprint | cmp - before

# Other names, in the opposite order, give the same threads and the same site.
mv archives/2004.mbox archives/z
mv archives/2013.mbox "archives/$(printf 'y\377')"
mv archives/pipermail archives/b
mv archives/rescued archives/a
mend renamed --site
diff -u results/threads.txt renamed/threads.txt
diff -ru hard/site renamed/site
