#!/bin/sh
# Runs the sandbox benchmark at its full size. The answers are those of the package before it was
# tuned.
set -eu
folder=$(mktemp -d)
trap 'rm -rf "$folder"' EXIT
stet build bench/sandbox.stet -o "$folder/sandbox"
"$folder/sandbox" > "$folder/seen"
diff - "$folder/seen" <<END
40000 jobs, digest 67caa3e3977e6cae
11438919680 bytes copied, 201076 frames in use
0 frames left
END
