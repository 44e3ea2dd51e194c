#!/bin/sh
# Adds the package to a new project, as a user would, and releases and runs README.md's example.
# The tests and the demo can't show that this works, since they're part of the package's project.
set -eu

package=$PWD
project=$(mktemp -d)
trap 'rm -rf "$project"' EXIT
cd "$project"

stet new . tool empty
rm -f src/main.tests
stet add "$package" local/folders

sed -n '/^```stet$/,/^```$/p' "$package/README.md" | sed '/^```/d' > src/main.stet
stet release
out/main > printed
diff - printed <<'END'
entry a
folder a/
folder b/
entry z
END
