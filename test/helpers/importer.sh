# A script sources this to move into a new project that has added the package, as a user's would.
set -eu

package=$PWD
project=$(mktemp -d)
trap 'rm -rf "$project"' EXIT
cd "$project"

stet new . tool empty
rm -f src/main.tests
stet add "$package" local/folders

# Saves standard input as the program NAME, which has to print the LINEs.
# Usage: program NAME LINE...
program() {
  mkdir "src/$1"
  cat > "src/$1/main.stet"
  expected="$1.expected"
  shift
  printf '%s\n' "$@" > "$expected"
}

# Releases every program, and checks what each one prints.
release_and_run() {
  stet release
  for expected in *.expected; do
    name=${expected%.expected}
    "out/$name" > "$name.printed"
    diff -u "$expected" "$name.printed"
  done
}
