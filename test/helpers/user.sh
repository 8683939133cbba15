# For scripts that use the package as a user would, from a program that has added it. A script
# sources this at the top of the project.
set -eu
package=$(pwd)
work=$(mktemp -d)
trap 'rm -rf "$work"' EXIT

# Runs a command, and shows what it said only if it fails. That's left in said.txt either way.
quietly() {
  "$@" >"$work/said.txt" 2>&1 || { cat "$work/said.txt"; exit 1; }
}

# Makes a program of this name that has added the package, and goes into its folder. Its main file
# is read from standard input, and ends with any lines that are in $OWN_CLAIM.
new_program() {
  quietly stet new "$work/$1" tool empty
  cd "$work/$1"
  quietly stet add "$package" debug/ochiai
  { cat; printf '%s' "${OWN_CLAIM-}"; } >src/main.stet
}

# Releases the current program, and expects it to print what's on standard input.
expect_release_prints() {
  cat >expected.txt
  quietly stet accept
  quietly stet release -v
  out/main >printed.txt
  diff expected.txt printed.txt
}
