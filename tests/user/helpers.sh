# For scripts that use the package as a user does, from new programs outside the project.
set -eu

package=$PWD
work=$(mktemp -d)
trap 'rm -rf "$work"' EXIT

# Prints the example in README.md whose code has these words, and fails unless just one has them.
# With `stet` it prints that code, and with `text` the output that's shown below it.
readme_example() {
  awk -v language="$1" -v words="$2" '
    /^```./ { fence = substr($0, 4); block = ""; next }
    /^```$/ {
      if (fence == "stet") { is_wanted = index(block, words) > 0 }
      if (is_wanted && fence == language) { printf "%s", block; found++ }
      if (fence != "stet") { is_wanted = 0 }
      next
    }
    { block = block $0 "\n" }
    END { exit found != 1 }
  ' "$package/README.md"
}

# Makes a program whose source is on standard input, adds the package, and goes to its folder.
new_program() {
  stet new "$work/$1" tool empty
  cd "$work/$1"
  cat > src/main.stet
  package_name=$(sed -n 's|.*`stet add PATH/TO/THIS/FOLDER \([^`]*\)`.*|\1|p' "$package/README.md")
  stet add "$package" "$package_name"
}

# Like new_program, for one of the project's own programs. Only its import line is changed.
copy_program() {
  sed 's|^import cpualarm|import local/cpualarm|' "$package/$2" > "$work/$1.stet"
  new_program "$1" < "$work/$1.stet"
}

# Runs a built program, which has to succeed and print just what's in the file.
expect_output() {
  "$1" > printed
  diff "$2" printed
}

# Releases a program that has no claims, with no results kept from earlier runs. That mustn't make it
# prove the package's, which takes minutes. A `proved require` on any `pub` function would.
release_without_proofs() {
  stet release --fresh
  grep 'claims: .* not proved here, because they all belong to packages' out/main.report
}

# Tries the program in a file, which has to print what's on standard input.
try_program() (
  name=$(basename "$1" .stet)
  cat > "$work/$name.expected"

  stet build "$1" -o "$work/$name.inside"
  copy_program "$name" "$1"
  expect_output "$work/$name.inside" "$work/$name.expected"
  stet build
  expect_output tmp/main "$work/$name.expected"
  release_without_proofs
  expect_output out/main "$work/$name.expected"
)
