# What the scripts that import the package share. They start in the package's folder.

package=$PWD
programs=$(mktemp -d)
trap 'rm -rf "$programs"' EXIT

# Makes the standard input the main file of a new program that imports the package, and moves to it.
new_program() {
  cd "$(mktemp -d "$programs/XXXXXX")"
  stet new . tool empty < /dev/null
  rm -f src/*.tests
  stet add "$package" local/wiring < /dev/null
  cat > src/main.stet
}
