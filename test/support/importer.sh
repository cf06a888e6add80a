# What the scripts that import the package share. They start in the package's folder.

package=$PWD
programs=$(mktemp -d)
trap 'rm -rf "$programs"' EXIT

# Makes the standard input the main file of a new program that imports the package, and moves to it.
new_program() {
  cd "$(mktemp -d "$programs/XXXXXX")"
  stet new . tool empty < /dev/null
  rm -f src/*.tests
  stet add "$package" local/wiring < /dev/null
  cat > src/main.stet
}

# The same, with a claim that has nothing to do with diagrams. The program has to be released, and
# then to print $1.
releases_and_prints() {
  new_program
  cat >> src/main.stet <<'END'

fn next(number: u8) -> Int {
  claim result > number

  Int(number) + 1
}
END

  stet release
  printed=$(out/main)
  if [ "$printed" != "$1" ]; then
    printf 'It printed:\n%s\nand should have printed:\n%s\n' "$printed" "$1" >&2
    exit 1
  fi
}
