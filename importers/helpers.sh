# For scripts that try the package as its users get it. They start in the package's folder.
set -eu
package=$PWD
scratch=$(mktemp -d)
trap 'rm -rf "$scratch"' EXIT

# Prints README.md's Nth block in a language, as in `readme_block stet 1`.
readme_block() {
  awk -v fence="\`\`\`$1" -v wanted="$2" '
    /^```/ { is_inside = $0 == fence && ++count == wanted; next }
    is_inside' "$package/README.md"
}

# Makes a new program that has added the package, with this name and source, and goes to its folder.
new_program() {
  echo "== $1"
  stet new "$scratch/$1" tool >/dev/null
  cd "$scratch/$1"
  rm -r src/* test
  stet add "$package" local/entities >/dev/null
  printf '%s\n' "$2" >src/main.stet
}

# The same for one of this project's programs, which know the package by a shorter name.
copy_program() {
  new_program "$(basename "$1" .stet)" "$(sed 's|^import entities|import local/entities|' "$package/$1")"
}

# Runs a command, which has to succeed and print just the text that comes first.
prints() {
  printf '%s\n' "$1" >"$scratch/expected"
  shift
  "$@" >"$scratch/printed"
  diff "$scratch/expected" "$scratch/printed"
}

# The program can be released for each target, and then prints this text.
release_prints() {
  stet release
  prints "$1" out/main
  prints "$1" stet run --js --release
  prints "$1" stet run --wasm --release
}

# The last release repeated none of the package's proofs. A time limit wouldn't show that, since
# this machine may have them in its cache.
skipped_our_proofs() {
  grep -q '^claims: .*not proved here, because they all belong to packages' out/main.report || {
    echo "wrong: a first release would wait for the package's proofs"
    return 1
  }
}
