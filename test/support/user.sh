# Helpers for scripts that use the package as a user does. Source this from the package's folder.
set -eu

package=$PWD
scratch=$(mktemp -d)
trap 'rm -rf "$scratch"' EXIT

# Moves to a new project, a `tool` or a `package`, that has added this package.
new_project() {
  cd "$scratch"
  stet new user "$1" empty
  cd user
  stet add "$package" you/termlog
}

expect_same() {
  [ "$1" = "$2" ] || { printf 'Expected:\n%s\nGot:\n%s\n' "$2" "$1"; exit 1; }
}

# Expects src/main.stet to print this, both when it's run and as a release.
expect_program_prints() {
  printed=$(stet run)
  expect_same "$printed" "$1"
  stet release
  printed=$(out/main)
  expect_same "$printed" "$1"
}
