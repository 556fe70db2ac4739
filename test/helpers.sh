# Functions that the scripts share. This file has no #! line, so it isn't run as a test.

expect_equal() {
  [ "$1" = "$2" ] || { echo "expected '$2', but got '$1'"; exit 1; }
}

# Prints a line this many times.
copies() { yes "$2" | head -n "$1"; }
