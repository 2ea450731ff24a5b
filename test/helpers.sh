# What the scripts share. It has no #! line, so it isn't run as a test.

# Runs the program with the arguments after the first, which is the exit code that it has to give.
expect_exit() {
  expected=$1
  shift
  code=0
  "$PROGRAM" "$@" > stdout 2> stderr || code=$?
  [ "$code" = "$expected" ] || { echo "$*: exited with $code: $(cat stderr)"; exit 1; }
}
