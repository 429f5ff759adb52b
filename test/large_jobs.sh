# What the scripts of the largest jobs share. They source it.

# Runs the program with these options, over a thousand obstacles.
run_over_obstacles() {
  for place in $(seq 1 1000); do
    set -- "$@" --obstacle "$((place - 1)).5,$place,2"
  done

  "$PROGRAM" "$@"
}

# The picture $1 is complete, and has fewer than $2 bytes.
expect_picture() {
  test "$(tail -n 1 "$1")" = '</svg>'
  test "$(wc -c < "$1")" -lt "$2"
}
