# What the scripts here share. One that uses these writes a model to the file `model`, and has the
# built program, $PROGRAM, leave its report in the file `out`.

# Prints just the figures, and fails if either process takes this many seconds.
dig_within() {
  (ulimit -t "$1" && exec "$PROGRAM" --no-maps model) > out
}

# Fails unless these are the figures in the table's last row.
expect_total() {
  test "$(grep '^Total' out | tr -s ' ')" = "Total $1"
}

# Fails unless the report ends by warning of this ore.
expect_unreached() {
  test "$(tail -n 1 out)" = "Warning: the model is too narrow to reach $1."
}

# Put this before an awk program to give it random whole numbers, which the variable `state` seeds.
awk_random='function below(limit) { state = state * 48271 % 2147483647; return state % limit }'
