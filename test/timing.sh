# For the scripts that time the built program.

# Runs these lines of a recipe, saves what it prints in the file report, and prints the seconds that
# it took. That's processor time, so that other work on the machine matters little.
seconds() {
  printf '%s\n' 'cement white' 'color marble tan' 'color brass gold' "$@" > floor
  used=$("$PROGRAM" floor --out tiles > report && times) || exit
  echo "$used" | awk -F '[ms]' 'NR == 2 { print 60 * $1 + $2 }'
}
