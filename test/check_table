# Helps the scripts that pack a million terms with the built program, $PROGRAM.

# Packs the table, and prints how many milliseconds of processor time that took.
timed_pack() {
  ("$PROGRAM" pack table packed > rules && times) > took
  awk -F '[ms ]+' 'NR == 2 { printf "%d", 1000 * (60 * ($1 + $3) + $2 + $4) }' took
}

# Machines differ, so time is counted in units of what it takes to pack the numbers up to a million.
seq 1000000 > table
unit=$(($(timed_pack) + 50))

# Takes the most bytes allowed, a line that should be among the rules, and awk code that prints term n.
# It may take up to $units of time, and call any awk $functions.
check() {
  awk "${functions-} BEGIN { a = 0; b = 1; for (n = 0; n < 1000000; n++) { $3 } }" > table
  took=$(timed_pack)
  "$PROGRAM" unpack packed - | cmp table -
  size=$(wc -c < packed)
  if [ "$size" -gt "$1" ] || ! grep -qF -- "$2" rules; then
    echo "expected at most $1 bytes and '$2', but got $size bytes and: $(head rules)"
    exit 1
  fi
  echo "$took ms: $2"
  if [ "$took" -gt $((units * unit)) ]; then
    echo "expected at most $((units * unit)) ms"
    exit 1
  fi
}

fibonacci='c = (a + b) % 1000000007; a = b; b = c'

# Takes a width and an awk expression for term n. Prints awk code that puts that many terms in each
# row, after a label, which is the row's first n.
labelled() {
  printf '%s' "if (n % $1 == 0) { printf \"%d:\", n }; printf \" %d%s\", $2, ((n + 1) % $1 ? \"\" : \"\\n\")"
}

cube='n * n % 1009 * n % 1009'
labelled_cubes=$(labelled 20 "$cube")
labelled_powers="$(labelled 10 b); b = 2 * b % 1000000007"
