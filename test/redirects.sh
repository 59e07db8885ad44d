#!/bin/sh
# Has the built program, $PROGRAM, write or print to its own files. It starts in an empty folder.
set -eu

seq 100 > good_table
"$PROGRAM" pack good_table good_packed > /dev/null

# Runs a command line on fresh files. It has to end with this code, and leave the input as it was.
expect() {
  code=0 wanted=$1 input=$2 line=$3
  cp good_table table && cp good_packed packed && rm -f out
  eval "\"\$PROGRAM\" $line" > stdout 2> stderr || code=$?
  if [ "$code" != "$wanted" ] || ! cmp -s "$input" "good_$input"; then
    echo "expected exit code $wanted and an unchanged input from '$line', but got $code"
    cmp "$input" "good_$input"
    exit 1
  fi
}

# The command has to say why it's refused, and leave both files as they were.
expect_clash() {
  expect 2 table "$1"
  cmp packed good_packed
  grep -q 'would overwrite the input' stderr
}

cp good_table table
ln table hard_link
ln -s table table.link
ln -s packed packed.link

# The input isn't overwritten, whatever name it goes by.
expect_clash 'pack table table.link'
expect_clash 'pack hard_link table'
expect_clash 'pack - table < table'
expect_clash 'unpack packed packed'
expect_clash 'unpack - packed < packed'
(read -r first_line && expect_clash 'pack - table') < table

# Nor is it by any way of giving the input, with any way of giving the output.
for from in table - /dev/stdin; do
  for to in table - /dev/stdout; do
    expect_clash "pack $from $to < table >> table"
    expect_clash "pack $from $to <> table 1<> table"
  done
done

expect_clash 'term packed 2 >> packed'
expect_clash 'term - 2 < packed >> packed'
expect_clash 'rules packed >> packed'
expect 2 table 'pack table - > out 2>&1'
expect_clash 'pack table out >> table'
expect 2 packed 'term packed 5 >> packed 2>&1'

# Whatever a command would print, and wherever that's sent, none of it reaches the input. Takes the
# input, and the exit codes with no redirect and with standard output sent to the input.
sweep() {
  for given in "$1" "$1.link" "- < $1" "/dev/stdin < $1"; do
    usual=$2
    command=$(echo "$4" | sed "s|INPUT|$given|")
    expect "$usual" "$1" "$command"
    expect "$usual" "$1" "$command > log 2>&1"
    expect "$3" "$1" "$command >> $1"
    expect "$3" "$1" "$command 1<> $1"
    expect 2 "$1" "$command 2>> $1"
    expect 2 "$1" "$command >> $1 2>&1"
  done
}

expect 2 packed 'rules packed --help >> packed'
sweep table 0 2 'pack INPUT out'
sweep table 2 2 'pack INPUT missing/out'
sweep packed 2 2 'unpack INPUT'
sweep packed 0 0 'unpack INPUT out'
sweep packed 0 2 'unpack INPUT -'
sweep packed 0 2 'rules INPUT'
sweep packed 2 2 'rules INPUT --wrong'
sweep packed 2 2 'rules INPUT extra'
sweep table 1 2 'rules INPUT'
sweep packed 0 2 'term INPUT 5'
sweep packed 2 2 'term INPUT 0'
sweep packed 2 2 'term INPUT 9999999'

# The rules aren't printed into the packed file either, by any name for standard output.
ln -s /dev/stdout stream
for output in - /dev/stdout /dev/fd/1 stream; do
  expect 2 table "pack table $output > out 2>&1"
  expect 2 table "pack table $output > out 2>> table"
  expect 0 table "pack table $output > out"
  cmp out good_packed

  # A pipe may take both.
  "$PROGRAM" pack table "$output" 2>&1 | grep -aq 'bytes packed into'
done

expect 0 table 'pack table - > /dev/null 2>&1'

# A file that's named is replaced, so nothing that's printed can reach the new one.
for redirect in '> out' '>> out' '2> out' '> out 2>&1'; do
  expect 0 table "pack table out $redirect"
  cmp out good_packed
done
