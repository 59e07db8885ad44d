#!/bin/sh
# Sends what the built program, $PROGRAM, prints to its own files. It starts in an empty folder.
set -eu

seq 100 > good_table
"$PROGRAM" pack good_table good_packed > /dev/null

# Runs a command line on fresh files. It has to end with this code, and leave the input as it was.
expect() {
  code=0 wanted=$1 input=$2 line=$3
  cp good_table table && cp good_packed packed && rm -f out
  eval "\"\$PROGRAM\" $line" > stdout 2> stderr || code=$?
  if [ "$code" != "$wanted" ] || ! cmp -s "$input" "good_$input"; then
    echo "expected exit code $wanted and an unchanged input from '$line', but got $code"
    cmp "$input" "good_$input"
    exit 1
  fi
}

expect 2 packed 'rules packed >> packed'
expect 2 table 'pack table - > out 2>&1'
expect 2 table 'pack table out >> table'
expect 2 packed 'term packed 5 >> packed 2>&1'
