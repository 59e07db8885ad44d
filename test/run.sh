#!/bin/sh
# Runs the built program, $PROGRAM, on files and pipes. It starts in an empty folder. Writing into
# the input is tried by redirects.sh.
set -eu

printf 'n\ta(n)\r\n1\t007\r\n2\t-123456789012345678901234567890' > table
"$PROGRAM" pack table packed
"$PROGRAM" unpack packed copy
cmp table copy

# When the packed bytes go to standard output, the rules go to standard error.
ln -s /dev/stdout stream
for output in - /dev/stdout /dev/fd/1 stream; do
  "$PROGRAM" pack - "$output" < table 2> rules | "$PROGRAM" unpack - - | cmp table -
  grep -q 'terms 1 to 4: plain numbers' rules
done

code=0
"$PROGRAM" unpack table copy 2> error || code=$?
test "$code" = 1
grep -q "isn't a packed table" error
cmp table copy

# Output that can't be written is reported like any other file.
if [ -w /dev/full ]; then
  for command in 'pack table packed' 'pack table -' 'unpack packed -' 'rules packed' 'term packed 1'; do
    code=0
    "$PROGRAM" $command > /dev/full 2> error || code=$?
    test "$code" = 2
    grep -q '^recpack: .*the disk is full' error
  done
fi

# Looking up a term makes no file.
test "$("$PROGRAM" term - 2 < packed)" = 'term 2 is 7'
test ! -e 2

# A terminal or another device may be both.
"$PROGRAM" pack - - < /dev/null > /dev/null 2> rules

# Any other file is replaced, when standard input is a file too.
"$PROGRAM" pack - copy < table
cmp packed copy
