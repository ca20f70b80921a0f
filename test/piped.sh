#!/bin/sh
# A PDF that's sent to standard output is the PDF and nothing else, so it can be piped to a printer.
set -eu

draw() { "$PROGRAM" pointed --span 1200 --rise 1000 --depth 250 --stones 10 --mortar 10 "$@"; }

draw > cutting_list
for name in /dev/stdout /dev/fd/1 /dev/./stdout /dev/fd/3; do
  draw -o "$name" 3>&1 2> errors | cat > piped
  cmp arch.pdf piped

  draw -o "$name" > redirected 3>&1 2> errors
  cmp arch.pdf redirected

  # The mason still sees the cutting list.
  sed "s|arch.pdf|$name|" cutting_list | cmp - errors
done
