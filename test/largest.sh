#!/bin/sh
# Runs the built program at the ends of its limits.
set -eu

draws() {
  "$PROGRAM" "$@" > out
  grep -q '^Wrote ' out
  [ "$(tail -n 1 arch.pdf)" = '%%EOF' ]
  rm arch.pdf
}

refuses() {
  reason=$1
  shift
  code=0
  "$PROGRAM" "$@" 2> err || code=$?
  [ "$code" = 1 ]
  grep -q "$reason" err
  [ ! -e arch.pdf ]
}

# The most stones, and then nearly the most sheets for one stone.
draws pointed --span 1000000 --rise 1000000 --depth 300 --stones 10000 --mortar 10
draws semicircular --span 62000 --depth 500 --stones 1 --mortar 10

# The flattest arch, the steepest and the smallest.
draws segmental --span 1000000 --rise 0.000001 --depth 100 --stones 9999 --mortar 1
draws pointed --span 0.000001 --rise 1000 --depth 0.1 --stones 9 --mortar 0
draws semicircular --span 0.1 --depth 0.1 --stones 1 --mortar 0

# A very steep arch's outer point is far above its crown, so this keystone is 14 km tall.
refuses sheets pointed --span 0.000001 --rise 1000 --depth 100 --stones 9 --mortar 0
refuses sheets pointed --span 0.000001 --rise 1000000 --depth 1000000 --stones 2 --mortar 0 --unit inch
refuses sheets pointed --span 1000000 --rise 1000000 --depth 1000000 --stones 10000 --mortar 0 --unit inch
refuses swallow pointed --span 1000000 --rise 1000000 --depth 1 --stones 10000 --mortar 1000000 --unit inch

# The most stones beside a keystone, and the longest searches for a width and a depth that work.
many="pointed --span 1000000 --rise 1000000 --depth 300 --stones 9999 --mortar 10"
draws $many --key-width 2000 --key-depth 2000
refuses 'at most .* wide' $many --key-width 1000000
refuses 'at least .* deep' $many --key-width 200 --key-depth 0.000001

# The tallest keystone, and the widest flat top.
draws segmental --span 1000000 --rise 0.000001 --depth 100 --stones 9999 --mortar 1 --key-depth 1000000
refuses sheets pointed --span 0.000002 --rise 1000000 --depth 1 --stones 9999 --mortar 0 --key-width 0.000001 --key-depth 1000000 --unit inch

# The same ends in fractions: the most stones, the largest radius and the longest searches.
fractions="--unit inch --fractions --paper a0"
draws segmental --span 1000000 --rise 0.000001 --depth 1/64 --stones 10000 --mortar 1/64 $fractions
many="pointed --span 99999-63/64 --rise 99999-63/64 --depth 11-13/16 --stones 9999 --mortar 3/8 $fractions"
draws $many --key-width 80-1/2 --key-depth 80-1/2
refuses 'at most [0-9/-]* in wide' $many --key-width 999999-63/64
refuses 'at least [0-9/-]* in deep' $many --key-width 8 --key-depth 1/64
refuses 'at most [0-9/-]* in$' $many --mortar 999999-63/64
