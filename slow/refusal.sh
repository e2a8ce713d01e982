#!/bin/sh
# The slowest request there is: it goes through every calculator on the widest display, in vain.
said=$("$PROGRAM" --digits 4 --max-par 4 --count 10 --seed 1 2>&1)
code=$?
echo "$said"
[ "$code" = 1 ] && echo "$said" | grep -q "found only 9 of the 10 targets"
