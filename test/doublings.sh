#!/bin/sh
# Runs a very long calculation through the built program, $PROGRAM, which mustn't run out of stack.
set -eu

# A sum of 131,072 doublings of one size, from the largest down, and then that size once more.
bounds='where align(X) == 1, align(T) == 1'
{
  echo 'record Twice0<T> where align(T) == 1 { a: [T; 2] }'
  echo "record Sum0<X, T> $bounds { a: X, b: T }"
  for i in $(seq 17); do
    h=$((i - 1))
    echo "record Twice$i<T> where align(T) == 1 { a: Twice$h<Twice$h<T>> }"
    echo "record Sum$i<X, T> $bounds { a: Sum$h<Sum$h<X, Twice$h<T>>, T> }"
  done
  echo "record R<X, T> $bounds { a: Sum17<X, T>, b: T }"
} > doublings

"$PROGRAM" eval doublings R 8:1 0:1 > layout
[ "$(tail -n 1 layout)" = "  size = 8" ] || { echo "$(tail -n 1 layout), not 8"; exit 1; }
