#!/bin/sh
# The test run in README.md's examples. out/reserve, which is built from test/reserve.c, stands in
# for a product: a loader with a 100 MiB buffer, and then ten workers with two thread stacks each.
out/reserve name loader private 100 sleep 500
for worker in 1 2 3 4 5 6 7 8 9 10; do
  out/reserve name worker threads 2 sleep 1000 &
done
wait
