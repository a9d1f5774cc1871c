#!/bin/sh
# Checks that spans which edits have split stay quick to renumber. This has to time an optimized
# build, since the work that growth.sh counts says too little about copying and sorting.
set -eu

stet build callers/splitting.stet -o tmp/splitting
tmp/splitting
