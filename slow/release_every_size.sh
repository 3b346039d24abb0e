#!/bin/sh
# Releases a new program for each size of whole number. Run it from the package's folder.
set -eu

for type in u8 i8 u16 i16 u32 i32 u64 Int i128; do
  test/release.sh $type
done
