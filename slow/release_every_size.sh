#!/bin/sh
# Releases a program for each size of whole number. Run it from the package's folder.
exec test/release.sh u8 i8 u16 i16 u32 i32 u64 Int i128
