#!/bin/sh
# Checks the answers of the benchmark's jobs at their full size, in an optimized build.
set -eu

stet build bench/check.stet -o tmp/check
tmp/check
