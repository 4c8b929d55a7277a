#!/bin/sh
# Checks the answers of the benchmark's jobs at their full size, in an optimized build.
set -eu

stet build checks/full_load.stet -o tmp/full_load
tmp/full_load
