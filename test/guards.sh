#!/bin/sh
# An importer proves the package's guards again for its own device, and one that needs the prover of
# claims can stop a release. So only Window.resize, which has no device, may have such a guard.
set -eu

mkdir -p tmp
trap 'rm -f tmp/guards.txt' EXIT

stet check seekbuf.stet -v > tmp/guards.txt 2>&1
resize=$(grep -n 'fn Window.resize' window.stet | cut -d: -f1)
if grep 'left to the prover of claims' tmp/guards.txt | grep -v "^window.stet:$resize:"; then
  exit 1
fi
