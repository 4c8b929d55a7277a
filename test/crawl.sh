#!/bin/sh
# Checks that large buffers and large messages don't make jobs crawl, in an optimized build.
set -eu

stet build checks/crawl.stet -o tmp/crawl
tmp/crawl
