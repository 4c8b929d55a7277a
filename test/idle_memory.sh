#!/bin/sh
# Checks that streams give their memory back when their buffers are made small.
set -eu

stet build bench/idle.stet -o tmp/idle
tmp/idle
