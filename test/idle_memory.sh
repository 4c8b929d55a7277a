#!/bin/sh
# Checks that streams give their memory back when their buffers are made small.
set -eu

stet build checks/idle_memory.stet -o tmp/idle_memory
tmp/idle_memory
