#!/bin/sh
# With no terminal, --help prints the usage, and any other argument is refused.
set -eux

usage=$("$PROGRAM" --help </dev/null)
echo "$usage" | grep -q '^usage: shadow-tag$'

status=0
complaint=$("$PROGRAM" foo </dev/null 2>&1 >/dev/null) || status=$?
[ "$status" -eq 2 ]
echo "$complaint" | grep -q -e --help
