#!/bin/sh
# The built server refuses to start with a token for a name that it doesn't know.
set -e
status=0
TOKENS=thermal:token-of-thermal-for-tests timeout 20 "$PROGRAM" 2>log || status=$?
test "$status" = 2
grep -q 'each name in TOKENS' log
