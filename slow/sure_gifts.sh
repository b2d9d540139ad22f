#!/bin/sh
# Runs test/sure_gifts.py with the default search. It takes ten seconds when optimized, and minutes
# in a development build.
exec "$(dirname "$0")/../test/sure_gifts.py" full
