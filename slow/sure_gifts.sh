#!/bin/sh
# Runs test/sure_gifts.py with the default search. It takes two minutes when optimized, and far
# longer in a development build.
exec "$(dirname "$0")/../test/sure_gifts.py" full
