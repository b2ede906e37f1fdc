#!/bin/sh
# Allocates to the shorts in the order that they're listed.
exec awk '
  $1 == "assigned" { left = $2 }
  $1 == "short" { n = $3 < left ? $3 : left; left -= n; print $2, n }
'
