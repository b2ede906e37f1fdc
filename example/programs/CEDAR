#!/bin/sh
# Allocates too few contracts.
echo "C-1 25"
