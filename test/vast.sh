#!/bin/sh
# Compiles the vast copy in bench/. It should take well under a second.
set -e
folder=$(mktemp -d)
trap 'rm -rf "$folder"' EXIT

stet build bench/vast.stet -o "$folder/vast"
timeout 20 "$folder/vast"
