#!/bin/sh
# Compiles each shape of vast copy in bench/. None should take much more than a second.
set -e
folder=$(mktemp -d)
trap 'rm -rf "$folder"' EXIT

stet build bench/check_vast.stet -o "$folder/vast"
shapes=$("$folder/vast")
status=0
for shape in $shapes; do
  timeout 20 "$folder/vast" "$shape" || { echo "$shape wasn't compiled within 20 s"; status=1; }
done

exit $status
