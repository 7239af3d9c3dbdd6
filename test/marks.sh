#!/bin/sh
# Marking a campaign's towns, name and phone numbers should at most double its time.
set -e
folder=$(mktemp -d)
trap 'rm -rf "$folder"' EXIT

stet build bench/check_marks.stet -o "$folder/marks"
"$folder/marks"
