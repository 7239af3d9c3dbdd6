#!/bin/sh
# Long menus should get their versions, and about as quickly however the same copy is written.
set -e
folder=$(mktemp -d)
trap 'rm -rf "$folder"' EXIT

stet build bench/check_menus.stet -o "$folder/menus"
"$folder/menus"
