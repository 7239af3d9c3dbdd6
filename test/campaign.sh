#!/bin/sh
# Fits the whole campaign in bench/, and compares every version with what the first machine found.
# That one had no shortcut but dropping the branches that others had outdone.
set -e
folder=$(mktemp -d)
trap 'rm -rf "$folder"' EXIT

stet build bench/campaign.stet -o "$folder/campaign"
"$folder/campaign" print > "$folder/versions"
echo "3af21ca1f86a398ecfa085a1df94fb9565e4c45e78504a35472c68d8e7dac631  $folder/versions" | sha256sum -c
