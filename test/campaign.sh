#!/bin/sh
# Fits the whole campaign in bench/, and compares every version with what the first machine found.
# That one had no shortcut but dropping the branches that others had outdone. It shared no full
# stops, so it was given the same choices with each shared stop already taken out.
set -e
folder=$(mktemp -d)
trap 'rm -rf "$folder"' EXIT

stet build bench/check_campaign.stet -o "$folder/campaign"
"$folder/campaign" print > "$folder/versions"
echo "652ffc9b209e69034f38fd5d4a7aa01e40d24ce413290ec6ff9dd21f0c4459d8  $folder/versions" | sha256sum -c
