#!/bin/sh
set -e

# Builds checks/main.stet with real vector instructions, and runs it.
folder=$(mktemp -d)
trap 'rm -rf "$folder"' EXIT
stet build checks/main.stet -o "$folder/checks"
"$folder/checks"
