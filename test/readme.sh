#!/bin/sh
# Follows README.md in a new project, with the commands and programs that it shows. Grants and
# limits are only checked in such a project.
set -eu

export LAYUP="$PWD"
scratch=$(mktemp -d)
trap 'rm -rf "$scratch"' EXIT
cd "$scratch"

# Prints a block of the README, given its section's heading and its language.
block() {
  awk -v heading="$1" -v fence="\`\`\`$2" '
    /^##/ { in_section = ($0 == heading) }
    in_block && $0 == "```" { exit }
    in_block { print }
    in_section && $0 == fence { in_block = 1 }
  ' "$LAYUP/README.md" | grep ''
}

# The program in this section has to print what's shown below it.
runs_as_shown() {
  block "$1" stet > src/main.stet
  block "$1" text > "$scratch/shown"
  stet run > "$scratch/printed"
  diff "$scratch/shown" "$scratch/printed"
}

block '## Building a harness' sh > commands
. ./commands
runs_as_shown '## Building a harness'
sed '1d; s|^import layup|import shop/layup|' "$LAYUP/demo/main.stet" | diff - src/main.stet
runs_as_shown '## Jumpers'

block '### The restart example' text | sed 1d > "$scratch/limit"
sed "\\|^limits src/main.stet|r $scratch/limit" package.stet > "$scratch/package.stet"
cp "$scratch/package.stet" package.stet
block '### The restart example' sh > "$scratch/commands"
sh -eu "$scratch/commands" > "$scratch/printed"
printf 'label: dash\nlabel: trunk\n' | diff - "$scratch/printed"
