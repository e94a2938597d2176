#!/bin/sh
# Grants are only checked in a project that imports the package. So this follows the README in a new
# one, and runs the demo there.
set -eu

package=$(pwd)
project=$(mktemp -d)
trap 'rm -rf "$project"' EXIT
cd "$project"

stet new . tool empty
stet add "$package" shop/layup
echo '  may use tasks' >> package.stet
sed 's|^import layup|import shop/layup|' "$package/demo/main.stet" > src/main.stet

printed=$(stet run src/main.stet)
echo "$printed"
[ "$(echo "$printed" | grep -c 'label: ')" -eq 3 ]
