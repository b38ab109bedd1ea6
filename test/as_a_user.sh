#!/bin/sh
# Adds the package to a new project, with only the grant that README.md names, and runs the README's
# example there. Inside its own folder the package has rights that it doesn't have for a user.
set -eu
project=$(mktemp -d)
trap 'rm -rf "$project"' EXIT
mkdir "$project/gate" "$project/app"
cp -R ./*.stet proofs "$project/gate"
cp package.stet "$project/app"
sed -n '/^```stet$/,/^```$/p' README.md | grep -v '^```' > "$project/app/main.stet"

cd "$project/app"
stet add ../gate local/gate || true  # It says that a grant is missing.
echo "  may use tasks" >> package.stet
stet run main.stet > printed
test "$(grep -c '^thread [0-3] ' printed)" = 8
