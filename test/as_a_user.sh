#!/bin/sh
# Adds the package to a new project, with only the grant that README.md names, and runs the README's
# examples there. Inside its own folder the package has rights that it doesn't have for a user.
set -eu
project=$(mktemp -d)
trap 'rm -rf "$project"' EXIT
mkdir "$project/gate" "$project/app"
cp -R ./*.stet proofs "$project/gate"
cp package.stet "$project/app"
example() { awk -v n="$1" '/^```/ { on = ($0 == "```stet" && ++seen == n); next } on' README.md; }
example 1 > "$project/app/main.stet"
example 2 > "$project/transfer.stet"
example 3 > "$project/urgent.stet"

cd "$project/app"
stet add ../gate local/gate || true  # It says that a grant is missing.
echo "  may use tasks" >> package.stet
stet run main.stet > printed
test "$(grep -c '^thread [0-3] ' printed)" = 8
mv ../transfer.stet main.stet
stet run main.stet > printed
test "$(grep -c '^account [0-3] pays ' printed)" = 4
mv ../urgent.stet main.stet
stet run main.stet > printed
test "$(tr '\n' , < printed)" = "withdrawal 0,balance check,withdrawal 1,withdrawal 2,"
