#!/bin/sh
# Adds the package to a new project, with only the grant that README.md names, and runs the README's
# examples there. Inside its own folder the package has rights that it doesn't have for a user.
set -eu
project=$(mktemp -d)
trap 'rm -rf "$project"' EXIT
mkdir "$project/gate" "$project/app"
cp -R ./*.stet proofs "$project/gate"
cp package.stet "$project/app"
block() {
  awk -v fence="\`\`\`$1" -v n="$2" '/^```/ { on = ($0 == fence && ++seen == n); next } on' README.md
}
block stet 1 > "$project/app/main.stet"
block stet 2 > "$project/urgent.stet"
block text 1 > "$project/urgent.txt"

cd "$project/app"
stet add ../gate local/gate || true  # It says that a grant is missing.
echo "  may use tasks" >> package.stet
stet run main.stet > printed
test "$(grep -c '^account [0-3] gets a deposit$' printed)" = 4
test "$(grep -c '^account [0-3] pays ' printed)" = 4
test "$(grep -c '^an audit runs alone$' printed)" = 4
mv ../urgent.stet main.stet
stet run main.stet > printed
test "$(tr '\n' , < printed)" = "withdrawal 0,balance check,withdrawal 1,withdrawal 2,"
cmp printed ../urgent.txt
