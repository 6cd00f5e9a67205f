#!/bin/sh
# Runs README.md's programs in a project that adds the package, and checks all that they print.
set -e
package=$PWD
scratch=$(mktemp -d)
trap 'rm -rf "$scratch"' EXIT
cd "$scratch"
stet new user tool empty
cd user

stet add "$package" registry/parcels 2>&1 | grep 'NOT TRUSTED'
sed '/^package registry/s/$/ trusted/' package.stet > ../trusted
mv ../trusted package.stet

# Takes a language and a number, and prints that one of README.md's blocks in that language.
block() {
  awk -v fence="\`\`\`$1" -v wanted="$2" '
    /^```/ { inside = $0 == fence && ++seen == wanted; next }
    inside' "$package/README.md"
}

for number in 1 2; do
  block stet $number > src/main.stet
  stet run > ../printed
  block text $number | diff - ../printed
done
