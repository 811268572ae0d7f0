#!/bin/sh
# Adds the library to a new project, as a team would, and runs the README's program there.
set -eu
project=$(cd "$(dirname "$0")/.." && pwd)

stet new app tool empty
cd app
stet add "$project" team/tires

sed -n '/^```stet$/,/^```$/p' "$project/README.md" | grep -v '^```' > src/main.stet
stet run src/main.stet < "$project/examples/small.json" > out
echo 'FP1 long run: it would leave race plan "two-stop" without suitable tires' | diff - out
