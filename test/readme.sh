#!/bin/sh
# Runs the README's examples as they're shown, and expects them to print what it says. They run in a
# copy of the project, since hosts.sh is building in dist/ at the same time.
set -eu

# Prints the README's code blocks that are marked with this language.
blocks() { sed -n "/^\`\`\`$1\$/,/^\`\`\`\$/p" README.md | sed '/^```/d'; }

copy=$(mktemp -d)
trap 'rm -rf "$copy"' EXIT
cp -R README.md ./*.stet hosts "$copy"
cd "$copy"

mkdir dist
blocks c > dist/example.c
blocks text > expected.txt

# What the compiler says of its build isn't shown there.
{ echo 'stet() { command stet "$@" >&2; }'; blocks sh; } > commands.sh
sh -eu commands.sh > printed.txt
diff expected.txt printed.txt

# Callers copy the example, so it mustn't give them warnings.
cc -O2 -Wall -Wextra -Werror -iquote dist/c -c dist/example.c -o dist/example.o
