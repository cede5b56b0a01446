# Checks how the small caller is run.
. test/caller/helpers.sh

# Its one argument is the search's width.
sample section | expect_sheet 0 "$(sample_sheet section)" 2000
sample section | expect_refusal "No plan: the search's width has to be at least 1." 0
sample section | expect_refusal 'Expected a whole number, but found "wide".' wide
sample section | expect_refusal 'Usage: plan_tower [SEARCH_WIDTH] < MEASUREMENTS' 2000 2000

# A sheet that can't be written is no plan, however the output is buffered.
for buffering in 0 L 65536; do
  got=$(sample section | stdbuf "-o$buffering" dist/plan_tower 2>&1 >&- || echo "exit $?")
  wanted=$(lines "The sheet couldn't be written." 'exit 2')
  [ "$got" = "$wanted" ] || fail "$wanted, with buffering $buffering" "$got"
done
