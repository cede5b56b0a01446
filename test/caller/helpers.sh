# Helpers for checking the small caller, once test/hosts.sh has built it. Each check is a pipeline
# from a tower to an `expect_`, so none depends on another. Bodies in parentheses keep their
# variables to themselves.

# ---- Towers ----

# sample NAME [EDIT] prints a sample's tower, and sample_sheet its sheet, after an edit by sed.
sample() { sed "${2-}" "hosts/c/$1.txt"; }
sample_sheet() { sed "${2-}" "hosts/c/$1.expected"; }

# A tower of round rings on 12 marks is a `drawing`, then each `joint`, and then each `ring`. Settings
# are given as NAME=VALUE.
drawing() (
  door=0 lean=1000 separation=45000
  eval "$*"
  echo "marks 12 rings $rings door $door lean $lean seam_separation $separation"
)

# It takes how the joint is held, such as `welded 0`.
joint() { echo "joint 3000 2000 $*"; }

# A rim's rise and saddle are how high it is at mark 0, with one lobe and with two. The top rim's
# radius is 5 mm larger at `bulge_mark`.
ring() (
  seam='' bottom_radius=2000000 bottom_rise=0 bottom_saddle=0 top_rise=0 bulge_mark=-1
  eval "$*"
  if [ "$seam" ]; then seams="1 $seam"; else seams=0; fi
  echo "uncertainty 0 0 seams $seams"
  echo "bottom $(rim radius="$bottom_radius" rise="$bottom_rise" saddle="$bottom_saddle" bulge_mark=-1)"
  echo "top $(rim radius=2000000 level=3000000 rise="$top_rise" bulge_mark="$bulge_mark")"
)

rim() {
  awk 'END {
    printf "radii"
    for (mark = 0; mark < 12; mark++) printf " %d", radius + 5000 * (mark == bulge_mark)
    printf " heights"
    for (mark = 0; mark < 12; mark++) {
      angle = mark * atan2(0, -1) / 6
      printf " %.0f", level + rise * cos(angle) + saddle * cos(2 * angle)
    }
  }' "$@" /dev/null
}

# ---- Checks, which read a tower from standard input ----

# sheet CODE [ARGUMENT] prints the tower's sheet. It fails if the exit code is another, or if a mark
# on the sheet has the wrong owner.
sheet() (
  code=$1
  shift
  got=$(run "$@" 2>&1)
  [ "$(lines "$got" | tail -n 1)" = "exit $code" ] || fail "exit $code" "$got"
  lines "$got" | has_owned_marks || fail 'the right owner for every mark' "$got"
  lines "$got" | sed '$d'
)

# expect_lines CODE LINE... expects a sheet that has each of these whole lines.
expect_lines() (
  got=$(sheet "$1") || exit 1
  shift
  for line; do lines "$got" | grep -qxF "$line" || fail "$line" "$got"; done
)

# expect_sheet CODE SHEET [ARGUMENT] expects just this sheet.
expect_sheet() (
  code=$1 wanted=$2
  shift 2

  # The last line keeps the shell from dropping any blank ones before it.
  got=$(sheet "$code" "$@" && echo end) || exit 1
  [ "$got" = "$(lines "$wanted" end)" ] || fail "$wanted" "$got"
)

# expect_refusal MESSAGE [ARGUMENT...] expects just this on standard error, no sheet, and exit code 2.
expect_refusal() (
  wanted=$(lines "$1" 'exit 2')
  shift
  tower=$(cat)
  got=$(lines "$tower" | run "$@" 2>&1)
  [ "$got" = "$wanted" ] || fail "$wanted" "$got"
  got=$(lines "$tower" | run "$@" 2> /dev/null)
  [ "$got" = 'exit 2' ] || fail 'nothing on standard output' "$got"
)

# Every numbered mark on a sheet says whose it is. A step's or a gap's is its joint's lower ring's, a
# joint is set by two rings' marks, and any other is the shop's.
has_owned_marks() {
  awk '
    { rest = $0 }
    /^Joint / { joint = $2 + 0; gsub(/ring [0-9]+.s mark/, "", rest) }
    /^  / { gsub("ring " joint ".s mark", "", rest) }
    !/^(Joint |  )/ { gsub(/the shop.s mark/, "", rest) }
    rest ~ /mark [0-9]/ { exit 1 }
  '
}

# Runs the small caller, and then prints its exit code.
run() { dist/plan_tower "$@" && echo 'exit 0' || echo "exit $?"; }

lines() { printf '%s\n' "$@"; }

fail() {
  lines 'Expected:' "$1" 'But got:' "$2" >&2
  exit 1
}
