# Helpers for the scripts that check a cost by counting calls, with `stet build --profile`. The
# counts don't depend on the machine. Set `program` to the name of one in tests/counted/, and then
# source this. It moves to a copy of the package, since a profile would affect later builds.

scratch=$(mktemp -d)
trap 'rm -rf "$scratch"' EXIT

cp -R package.stet rankings.stet src tests "$scratch"
cd "$scratch"

# Patterns for the names of functions. Mend them if you rename those.
lookups='^series[.]Series[.](steps_by|take_back)$'
tree_steps='^(sequence|prefix_sums)[.]'
reads_of_the_past='^(meter|prefix_sums|sequence|series|standings|timeline)[.]'
moves_made='^timeline[.]Timeline[.]set_score$'
uses_of_a_series='^series[.]'

# all_calls STORY CALL [PATTERN]
# Prints how many calls of the matching functions it takes to tell a story and then make a call.
all_calls() {
  if [ ! -f "$1.$2.calls" ]; then
    stet build "tests/counted/$program.stet" -o tmp/main --profile -- tmp/main "$1" "$2" \
      > log 2>&1 || { cat log >&2; exit 1; }
    mv tmp/main.calls "$1.$2.calls"
  fi

  awk -v functions="${3:-.}" '
    $2 ~ functions { gsub(",", "", $1); total += $1 }
    END { printf "%d\n", total }
  ' "$1.$2.calls"
}

# calls STORY CALL [PATTERN]
# Prints how many of those the call adds to its story.
calls() { echo $(($(all_calls "$@") - $(all_calls "$1" nothing "${3:-.}"))); }

# expect_at_most LIMIT COMMAND...
# Expects a command to print an amount from 1 up to the limit.
expect_at_most() {
  limit=$1
  shift
  amount=$("$@")
  echo "$*: $amount, of at most $limit"

  [ "$amount" -ge 1 ] || { echo "Nothing was counted. Was a function renamed?"; exit 1; }
  [ "$amount" -le "$limit" ] || { echo "That's too many."; exit 1; }
}
