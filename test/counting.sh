# Helpers for the scripts that count a program's calls, with `stet build --profile`. The counts
# don't depend on the machine. Only a project's own calls are counted, so this moves to a copy of
# the package, where the script writes its program as count/main.stet.

scratch=$(mktemp -d)
trap 'rm -rf "$scratch"' EXIT

cp -R package.stet rankings.stet src "$scratch"
cd "$scratch"
mkdir count

# Runs a story and then a call, and leaves each function's count of calls in CALL.calls.
count() {
  stet build count/main.stet -o tmp/main --profile -- tmp/main "$1" "$2" > log 2>&1 ||
    { cat log; exit 1; }
  mv tmp/main.calls "$2.calls"
}

# Prints how many calls of the matching functions a run made.
total() {
  awk -v functions="$2" '
    $2 ~ functions { gsub(",", "", $1); total += $1 }
    END { printf "%d\n", total }
  ' "$1.calls"
}

# Prints how many more that is than `nothing` made.
total_added() { echo $(($(total "$1" "$2") - $(total nothing "$2"))); }

# Expects a call to add at most a percentage of the calls that another one does, in a story.
expect_at_most() {
  ours=$(total_added "$1" .)
  theirs=$(total_added "$3" .)
  echo "$story: $1 makes $ours calls, and $3 makes $theirs"

  [ "$ours" -ge 1 ] || { echo "Nothing was counted."; exit 1; }
  [ $((100 * ours)) -le $((${2%\%} * theirs)) ] || { echo "That's over $2."; exit 1; }
}

# Counts `nothing` and then each of the calls, in a story.
count_all() {
  story=$1
  shift
  for call in nothing "$@"; do count "$story" "$call"; done
}
