# Helpers for the scripts that count a program's calls, with `stet build --profile`. The counts
# don't depend on the machine. Only a project's own calls are counted, so this moves to a copy of
# the package, where the script writes its program as count/main.stet.

scratch=$(mktemp -d)
trap 'rm -rf "$scratch"' EXIT

cp -R package.stet rankings.stet src "$scratch"
cd "$scratch"
mkdir count

# Runs a story and then a call, and leaves each function's count of calls in CALL.calls.
count() {
  stet build count/main.stet -o tmp/main --profile -- tmp/main "$1" "$2" > log 2>&1 ||
    { cat log; exit 1; }
  mv tmp/main.calls "$2.calls"
}

# Prints how many more calls of the matching functions a call made than `nothing` did.
total_added() {
  awk -v functions="$2" '
    $2 ~ functions { gsub(",", "", $1); total += (FILENAME == "nothing.calls" ? -$1 : $1) }
    END { printf "%d\n", total }
  ' nothing.calls "$1.calls"
}
