# Sets up the scripts that try the package from outside. Sourcing this makes a new program that has
# added the package, and moves to its folder. The script then writes src/main.stet. That can't be a
# file of this project, since only an importer can import local/rankings.

package=$PWD
scratch=$(mktemp -d)
trap 'rm -rf "$scratch"' EXIT

stet new "$scratch/app" tool empty
cd "$scratch/app"
stet add "$package" local/rankings
rm -f src/main.tests
