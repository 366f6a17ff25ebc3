# For scripts that run the demo. It moves to a new folder, in which ./scan is the built demo.

work=$(mktemp -d)
trap 'rm -r "$work"' EXIT
stet build demo/main.stet -o "$work/scan"
cd "$work"
