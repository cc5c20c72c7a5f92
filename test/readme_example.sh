#!/bin/bash
# Runs the example in README.md on free ports, and checks that it prints what's shown.
set -eu
sed -n 's/^    //p' "$(dirname "$0")/../README.md" >example
grep -v '^\$ ' example >shown
sed -n 's/^\$ //p' example \
  | sed "s/:7400/:$((PORT + 1))/; s/--local 7411/--local $((PORT + 2))/; s/:7410/:$((PORT + 3))/" >commands
echo wait >>commands

# This one's default port is free too.
mkdir bin
cat >bin/hawks <<'END'
#!/bin/bash
if [[ " $* " = *" --local "* ]]; then exec "$PROGRAM" "$@"; fi
exec "$PROGRAM" --local "$PORT" "$@"
END
chmod +x bin/hawks

PATH="$PWD/bin:$PATH" timeout 120 bash commands >printed 2>&1
[ -s shown ]
diff shown printed
