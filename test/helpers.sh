# Helpers for the scripts in this folder. It has no #! line, so it isn't run as a test itself.

meetings=$(dirname "$0")/meetings

# meeting KIND NAME=VALUE...
# Prints a meeting's file. meetings/KIND.awk says what it's like, and which settings it takes.
meeting() (
  kind=$1
  shift
  for setting; do shift; set -- "$@" -v "$setting"; done
  awk -v proposals=15 -v majority=simple -v seed=3 "$@" \
    -f "$meetings/common.awk" -f "$meetings/$kind.awk"
)

# Runs the program with ten seconds of processor time, so that a busy machine doesn't fail the test.
run_in_time() ( ulimit -t 10; "$PROGRAM" "$@" )

# Prints "P0, P1, …, P14".
all_proposals() { seq -f P%g -s ', ' 0 14; }
