# `present` members hold `rankings` equally, half of them the opposites of the others, so every vote
# is tied. The lines of `absent` more members are put among theirs as `placement` says.
#
# It also writes two files: `apologies` has an option for each absent member, and `without` is the
# same meeting with their lines blank.

function is_absent_next() {
  if (absent == 0 || present == 0) return absent > 0
  if (placement == "first") return 1
  if (placement == "last") return 0
  if (placement == "in_turn") return lines % 2 != 0
  if (placement == "in_runs") return lines % 50 != 0
  if (placement == "at_random") return below(present + absent) < absent
  exit 2
}

BEGIN {
  for (r = 0; r < rankings; r += 2) {
    shuffle(place)
    for (p = 0; p < proposals; p++) opposite[p] = -place[p]
    drawn[r] = ranking(place)
    drawn[r + 1] = ranking(opposite)
  }

  print heading()
  print heading() > "without"
  for (lines = 2; present + absent > 0; lines++) {
    is_named = below(2)
    label = (is_named ? "member M" lines : "1 member")
    if (is_absent_next()) {
      print label ": " drawn[below(rankings)]
      print "" > "without"
      print "--absent=" (is_named ? "M" lines : "line:" (lines + 1)) > "apologies"
      absent--
    } else {
      print label ": " drawn[present % rankings]
      print label ": " drawn[present % rankings] > "without"
      present--
    }
  }
}
