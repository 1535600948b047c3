# `members` take turns to hold `rankings` different rankings, which are drawn at random.
BEGIN {
  print heading()
  for (r = 0; r < rankings; r++) {
    shuffle(place)
    drawn[r] = ranking(place)
  }
  for (m = 0; m < members; m++) print "member M" m ": " drawn[m % rankings]
}
