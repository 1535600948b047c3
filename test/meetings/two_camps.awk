# The first `for_p0` of `members` rank the proposals as they're listed, and the others put P1 above
# P0. Members are numbered from 1.
BEGIN {
  print heading()
  for (p = 0; p < proposals; p++) place[p] = p
  for (m = 1; m <= members; m++) {
    if (m > for_p0) { place[1] = 0; place[0] = 1 }
    print_member(m, place)
  }
}
