# The first `supporters` of `members` put the proposal `leader` first, and the others put it last.
# They all rank the rest at random.
BEGIN {
  print heading()
  first = -1
  last = 2
  for (m = 0; m < members; m++) {
    for (p = 0; p < proposals; p++) {
      if ("P" p == leader) place[p] = (m < supporters ? first : last)
      else place[p] = random()
    }
    print_member(m, place)
  }
}
