# `members` join `factions` in turn. The first faction ranks the proposals as they're listed, and
# the others start at even steps round that list, so three factions make a circle. Each member then
# moves each proposal down by up to `spread` places, at random.
BEGIN {
  print heading()
  step = proposals / factions
  for (m = 0; m < members; m++) {
    for (p = 0; p < proposals; p++) place[p] = (p + step * m) % proposals + spread * random()
    print_member(m, place)
  }
}
