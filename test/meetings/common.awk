# What every kind of meeting is written with. Each takes the settings `proposals`, `majority` and
# `seed`, whose defaults are in helpers.sh. Proposals are numbered from 0, and named P0, P1 and so
# on. A function's parameters after the gap are its local variables.

# Park and Miller's generator. Unlike rand(), it draws the same numbers in every awk.
function draw() { seed = seed * 16807 % 2147483647; return seed }

# A whole number from 0 to n - 1.
function below(n) { return draw() % n }

# A number between 0 and 1.
function random() { return draw() / 2147483647 }

# The file's first two lines.
function heading(   names, p) {
  names = "P0"
  for (p = 1; p < proposals; p++) names = names ", P" p
  return "proposals: " names "\nmajority: " majority
}

# Gives each proposal a different place, at random.
function shuffle(place,   order, p, other) {
  for (p = 0; p < proposals; p++) {
    other = below(p + 1)
    order[p] = order[other]
    order[other] = p
  }
  for (p = 0; p < proposals; p++) place[order[p]] = p
}

# The ranking that has each proposal p at place[p]. Lower is better, and equal places are ties.
function ranking(place,   order, p, at, text) {
  for (p = 0; p < proposals; p++) {
    for (at = p; at > 0 && place[order[at - 1]] > place[p]; at--) order[at] = order[at - 1]
    order[at] = p
  }
  text = "P" order[0]
  for (at = 1; at < proposals; at++) {
    text = text (place[order[at]] == place[order[at - 1]] ? " = P" : " > P") order[at]
  }
  return text
}

function print_member(m, place) { print "member M" m ": " ranking(place) }
