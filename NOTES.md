# Notes

A carton is *in danger* if it's crushed, unsupported or tipping.

## Rules that must always hold
1. The weight reaching the pallet equals the cartons' total weight, to the gram.
2. A carton is judged on all the load that reaches it from above, however many layers up it starts.
3. A pallet never passes if its stack would fall under its own weight, if its load is too far off
   center, or if a carton is in danger, too far over the edge, or next to or above goods that it
   must be kept from.
4. Every fault is true of the carton that it names, so a plan that breaks no rule passes. Under a
   bridge, tipping is true only of the division that's tried.
5. If I make the suggested move, or follow the steps of a restack, the pallet passes.
6. A suggested move never leaves another carton unsupported.
7. No step has me reach under another carton, puts a carton in a danger that it wasn't in just
   before, or puts weight, directly or through others, on one that's then in danger.
8. No carton is lost, doubled or altered: each ends on the pallet or in the list of those left off,
   and one that no step names stays where it was.
9. The order in which the cartons are listed doesn't change the answer.
10. No rule that I give is silently dropped.
11. No two cartons in an answer have ids that read the same.

Rules 5, 6 and 7 hold both of the places as they're worded and of the report's exact ones.

## Other rules

### The verdict
- A value that's exactly at a limit passes. But a carton whose center of weight is exactly on the
  edge of its support tips, and one with no support fails even if the rules ask for 0%.
- The deck is solid, and holds up only the part of a carton that's over it.
- A carton in mid-air is unsupported. One that's wholly beside the pallet is still counted in the
  pallet's load, and is reported for overhang.
- A carton's weight is at its center. It tips if that weight, together with its load, isn't inside
  the outline of its contacts. A load on one carton presses straight under its own center. A load on
  several is divided by area, and presses at the middle of each contact, shifted by as much as it
  leans. If it leans too far for that, just enough of it goes to the contacts that it leans toward.
  A center that's within a hair of the outline, too close for that division, counts as tipping.
- The gap between goods is the shortest straight line, whatever is in between. Cartons that rest on
  each other across the contact gap are touching.
- A carton that overhangs on several sides is named once, for the side where it's furthest out.
- A load that's off center names the carton that pulls it that way the hardest.

### Names and fields
- A blank or unprintable name is refused, and so is an unknown field.
- An invisible character in a name is one that Unicode calls default ignorable.
- The list of goods may repeat the very same spelling. A carton or a rule has to spell its goods
  just as that list does.

### A single move
- A move has to fix everything, and a swap is two moves.
- A carton may be suggested as a prop under another. It's suggested as a counterweight on one that
  tips only if no other move is found.
- Shares are whole grams, so a load can go up by a gram when weight comes off, or down when it goes
  on. Adding weight is never suggested as the cure for a crush.
- Cartons with nothing above them are tried first, then those that a fault names, then the lightest.

### A carton's new place, in a move or a step
- A carton stays upright, and may get a quarter turn. A move's way in is from above or from a side.
- A carton goes to the best supported place, then the one on the fewest cartons, then one that needs
  no turn, then the nearest.
- A distance is in centimeters however long it is. It stays exact, in millimeters, if rounding it
  would break rule 5, 6 or 7, or would put the carton in another's space, out of reach, or off the
  surface that sets its height.
- If a move's or a restack's distances can all be rounded, they are. Otherwise one stays in
  millimeters only if it can't be rounded with the others as they're worded.
- "Back where it was" is exactly the same place and height, not turned.
- A report that's read back from JSON has only the exact places, so its wording rounds none.

### The steps of a restack
- All the taking off comes first. A carton comes off once at most, and goes back once at most.
- Each step has to keep rule 7 by itself. So a carton has to stand as it's put down, before anything
  weighs it down, and a step that steadies a tipping carton has to do it alone. Being off center
  matters only at the end.
- Cartons come off highest first and go back lowest first, by their bottoms. Ties go left to right,
  then front to back. A carton waits its turn longer only if its step would be unsafe, or would
  leave no safe way to finish.
- The best restack has the fewest cartons left off, whatever they weigh, then the fewest taken off,
  then the fewest in a new place.
- In README.md's promise about one crushed carton, "on top" is any place with nothing above it, even
  on the deck. In a swap each carton takes exactly the other's space, with a quarter turn if it
  needs one.
- No carton is left off that one more step, to a place that a single move would try, could add with
  a pass. If none can stay, the steps end with an empty pallet.
- No carton is taken off just to be put back, unless the other steps need that.
- A mixed pallet of 100 cartons takes under 10 seconds.
