# Notes

## Open questions
1. Keeping every carton when one is crushed can clash with answering in 10 seconds. If the others
   can only go back while the weak one balances them, each of thousands of places on top needs its
   own search for an order. Those stop after a few seconds, so on a large pallet a carton may then
   be left off though some place would do. Would you rather wait?

## Rules that must always hold
1. The weight reaching the pallet equals the cartons' total weight, to the gram.
2. A carton is judged on all the load that reaches it from above, however many layers up it starts.
3. A suggested move never leaves another carton unsupported.
4. If I make the suggested move, the pallet passes.
5. A pallet never passes with a carton that's crushed, unsupported, tipping, too far over the edge,
   or next to or above goods that it must be kept from, or with its load too far off center.
6. The order in which the cartons are listed doesn't change the answer.
7. A pallet never passes with a stack that would fall under its own weight.
8. Every fault is true of the carton that it names, so a plan that breaks no rule passes. Under a
   bridge, tipping is true only of the division that's tried.
9. If I follow the steps of a restack, the pallet passes.
10. No step makes a carton crushed, unsupported or tipping, or has me reach under another carton.
11. No carton is lost, doubled or altered: each ends on the pallet or in the list of those left off,
    and one that no step names stays where it was.
12. No rule that I give is silently dropped.
13. No two cartons in an answer have ids that read the same.
14. No step has me put weight on a carton that's then crushed, unsupported or tipping.

## Other rules
- A value that's exactly at a limit passes. But a carton whose center of weight is exactly on the
  edge of its support tips, and one with no support fails even if the rules ask for 0%.
- The deck is solid, and holds up only the part of a carton that's over it.
- A carton in mid-air is unsupported, and its weight goes onto whatever it would land on. One that's
  wholly beside the pallet is counted in the pallet's load too, and is reported for overhang.
- Crushing is judged on loads divided by contact area, even under a lopsided bridge.
- Balance is two things: no carton tips, and the load's center of weight is near the pallet's.
- A carton's weight is at its center. It tips if that weight, together with its load, isn't inside
  the outline of its contacts. A load on one carton presses straight under its own center. A load on
  several is divided by area, and presses at the middle of each contact, shifted by as much as it
  leans. If it leans too far for that, just enough of it goes to the contacts that it leans toward.
  A center that's within a hair of the outline, too close for that division, counts as tipping. No
  other division is tried, so a carton may be named as tipping though another would let it stand.
  Friction, wrap and braking aren't modeled.
- The gap between goods is the shortest straight line, whatever is in between. Cartons that rest on
  each other across the contact gap are touching.
- A carton that overhangs on several sides is named once, for the side where it's furthest out.
- A load that's off center names the carton that pulls it that way the hardest.
- A plan is refused, with no verdict, if cartons overlap, an id is repeated, a name is blank or
  unprintable, a field is unknown, or a carton is no taller than the contact gap.
- An invisible character in a name is one that Unicode calls default ignorable. The list of goods may
  repeat the very same spelling. A carton or a rule has to spell its goods just as that list does.
- A move has to fix everything, and a swap is two moves.
- A move keeps a carton upright, and may give it a quarter turn. Both of its places need a straight
  way in, from above or from a side. While it's out, no carton may newly be crushed, unsupported or
  tipping, and those that rested on it have to stay supported and balanced. One that's already
  crushed may carry more.
- A carton may be suggested as a prop under another. It's suggested as a counterweight on one that
  tips only if no other move is found.
- Shares are whole grams, so a load can go up by a gram when weight comes off, or down when it goes
  on. Adding weight is never suggested as the cure for a crush.
- Places are tried on a 10 mm grid (300 steps, if that would be over 3 m), and lined up with the
  edges and centers of the deck and of neighbors. A fix that exists only between those is missed,
  which is why the command says that none "was found".
- One move is suggested. Cartons with nothing above them are tried first, then those that a fault
  names, then the lightest. It goes to the best supported place, then the one on the fewest cartons,
  then one that needs no turn, then the nearest.

## Rules for a carton's new place
- In the `Fix:` line and in steps, a distance from the pallet's edge is given to the nearest whole
  centimeter, however long it is. A half goes away from the edge, on either side of it.
- Rules 3, 4, 9, 10 and 14 hold of the places as they're worded, and of the report's exact ones.
  So a distance stays exact, in millimeters, if rounding it would break one of them, or would put
  the carton in another's space, out of reach, or off the surface that sets its height.
- If a move's or a restack's distances can all be rounded, they are. Otherwise one stays in
  millimeters only if it can't be rounded with the others as they're worded. So a line may have both
  units.
- A carton that goes "back where it was" goes exactly there. The cartons that a line names are those
  at the exact place.
- A report that's read back from JSON has only the exact places, so its wording rounds none.

## Rules for the steps of a restack
- Steps are given only on request, and only for a plan that fails and has no single move.
- All the taking off comes first. A carton comes off once at most, and goes back once at most.
- A carton is taken off or put down only with nothing anywhere straight above it. It stays upright,
  and may get a quarter turn. "Back where it was" is the same place and height, not turned.
- After every step, no carton is crushed, unsupported or tipping, unless it was in that same danger
  just before the step. So a carton has to stand as it's put down, before anything weighs it down.
  Being off center matters only at the end.
- Once a carton is put down, none that bears its weight, directly or through others, is in one of
  those dangers, even if it already was. A step may steady a tipping carton, but has to do it alone.
- Cartons come off highest first and go back lowest first, by their bottoms. Ties go left to right,
  then front to back. A carton waits its turn longer only if its step would be unsafe, or would
  leave no safe way to finish.
- The best restack has the fewest cartons left off, whatever they weigh, then the fewest taken off,
  then the fewest in a new place. Places are chosen as for a single move. The search may miss the
  best.
- If the only fault is one crushed carton, and safe steps that just put it on top, or just swap it
  with one of the same size, end in a pass, nothing is left off. "On top" is any place that a single
  move would try with nothing above it, even on the deck. In a swap each takes exactly the other's
  space, with a quarter turn if it needs one.
- No carton is left off that one more step, to a place that a single move would try, could add with
  a pass. If none can stay, the steps end with an empty pallet.
- No carton is taken off just to be put back, unless the other steps need that.
- A mixed pallet of 100 cartons takes under 10 seconds.
