# Notes

## Open questions
SPEC.md is a brief, so these were decided here. The owner may want them otherwise.

1. **May a move take out a carton that others rest on?** Only if they stay supported and balanced
   while it's out, since the pallet may already be built. So "push the bottom carton in", with a
   column standing on it, is never suggested.
2. **Must a move fix everything?** Yes. A move that would still leave the pallet at restack isn't
   suggested, and nor is a swap, which is two moves.
3. **Where does the weight of a carton in mid-air go?** Onto whatever it would land on, and the
   carton is reported as unsupported. A carton wholly beside the pallet is counted in the pallet's
   load too, and is reported for overhang.
4. **What is balance?** Two things: no carton tips off what it stands on, and the whole load's
   center of weight is near the pallet's center.
5. **Should a lopsided load be divided by area for crushing too?** SPEC.md says by contact area, so
   it is. But cans at one end of a bridge really put nearly all their weight on the post at that
   end, which could be crushed in a plan that passes. With 20 kg of cans over one of two equal
   posts, that post is judged on about 10 kg, and really carries at least 18. Tipping does follow
   that leverage, and crushing could be judged on the larger of the two loads.
6. **Should a stack pass if any division of its loads lets it stand?** Only one division is tried,
   so some stacks with bridges are named as tipping though they could stand, and rarely, a pallet
   gets another verdict when it's turned around. Of random mixed pallets built to a rule of 75%
   support, none was wrongly named. At 60% about 3 in 100 were, and at 50% about 7, which is nearly
   a third of those that were said to tip. Trying every division would pass those, but also stacks
   that stand only because a bridge pins a carton down.
7. **May a move make a crush worse for a moment?** Yes. A carton that's already crushed may carry
   more while the moved one is out, such as 9 kg in place of 7.2, with a limit of 6. Refusing that
   would be safer for a pallet that's already built, and would lose some fixes.
8. **How fine must the search for a move be?** SPEC.md says any single move, but places are tried
   every 10 mm, so a fix that works only within a few millimeters can be missed. Trying every
   millimeter would be about 100 times slower, for places that a picker could hardly hit.

## Rules that must always hold
1. The weight reaching the pallet equals the cartons' total weight, to the gram.
2. A carton is judged on all the load that reaches it from above, however many layers up it starts.
3. A suggested move never leaves another carton unsupported.
4. If I make the suggested move, the pallet passes.
5. A pallet never passes with a carton that's crushed, unsupported, tipping, too far over the edge,
   or next to or above goods that it must be kept from, or with its load too far off center.
6. The order in which the cartons are listed doesn't change the answer.
7. A pallet never passes with a stack that would fall under its own weight.
8. Every fault is true of the carton that it names, so a plan that breaks no rule passes. Under a
   bridge, tipping is true only of the division that's tried (question 6).

## Other rules
- A value that's exactly at a limit passes. But a carton whose center of weight is exactly on the
  edge of its support tips, and one with no support fails even if the rules ask for 0%.
- The deck is solid, and holds up only the part of a carton that's over it.
- A carton's weight is at its center. It tips if that weight, together with its load, isn't inside
  the outline of its contacts. A load on one carton presses straight under its own center. A load on
  several is divided by area, and presses at the middle of each contact, shifted by as much as it
  leans. If it leans too far for that, just enough of it goes to the contacts that it leans toward.
  A center that's within a hair of the outline, too close for that division, counts as tipping. No
  other division is tried, so a carton may be named as tipping though another would let it stand.
  Friction, wrap and braking aren't modeled.
- The gap between goods is the shortest straight line, whatever is in between. Cartons that rest on
  each other across the contact gap are touching.
- A carton that overhangs on several sides is named once, for the side where it's furthest out.
- A load that's off center names the carton that pulls it that way the hardest.
- A plan is refused, with no verdict, if cartons overlap, an id is repeated, a name is blank or
  unprintable, a field is unknown, or a carton is no taller than the contact gap.
- A move keeps a carton upright, and may give it a quarter turn. Both of its places need a straight
  way in, from above or from a side. While it's out, no carton may newly be crushed, unsupported or
  tipping.
- A carton may be suggested as a prop under another. It's suggested as a counterweight on one that
  tips only if no other move is found.
- Shares are whole grams, so a load can go up by a gram when weight comes off, or down when it goes
  on. Adding weight is never suggested as the cure for a crush.
- Places are tried on a 10 mm grid (300 steps, if that would be over 3 m), and lined up with the
  edges and centers of the deck and of neighbors. A fix that exists only between those is missed,
  which is why the command says that none "was found".
- One move is suggested. Cartons with nothing above them are tried first, then those that a fault
  names, then the lightest. It goes to the best supported place, then the one on the fewest cartons,
  then one that needs no turn, then the nearest.
