# Notes

## Open questions
SPEC.md is a brief, so these were decided here. The owner may want them otherwise.

1. **May a move take out a carton that others rest on?** Only if they stay supported and balanced
   while it's out, since the pallet may already be built. So "push the bottom carton in", with a
   column standing on it, is never suggested.
2. **Must a move fix everything?** Yes. A move that would still leave the pallet at restack isn't
   suggested, and nor is a swap, which is two moves.
3. **Where does the weight of a carton in mid-air go?** Onto whatever it would land on, and the
   carton is reported as unsupported. A carton wholly beside the pallet is counted in the pallet's
   load too, and is reported for overhang.
4. **What is balance?** Two things: no carton tips off what it stands on, and the whole load's
   center of weight is near the pallet's center.

## Rules that must always hold
1. The weight reaching the pallet equals the cartons' total weight, to the gram.
2. A carton is judged on all the load that reaches it from above, however many layers up it starts.
3. A suggested move never leaves another carton unsupported.
4. If I make the suggested move, the pallet passes.
5. A pallet never passes with a carton that's crushed, unsupported, tipping, too far over the edge,
   or next to or above goods that it must be kept from.
6. The order in which the cartons are listed doesn't change the answer.
