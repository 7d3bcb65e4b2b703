# Notes

## Open questions
- The spec doesn't say how the hunter wins. Here he wins if the net still holds at dawn, which comes after a set number of the mouse's turns.
- The spec doesn't say whether the hunter may borrow rope that the net can't spare. Here he may, and the lion then escapes, since the spec has him escape "exactly when" the cheapest cut is too weak. The net is judged once the strand is tied in its new place, and not while it's in his hand.

## Rules that must always hold
1. The lion escapes exactly when the cheapest cut between him and the stakes is below his strength. A tie holds him.
2. The seam that I'm shown really parts the lion from every stake, and no seam is weaker.
3. Mending never adds to the total number of strands, and a bite takes exactly one.
4. If one bite would free the lion, the computer mouse takes it.
5. The computer plays by the same rules as I do, and its hunter never frees the lion himself.
6. A move that's refused, or a line that I mistype, costs me nothing.
7. The same seed gives the same net, and it's never lost before I've moved.
