# Notes

## Open questions
- **Which way do the ears face?** The spec doesn't say. They're drawn as seen from behind the animal:
  its left ear on the left, tips outward, front edges up. The families should confirm that this is how
  they draw them.
- **What is "a single cut"?** The widest reading is taken: neither mark has more than one cut that the
  other lacks. That covers a cut added, left out, moved or exchanged for another.
- **What makes a cut "most visible"?** Here, how much of the ear it takes away. So a long, thin slit
  ranks low, though a herder may spot it early.

## Rules that must always hold
1. Every mark appears exactly once in the main sequence, in the order of its most visible cuts.
2. Left and right ears are never swapped.
3. Marks that differ by a single cut always point to each other.
4. Cuts that would overlap on the ear are reported.
5. The families' terms are printed unchanged.
6. A torn or half-seen ear never rules out the animal's real owner.
