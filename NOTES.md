# Notes

## Open questions about the spec
- **What does draining throw away?** The checker takes it to be the liquid and the seasonings, so
  pasta that's drained and then never used is still reported.
- **How far does wording that can't be followed reach?** An unknown word might stand for any
  ingredient or bowl. So it gets a question, and any note that it might explain becomes a question
  too, and is neither dropped nor called a problem.
- **What do the files look like?** The spec gives no formats. A submission is plain Japanese text,
  the dictionary is a text file with sections, and the notes are in English. README.md has all three.

## Rules that must always hold
1. No food appears or vanishes: an ingredient's shares always add up to exactly the listed amount.
2. A portion is exact, and "the rest" is whatever remains at that step.
3. Using a group uses each of its members.
4. What's deliberately drained or discarded is never called forgotten.
5. Wording that the checker can't follow yields only a question, and never a problem.
6. In a recipe that's followed throughout, nothing that fails to reach the dish goes unreported.
7. Each note points to the line and column that it's about.
