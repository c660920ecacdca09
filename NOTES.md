# Notes

## Open questions about the spec
- **Which papers are "the earliest" and "the latest"?** They're taken to be those that cite nothing
  in the field, and those that nothing in the field cites, as in the usual search path count. Using
  only the first and last calendar year would leave most citations on no route.
- **What makes a paper "prominent", and a branch "strongest"?** The spec doesn't say. README.md
  gives the rules that were chosen, and both can be tuned by options.
- **Is citing two papers of one group one citation or two?** One, since the group is treated as one.

## Rules that must always hold
1. A citation's count is exactly the number of routes that use it, however large that is.
2. No route has a greater total than the main chain, and a tie goes by the stated order, never by
   the order of the rows in my files.
3. Papers are in one labeled group exactly when they cite each other in a circle.
4. Every line in the picture is a citation that I supplied, and no paper is drawn twice.
5. Every prominent paper that the manuscript doesn't cite is marked, and one that it cites never is.
6. The main chain is straight, each paper is in its year's row, and no paper covers another.
7. My input files are never overwritten.
