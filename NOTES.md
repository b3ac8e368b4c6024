# Notes

## Open questions
- **Is a change "shared equally" one of the same amount, or of the same factor?** It's taken to be
  the same amount, which never alters a finding. The same factor doesn't either, except that
  differences under a noise floor are ignored, and a factor can carry one across that floor. A rule
  that was blind to both would have to flag a worker for one page of memory.

## Rules that always hold
1. A change that all workers share equally flags nobody.
2. A worker is flagged only after differing for several windows in a row, and then it is flagged.
3. Nobody is flagged against too few peers.
4. Listing the workers in another order gives the same findings.
5. A worker that is still warming up isn't flagged, and doesn't count as a peer.
6. Most of the group is never flagged for the same measurement, and when the group splits into two
   camps, that's reported as a split and not as many odd workers.
7. Watching the workers never disturbs them: the program only reads /proc.
