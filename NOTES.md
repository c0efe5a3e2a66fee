# Notes

## Open questions about the spec
- **Must a pairing end at the base where it began?** The spec says "start and end at a crew base".
  I took that to mean the same base, since a crew has to get home.
- **What happens to an edit that breaks a pairing?** Planners edit "freely", and almost any reordering
  breaks a chain. So the edit is kept, the pairing is reported as a draft and not accepted, and a plan
  can't be committed while it has a draft.
- **The spec gives no turn time, duty rules, points or source of legs.** I chose them, and the server
  makes up each day's legs.
- **Can a commit be taken back before the rival's?** I decided that it can't.

## Rules that must always hold
1. Both planners get the same legs.
2. A pairing is accepted only if it starts and ends at a crew base, and each leg departs from the
   airport where the previous one arrived, after at least the minimum turn time. Only accepted
   pairings are scored.
3. I learn nothing about my rival's pairings until we have both committed, and my rival learns nothing
   about mine.
4. Once I have committed, and so after the reveal, nobody can change my plan.
5. Each uncovered leg costs me exactly once, however many pairings I built. Each deadhead and each
   breach of the duty rules costs me too, and nothing else does.
