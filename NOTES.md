# Notes

## Open questions
- **Whose are "their own limits"?** They could be the teachers' or the pupils'. The plan has both: limits for the class, which any pupil's own replace.
- **What else does a pass need?** The spec only says that it needs the teacher's signing. Here lessons also need the whole board, and discussion needs a share of the classmates, which the teacher can set.
- **How much of a face or of the hands may be hidden?** Here none, since a wrong pass costs a child more than a wrong failure. The sizes of bodies and of signing are estimates, which a teacher of Nepali Sign Language should look over.

## Rules that must always hold
1. A seat that can't see the teacher's face and hands never passes, however good its other views.
2. A view is never called clear if something is in the way, a bright window is behind the signer, or it's past the viewer's limits for distance or turning.
3. That I can see you is never taken to mean that you can see me.
4. After a suggested swap, every pupil has exactly one seat, and nobody shares one.
5. A suggested swap never makes a passing pupil fail, even one who didn't move.
6. Every suggested swap helps somebody.
