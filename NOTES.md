# Notes

## Open questions
- **Whose are "their own limits"?** They could be the teachers' or the pupils'. The plan has both: limits for the class, which any pupil's own replace.
- **What else does a pass need?** The spec only says that it needs the teacher's signing. Here lessons also need the whole board, and discussion needs a share of the classmates, which the teacher can set.
- **How much of a face or of the hands may be hidden?** Here none, since a wrong pass costs a child more than a wrong failure. The sizes of bodies and of signing are estimates, which a teacher of Nepali Sign Language should look over.
- **Should a very low eye height be refused?** The spec gives no least height, so any from 1 cm is accepted, though it's likely to be a slip and puts the hands below the floor. Such a slip can give a wrong pass: in the example, 14 for the teacher's 148 takes Maya from FAIL to good. The alternative is to refuse a teacher under 45 cm and a pupil under 30, which would also refuse a child who lies down.
- **Should a board that's seen almost edge on pass?** Here it does, even from a seat against the board's own wall. The alternative is one more limit, for the slant.
- **Should a wall hide the hands?** A teacher less than 30 cm from a wall, or a pupil less than 20, has part of their signing space in it when they turn to someone along that wall. Here they're still seen, since they'd sign a little farther out. The alternative is to fail that view, or to refuse such a place.
- **Should a bright window behind or beside the board spoil it?** Here only a reflection does, and a plan may put the board over a bright window. The alternative is to call that glare, or to refuse the plan.

## Rules that must always hold
1. A seat that can't see the teacher's face and hands never passes, however good its other views.
2. A view is never called clear if something is in the way, a bright window is behind the signer, or it's past the viewer's limits for distance or turning.
3. That I can see you is never taken to mean that you can see me.
4. After a suggested swap, every pupil has exactly one seat, and nobody shares one.
5. A suggested swap never makes a passing pupil fail, even one who didn't move.
6. Every suggested swap helps somebody.

## Other rules
- A person blocks views as two boxes: a body 30 cm square up to the shoulders, and a head 16 cm square that ends 12 cm above the eyes. Shoulders are 18 cm below a pupil's eyes, and 22 cm below the teacher's. Someone whose shoulders wouldn't be above the floor is just a head.
- A face is 16 cm wide, from 6 cm above the eyes to the chin, 12 cm below them. A pupil's hands use a space 40 cm wide, from the chin to 30 cm below the eyes. The teacher's is 60 cm wide, and ends 45 cm below them.
- A signer is taken to turn toward each viewer, and needs their full width clear, with its edges placed to the nearest centimetre. One whose turning limit can't bring them at least side on isn't seen.
- The teacher stays in one place, can turn any way, and has the class's distance limit.
- Something that only touches the edge of a view doesn't spoil it, and a view exactly at a limit is within it.
- Distance is along the floor, rounded up, and a turn is rounded to the nearest degree. Both limits apply to all of the board. How slantwise it's seen doesn't count.
- A bright window behind a signer glares even if something stands between them. One that's only beside the signer doesn't.
- An obstacle's odd width or depth is rounded up. Only its centre has to be in the room.
- A plan needs a pupil. Seats and the teacher have to be 15 cm from the walls, and 30 cm from each other in x or in y.
- Names of seats, and of pupils, have to differ by more than case or surrounding spaces.
- Of equally helpful swaps, the one whose seats come first in the plan is suggested.
