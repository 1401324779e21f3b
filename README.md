# Signing Classroom Sightlines

Judges a classroom by whether deaf pupils can see the teacher, the board and each other. It grades each seat for lessons and for discussion, names what's in the way, and suggests seat swaps. It's a Stet library with a small command.

    stet build src/sightlines/main.stet -o tmp/sightlines
    tmp/sightlines check examples/class-4.json
    tmp/sightlines swaps examples/class-4.json

`check` prints the grades, how many classmates each seat sees and is seen by, and the reasons:

    Seat  Pupil   Lessons  Discussion  Sees  Seen by
    A     Asha    FAIL     FAIL        4/5   4/5
    B     Bikash  good     good        5/5   5/5
    ...
    Seat F (Maya)
      can't see the teacher: glare from the yard window behind the face and hands
      can't see Pasang: needs a turn of 97 degrees (limit 90)

`swaps` prints changes to make in order:

    1. Move Asha from seat A to D, and Kiran from seat D to A.
       Asha: now sees the teacher; lessons FAIL to good; discussion FAIL to fair
       Bikash: discussion good to fair
       Kiran: now sees the teacher; discussion FAIL to fair

The exit code is 1 if `check` finds a pupil who fails, 2 for a plan or a command line that can't be used, and 3 if the output couldn't be written.

## The plan
A plan is a JSON file, so start from a copy of [examples/class-4.json](examples/class-4.json). Lengths are whole centimetres, up to a kilometre. As you face the front of the room, `x` is measured from the left wall and `y` from the front wall. Heights are from the floor.

| Part | Fields | Optional fields |
|-|-|-|
| `room` | `width`, `depth`, `height` | |
| `limits` | `max_distance`, and `max_turn` in degrees to either side | `classmates_percent` (75) |
| `teacher` | `x`, `y`, `eye_height` | |
| `board` | `on` | `shiny` (false), for a board that reflects windows |
| `windows`, if any | `name`, `on` | `bright` (true) |
| `obstacles`, if any | `name`, `x` and `y` of the centre, `width`, `depth` | `bottom` (the floor), `top` (the ceiling) |
| `seats` | `name`, `x`, `y` | `facing` (0), where 0 is the front, 90 the right and 270 the left |
| `pupils` | `name`, `seat`, `eye_height` when seated | their own `max_distance` and `max_turn` |

`on` has a `wall` (`front`, `back`, `left` or `right`), `from` and `to` as values of `x` or `y` along it, `bottom` and `top`. Enter a round pillar as the square around it. If the teacher signs from several places, check a plan for each.

## Grades
To see a signer is to see all of their face and hands, with no bright window behind either, and within the viewer's limits. Each direction is checked on its own. Fair and good both pass.

| | To pass, the pupil sees | To be good, they also |
|-|-|-|
| Lessons | the teacher and the whole board | are seen by the teacher |
| Discussion | the teacher, and at least `classmates_percent` of their classmates | see everyone and are seen by everyone |

An empty seat is graded as if one more pupil joined the class there, as short as the shortest and with the class's limits.

## Swaps
A swap exchanges two pupils, or moves one to an empty seat. The best one lets the most pupils see the teacher, then gives the most passes, and then the most good grades. It may take someone from good to fair. The list ends when no single swap would help, so it may miss a better seating that takes several moves at once.

`swaps` takes a few seconds for 30 pupils, and can take a minute and a half for 60. `check` takes under a second for either.

## The library
The modules in this folder are the library, which opens no files and prints nothing. `sightlines.load` reads a plan from JSON and checks it, and `Classroom` checks a `Plan` that you've built. `survey.of` returns each seat's grades and views, `swaps.suggest` returns the swaps, and `report` puts either into words. In your own project, run `stet add DIR school/sightlines`, where DIR is this folder, and then:

```stet
import school/sightlines
import school/sightlines/survey

pub fn seats_cut_off_from_the_teacher(json: [u8]) -> List<Text> {
  classroom = sightlines.load(json)
  cut_off = survey.of(classroom).filter(seat => not seat.grades.sees_teacher)
  cut_off.map(seat => classroom.plan.seats[seat.seat].name)
}
```

## What's proved
These hold for every call that returns an answer. They reach from a `Plan` to the survey and the swaps that are handed to `report`.

**Views**
- A plan that's accepted is judged as it was given, and each pupil starts in a seat of the name that it asks for. No seat is on top of another, or of the teacher.
- Every obstacle in the plan, and the head and body of the teacher and of each pupil, is in its place and at its full size. So are faces, hands, windows and the board. NOTES.md gives the sizes.
- Each pupil is judged from their own seat, at their own height and with their own limits. The teacher has the class's distance limit. An empty seat has both of the class's limits, and the shortest pupil's height.
- If a viewer is said to see a signer, no line from the viewer's eye to the face or hands goes through an obstacle or a third person, or on into a bright window. The signer is within the viewer's limits for distance and turning, and can turn at least side on. Turns are taken to the nearest degree, and the walls and the floor aren't obstacles.
- If a view of the board is called clear, no line to it goes through an obstacle or another person, and a shiny board reflects no bright window. Every centimetre of it is within the viewer's distance limit, and they can turn from one end to the other within their turning limit.
- A view of a signer has a problem listed exactly if the signer isn't seen.

**Grades**
- The survey has every seat, with the pupil who sits there, and a sightline to the teacher and to each classmate. Each of a sightline's two views is made in its own direction.
- No seat in the survey passes for lessons or for discussion unless its view of the teacher is clear. Its grades are exactly those of the table above, and are the ones by which swaps are judged.
- `check` chooses exit code 1 exactly if some pupil fails for lessons or for discussion. `swaps` picks out exactly such pupils as still failing.

**Swaps**
- Every pupil always has exactly one seat, and shares it with nobody. A suggested swap moves only those in its two seats.
- If the swaps are made in order, none takes away anyone's pass or their sight of the teacher. Each raises somebody's grade, or lets somebody see the teacher.
- No safe swap ranks above the one that's suggested, and at the end of the list none would give a better seating. The search always ends.

## What's only tested
- Measuring a turn, and telling which end of the board is on the left. What's proved about turning takes these as given.
- That a view isn't called spoiled when it's clear, and that the right obstruction is named. A program that called every view blocked would meet the claims about views. So on generated rooms, every view is compared with a model that works from the plan by other methods.
- That seatings are ranked as the section on swaps says, and how ties are broken. These are compared with a model too.
- Reading a plan from JSON, its other checks, and that a sound plan isn't refused.
- All that's printed, that "Still failing" is about the seating after the last swap, and that the command exits with the code that was chosen. One test makes the printed moves in the plan, and checks it again after each.

## What's checked as it runs
Overflow, indexes, and that a viewer and a signer are never in one place. It isn't proved that these checks never stop the program. A test runs both commands on the largest room.
