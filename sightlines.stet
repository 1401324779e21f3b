// Judges a classroom by whether deaf pupils can see the teacher, the board and each other.
//
// Load a plan here, and pass the classroom to sightlines/survey or to sightlines/swaps.
// sightlines/report puts their answers into words.

pub module

import json
import ./classroom { Classroom, PlanError }
import ./plan { Plan }

// Reads a plan from JSON, checks it and seats its pupils.
pub fn load(source: [u8]) -> Classroom fails json.Error | PlanError {
  Classroom(Plan.from_json(source))
}
