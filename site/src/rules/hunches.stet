// The player's own guesses at who is who. Like the moss's memory, this file knows nothing of the
// family, so it can't tell a right hunch from a wrong one.
import json { Json }
import ./memory { Memory, Sighting }

// A face is the number of a sighting. They're numbered in the order that the moss saw them, so one
// keeps its number if it's renamed.
pub type Face = Int

pub type Hunch = someone_new | same_as(Face)
pub type Hunches = Map<Face, Hunch>

Hunch is Json

pub fn face_of(memory: Memory, sighting: Sighting) -> Face {
  memory.sightings.find(sighting) else panic("no such sighting")
}

pub fn is_seen_in(memory: Memory, face: Face, year: Int) -> Bool {
  claim result == (memory.sightings.get(face)?.year == year)

  0 <= face < memory.sightings.size and memory.sightings[face].year == year
}

// Every face from a waking before this year's, oldest first.
pub fn faces_before(memory: Memory, year: Int) -> List<Face> {
  claim every face: Int {
    result.has(face) == (0 <= face < memory.sightings.size and memory.sightings[face].year < year)
  }

  List
    .filled_by(memory.sightings.size, face => face)
    .filter(face => memory.sightings[face].year < year)
}

// Whether this is one of the answers to "Who was this?". In the first waking there are none.
pub fn is_offered(memory: Memory, face: Face, hunch: Hunch) -> Bool {
  spec seen = memory.sightings
  claim result
    == (0 <= face < seen.size and match hunch {
      :someone_new => any other in seen { other.year < seen[face].year }
      :same_as(other) => 0 <= other < seen.size and seen[other].year < seen[face].year
    })

  sighting = memory.sightings.get(face) else return false
  earlier = faces_before(memory, sighting.year)
  match hunch {
    :someone_new => not earlier.is_empty()
    :same_as(other) => earlier.has(other)
  }
}

// Nobody is in a room twice, so an old face can be chosen for only one face of a scene.
pub fn is_taken(memory: Memory, hunches: Hunches, face: Face, hunch: Hunch) -> Bool {
  require 0 <= face < memory.sightings.size
  claim result
    == (hunch is :same_as(_) and any other, sighting in memory.sightings {
      other != face and sighting.year == memory.sightings[face].year and hunches.get(other) == hunch
    })

  year = memory.sightings[face].year
  hunch != :someone_new
    and hunches.any(
      (other, its) => other != face and its == hunch and is_seen_in(memory, other, year)
    )
}

// A save that was written by hand may speak of faces that never were. This leaves those hunches
// out.
pub fn possible(memory: Memory, saved: Hunches) -> Hunches {
  claim every face, hunch in result { saved.get(face) == hunch and is_offered(memory, face, hunch) }
  claim every face, hunch in saved { result.has(face) == is_offered(memory, face, hunch) }

  var kept = Hunches()
  for face, hunch in saved {
    if is_offered(memory, face, hunch) { kept[face] = hunch }
  }

  kept
}
