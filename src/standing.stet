// What the search makes of a chair and its bundles.
import ./clashes { Baseline }
import ./parts { Choices, has_all, includes }

pub data Standing {
  build: Choices?,  // There's none until some set of the bundles repairs the chair.
  chosen: Choices,  // Those of the build's choices that accepted bundles made.
}

pub fn Standing.accepts(self, wanted: Choices) -> Bool {
  claim result == (@build is not none and includes(@chosen, wanted))

  @build is not none and has_all(@chosen, wanted)
}

pub fn Standing.baseline(self, start: Choices, came_in_breaking: [Size]) -> Baseline {
  match @build {
    some(build) => Baseline { chair: build, chosen: @chosen }
    none => Baseline { chair: start, chosen: @chosen, still_breaking: came_in_breaking }
  }
}
