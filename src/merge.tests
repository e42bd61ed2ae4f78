import ./samples { choices, hip_room, numbered_bundles, seat_fits_frame }

fn start() -> Choices { choices(`{"frame": "standard", "seat": 400, "hips": 380}`) }

fn merged(wishes: [Choices], came_in: Choices = start()) -> Outcome {
  merge([seat_fits_frame(), hip_room()], came_in, numbered_bundles(wishes))
}

fn Outcome.held_names(self) -> List<Text> { @held.map(held => held.bundle.name) }

test "with no bundles, the build is the one that the chair came with" {
  expect merged([]) == Outcome { came_in_breaking: [], build: start(), accepted: [], held: [] }
}

test "of a wider seat and a narrower frame, the first is accepted" {
  seat = choices(`{"seat": 440}`)
  frame = choices(`{"frame": "narrow"}`)
  expect merged([seat, frame]).build == overlay(start(), seat)
  expect merged([frame, seat]).build == overlay(start(), frame)
  expect merged([seat, frame]).held_names() == ["1"] and merged([frame, seat]).held_names() == ["1"]
}

test "a held bundle's harmless choices are left out too" {
  outcome = merged([choices(`{"seat": 440}`), choices(`{"hips": 390, "frame": "narrow"}`)])
  expect outcome.build == choices(`{"frame": "standard", "seat": 440, "hips": 380}`)
}

test "a bundle waits for a lower one that makes room for it, and then keeps its priority" {
  outcome = merged([
    choices(`{"seat": 500, "hips": 450}`),
    choices(`{"frame": "wide"}`),
    choices(`{"seat": 420}`),
  ])

  expect outcome.build == choices(`{"frame": "wide", "seat": 500, "hips": 450}`)
  expect outcome.held_names() == ["2"]
}

test "a bundle that needs a lower one keeps its place against one that fits by itself" {
  outcome = merged([
    choices(`{"seat": 500, "hips": 450}`),
    choices(`{"seat": 420}`),
    choices(`{"frame": "wide"}`),
  ])

  expect outcome.held_names() == ["1"]
}

test "two bundles that only fit together are both accepted" {
  outcome = merged([choices(`{"seat": 480, "frame": "wide", "hips": 440}`)])
  expect outcome.held.is_empty()
  apart = merged([choices(`{"seat": 480, "frame": "wide"}`), choices(`{"hips": 440}`)])
  expect apart.held.is_empty() and apart.build == outcome.build
}

test "a bundle that confirms a starting value protects it" {
  outcome = merged([choices(`{"seat": 400}`), choices(`{"seat": 440}`)])
  expect outcome.build == start() and outcome.held_names() == ["1"]
}

fn donated() -> Choices { choices(`{"frame": "narrow", "seat": 440, "hips": 440}`) }

test "a repaired chair keeps the record of what it broke" {
  outcome = merged([choices(`{"hips": 400}`), choices(`{"frame": "wide"}`)], donated())
  expect outcome.build == choices(`{"frame": "wide", "seat": 440, "hips": 400}`)
  expect outcome.came_in_breaking == [0, 1] and outcome.held.is_empty()
}

test "a chair that's only partly repaired has no build, and every bundle is held" {
  outcome = merged([choices(`{"frame": "wide"}`), Map()], donated())
  expect outcome.build is none and outcome.accepted.is_empty()
  expect outcome.came_in_breaking == [0, 1]
  expect outcome.held.map(held => held.clashes.size) == [1, 2]
}

// A slow model of the same two rules, which shares no code with the merge.
type Frame = narrow | standard | wide
type Step = Int where 0 <= it <= 8
data Wish { frame: Frame?, seat: Step?, hips: Step? }
data Chair { frame: Frame, seat: Int, hips: Int }

fn millimetres(step: Step) -> Int { 360 + 20 * step }

fn Chair.is_sound(self) -> Bool {
  (low, high) = match @frame {
    :narrow => (340, 400)
    :standard => (380, 460)
    :wide => (380, 520)
  }

  low <= @seat <= high and 10 <= @seat - @hips <= 80
}

fn Chair.after(self, wish: Wish) -> Chair {
  Chair {
    frame: wish.frame else @frame,
    seat: wish.seat.map(millimetres) else @seat,
    hips: wish.hips.map(millimetres) else @hips,
  }
}

fn Chair.grants(self, wish: Wish) -> Bool { @after(wish) == self }

fn Wish.choices(self) -> Choices {
  var wanted: Choices = Map()
  if @frame is some(frame) { wanted["frame"] = :option(frame.name) }
  if @seat is some(step) { wanted["seat"] = :amount(i32(millimetres(step))) }
  if @hips is some(step) { wanted["hips"] = :amount(i32(millimetres(step))) }
  wanted
}

// Tries every chair that the wishes could lead to, with all the wishes that it grants.
fn best_chair(wishes: [Wish]) -> Chair {
  came_in = Chair { frame: :standard, seat: 400, hips: 380 }
  var workable = List<Chair>()
  for frame in Frame.all {
    for seat in 0..=8 {
      for hips in 0..=8 {
        goal = came_in.after(Wish { frame, seat, hips })
        var chair = came_in
        for wish in wishes {
          if goal.grants(wish) { chair = chair.after(wish) }
        }

        if chair == goal and chair.is_sound() { workable.push(chair) }
      }
    }
  }

  workable.max_by(chair => wishes.map(wish => chair.grants(wish))) else panic("it came in sound")
}

test "the merge agrees with a model" (wishes: List<Wish>) {
  chair = best_chair(wishes)
  held = List.filled_by(wishes.size, at => at).filter(at => not chair.grants(wishes[at]))
  outcome = merged(wishes.map(wish => wish.choices()))
  expect outcome.held_names() == held.map(at => "{at}")
  expect outcome.accepted.size == wishes.size - held.size
  expect outcome.build
    == choices("\{\"frame\":\"{chair.frame.name}\",\"seat\":{chair.seat},\"hips\":{chair.hips}}")
}

test "every choice that a clash names is needed to break its rule" (wishes: List<Wish>) {
  rules = [seat_fits_frame(), hip_room()]
  for held in merged(wishes.map(wish => wish.choices())).held {
    for clash in held.clashes {
      :breaks(at, blamed) = clash else continue
      expect blamed.any((part, _) => held.bundle.choices.has(part))
      for spared, _ in blamed {
        expect not rules[at].rules_out(blamed.filter((part, _) => part != spared))
      }
    }
  }
}
