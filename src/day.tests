import random
import ./samples { choices, day_file, mistake_after, sample_workshop }
import ./workshop { Mistake }

test "the sample day is read" {
  events = read_events(sample_workshop(), day_file)
  expect events.size == 8
  expect events[0] == Event { at: Time { minute: 540 }, tablet: 1, action: :go_offline }
  expect events[5].action == :make(:bundle(Bundle {
    name: "desert tyres",
    author: "mechanic",
    chair: "Zarqa 4",
    rank: 1,
    choices: choices(`{"tyres": "sand"}`),
  }))
}

test "events are put in order of time" {
  events = read_events(sample_workshop(), day_file.replace("11:00", "08:00"))
  expect events[0].action is :go_online and events.map(event => event.at.minute).is_sorted()
}

test "a time is HH:MM within one day" {
  expect mistake_after(:day, "11:00", each("24:00", "9:00", "11:00:30", "11:60"))
    .contains("as HH:MM")
  expect mistake_after(:day, "11:00", each("00:00", "23:59")) == "nothing"
}

test "a bundle can only name what the workshop has" {
  expect mistake_after(:day, `"fitter"`, `"welder"`) == "09:20, welder: there's no such tablet"
  expect mistake_after(:day, "Irbid 17", "Irbid 71")
    == `09:10, mechanic: there's no chair "Irbid 71"`
  expect mistake_after(:day, "posture", "urgent") == `09:20, fitter: there's no priority "urgent"`
  expect mistake_after(:day, `"red"`, `"blue"`) == `09:10, mechanic: "colour" has no option "blue"`
}

test "a bundle has a new name on its tablet, and chooses each of its parts once" {
  expect mistake_after(:day, "desert tyres", "wider seat") == "nothing"
  expect mistake_after(:day, "desert tyres", "narrow frame")
    == `09:40, mechanic: there's already a bundle "narrow frame"`
  expect mistake_after(:day, `{"tyres": "sand"}`, `{}`)
    == "09:40, mechanic: a bundle needs at least one choice"
  expect mistake_after(:day, `{"tyres": "sand"}`, `{"tyres": "sand", "tyres": "road"}`) != "nothing"
}

test "a measurement that breaks a limit is left for the merge to hold back" {
  expect mistake_after(:day, "440", "4400") == "nothing"
}

test "only its author can withdraw a bundle, and only once it's made" {
  expect mistake_after(:day, `"front desk", "do": "withdraw"`, `"fitter", "do": "withdraw"`)
    == `13:00, fitter: this tablet has no bundle "lighter brakes" to withdraw`
  expect mistake_after(:day, "13:00", "09:00")
    == `09:00, front desk: this tablet has no bundle "lighter brakes" to withdraw`
}

// What is said of the sample day with one more event, a revision.
fn mistake_in_revision(at: Str, tablet: Str, wanted: Str) -> Text {
  mistake_after(
    :day,
    "[",
    """
      [\{"at": "{at}", "tablet": "{tablet}", "do": "revise", "name": "lighter brakes",
        "choices": {wanted}},
      """,
  )
}

test "only its author can revise a bundle, once it's made and until it's withdrawn" {
  expect mistake_in_revision("10:00", "front desk", `{"colour": "red"}`) == "nothing"
  (at, tablet) = each(("10:00", "fitter"), ("09:00", "front desk"), ("14:00", "front desk"))
  expect mistake_in_revision(at, tablet, `{"colour": "red"}`)
    == "{at}, {tablet}: this tablet has no bundle \"lighter brakes\" to revise"
}

test "a revision's choices are checked as a bundle's are" {
  (wanted, mistake) = each(
    (`{}`, "a bundle needs at least one choice"),
    (`{"color": "red"}`, `there's no part "color"`),
    (`{"colour": "blue"}`, `"colour" has no option "blue"`),
    (`{"seat width": "wide"}`, `"seat width" takes a whole number of mm`),
  )

  expect mistake_in_revision("10:00", "front desk", wanted) == "10:00, front desk: {mistake}"
}

data Naming { tablet: Text, name: Int, chair: Text, is_withdrawal: Bool }

fn Naming.line(self) -> Text {
  step = if @is_withdrawal {
    `"do": "withdraw"`
  } else {
    `"do": "bundle", "priority": "posture", "choices": {"colour": "red"}, `
      + "\"chair\": \"{@chair}\""
  }

  "\{\"at\": \"09:00\", \"tablet\": \"{@tablet}\", \"name\": \"{@name}\", {step}}"
}

test "a name is refused only for what the same tablet has done with it" (seed: Int) {
  workshop = sample_workshop()
  var rng = random.new(seed), so_far = List<Naming>()
  for _ in 0..20 {
    next = Naming {
      tablet: workshop.tablets[rng.below(3)],
      name: rng.below(2),
      chair: workshop.chairs.key_at(rng.below(2)),
      is_withdrawal: rng.chance(0.5),
    }

    // A tablet's first use of a name makes a bundle, its second withdraws it, and there's no third.
    earlier_uses = so_far.count(each => each.tablet == next.tablet and each.name == next.name)
    file = "[{(so_far + [next]).map(each => each.line()).join(", ")}]"
    if earlier_uses == (if next.is_withdrawal { 1 } else { 0 }) {
      so_far.push(next)
      expect read_events(workshop, file).size == so_far.size
    } else {
      expect read_events(workshop, file) fails Mistake { .. }
    }
  }
}
