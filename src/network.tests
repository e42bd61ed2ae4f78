type Id = Size where it < 3
type Step = enter(Id) | save(Id) | crash(Id) | ask(Id, Id) | carry(u8, Fate) | exchange(Id, Id)

fn Network.deliver_all(edit self) {
  while not @in_flight.is_empty() { @carry(0, :delivered) }
}

test "whatever happened before, one quiet round gives every tablet every saved edit" (
  steps: List<Step>,
) {
  var network = Network(3)
  var unsaved = List.filled(3, Log()), saved = List.filled(3, Log())
  for number, step in steps {
    match step {
      :enter(id) => {
        network.enter(id, :withdrawal("{number}"))
        unsaved[id].push(:withdrawal("{number}"))
      }
      :save(id) => {
        network.save(id)
        saved[id].append(replace(edit unsaved[id], []))
      }
      :crash(id) => {
        network.crash(id)
        unsaved[id].clear()
      }
      :ask(from, to) => network.ask(from, to)
      :carry(pick, fate) => if not network.in_flight.is_empty() {
        network.carry(Int(pick) % network.in_flight.size, fate)
      }
      :exchange(from, to) => {
        network.ask(from, to)
        network.deliver_all()
      }
    }
  }

  for from in 0..3 {
    for to in 0..3 { network.ask(from, to) }
  }

  network.deliver_all()
  for tablet in network.tablets { expect tablet.logs == saved }
}

test "an answer from before a crash leaves no gap" {
  var network = Network(2)
  for name in ["first", "second"] {
    network.deliver_all()
    network.enter(0, :withdrawal(name))
    network.save(0)
    network.ask(1, 0)
  }

  network.crash(1)
  network.deliver_all()
  expect network.tablets[1].counts() == [0, 0]

  network.ask(1, 0)
  network.deliver_all()
  expect network.tablets[1].logs == network.tablets[0].logs
}
