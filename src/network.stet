// The tablets and the messages on their way between them. The caller chooses what happens next, so
// what holds here holds for every order of deliveries, losses and crashes.
import ./edits { Edit, Log }
import ./tablet { Excerpt, Tablet }

pub data Message { from: Size, to: Size, body: Body }
pub type Body = question(counts: List<Size>) | answer(Excerpt)

// A repeated message arrives, and also stays on its way.
pub type Fate = delivered | repeated | dropped

pub type Network { pub readonly tablets: List<Tablet>, pub readonly in_flight: List<Message> = [] }

pub fn Network.new(tablet_count: Size) -> Network {
  Network { tablets: List.filled_by(tablet_count, id => Tablet(id, tablet_count)) }
}

pub fn Network.enter(edit self, id: Size, take change: Edit) { @tablets[id].enter(change) }

pub fn Network.save(edit self, id: Size) { @tablets[id].save() }

pub fn Network.crash(edit self, id: Size) { @tablets[id].crash() }

pub fn Network.ask(edit self, from: Size, to: Size) {
  @in_flight.push(Message { from, to, body: :question(@tablets[from].counts()) })
}

// Settles the message at this position. The messages before it keep theirs.
pub fn Network.carry(edit self, at: Size, fate: Fate) {
  Message { from, to, body } = if fate is :repeated {
    copy @in_flight[at]
  } else {
    @in_flight.swap_remove(at)
  }

  if fate is :dropped { return }

  match body {
    :question(counts) => for excerpt in @tablets[to].answer(counts) {
      @in_flight.push(Message { from: to, to: from, body: :answer(excerpt) })
    }
    :answer(excerpt) => @tablets[to].receive(excerpt)
  }
}
