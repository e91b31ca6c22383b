// A coordinator's rules as data, so that proofs can say which ones were followed. The safety proofs
// cover any sequence of these moves, and a node is proved to make no others.
import ./coordinator { Coordinator }
import ./machine { Answer, Report }
import ./network { Mail }
import ./replica { Packet }

// Each of a coordinator's public methods that changes it.
pub type Move =
  | restart
  | stand_for_election
  | take_office
  | replicate(is_heartbeat: Bool)
  | commit
  | receive(Packet)
  | hear(Report)
  | approve_next
  | apply_next

pub spec fn Move.heard(self) -> Report? {
  if self is :hear(report) { report } else { none }
}

pub spec fn Move.is_delivery(self) -> Bool { self is :receive(_) | :hear(_) }

pub data Sent { packets: List<Packet> = [], answer: Answer? = none }

pub spec fn Sent.mail(self) -> [Mail] {
  @packets.map(packet => Mail.peer(packet))
    + if @answer is some(answer) { [Mail.answer(answer)] } else { [] }
}

pub data Step { move: Move, after: Coordinator, sent: Sent }

// What comes of one move. To a proof, this is none if the move panics.
pub fn make(before: Coordinator, move: Move) -> Step? {
  var after = copy before, sent = Sent {}
  match move {
    :restart => after.restart()
    :stand_for_election => sent.packets = after.stand_for_election()
    :take_office => after.take_office()
    :replicate(is_heartbeat) => sent.packets = after.replicate(is_heartbeat)
    :commit => after.commit()
    :receive(packet) => if after.receive(packet) is some(reply) { sent.packets = [reply] }
    :hear(report) => sent.answer = after.hear(report)
    :approve_next => _ = after.approve_next()
    :apply_next => sent.answer = after.apply_next()
  }

  Step { move, after, sent }
}

// This one move leads from `start` to `end`, and sends just this mail.
pub spec fn makes(start: Coordinator, move: Move, end: Coordinator, mail: [Mail]) -> Bool {
  make(start, move) is some(step) and step.after == end and step.sent.mail() == mail
}

// Moves that one coordinator makes in turn.
pub spec data Run { start: Coordinator, steps: List<Step> = [] }

pub spec fn Run.state_after(self, count: Int) -> Coordinator {
  if 0 < count <= @steps.size { @steps[count - 1].after } else { @start }
}

pub spec fn Run.end(self) -> Coordinator { @state_after(@steps.size) }

pub spec fn Run.mail(self) -> [Mail] { @steps.flat_map(step => step.sent.mail()) }

// Each step is what the coordinator's own code makes of the one before.
pub spec fn Run.is_real(self) -> Bool {
  every at, step in @steps { make(@state_after(at), step.move) == step }
}

pub spec fn Run.is_unprompted(self) -> Bool {
  every step in @steps { not step.move.is_delivery() }
}

pub spec fn Run.has(self, move: Move) -> Bool {
  any step in @steps { step.move == move }
}

pub spec fn Run.then(self, move: Move) -> Run {
  step = make(@end(), move) else return self
  Run { ..self, steps: @steps + [step] }
}

// The run leads from `start` to `end`, takes in no message, and sends just this mail.
pub spec fn Run.explains(self, start: Coordinator, end: Coordinator, mail: [Mail]) -> Bool {
  @is_real() and @is_unprompted() and @start == start and @end() == end and @mail() == mail
}

pub spec fn can_become(start: Coordinator, end: Coordinator) -> Bool {
  start == end or any run: Run { run.is_real() and run.start == start and run.end() == end }
}

pub proof fn one_move_is_a_run(start: Coordinator, move: Move) {
  claim if make(start, move) is some(step) { can_become(start, step.after) }

  run = Run { start }.then(move)
  prove if make(start, move) is some(step) { run.is_real() and run.end() == step.after }
}
