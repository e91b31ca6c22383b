// Lists all that happened in a run, one event to a line.
import ./fleet { Fleet }
import ./log { Decision }
import ./outcome { Event, Happening }

pub fn list(fleet: Fleet, events: [Event]) -> Text {
  events.map(event => "{"{event.tick}".pad_start(6)}  {describe(fleet, event.what)}\n").join("")
}

fn describe(fleet: Fleet, what: Happening) -> Text {
  match what {
    :elected(won) => {
      in_flight = won.in_flight.with_noun("approval", "approvals")
      "c{won.leader} leads term {won.term}, with {in_flight} in flight"
    }
    :deposed(id) => "c{id} steps down"
    :committed(entry) => "committed from term {entry.term}: {name_of(fleet, entry.decision)}"
    :asked(id) => "{fleet.hosts[id].name} asks to reboot"
    :went_down(id) => "{fleet.hosts[id].name} goes down"
    :came_back(id) => "{fleet.hosts[id].name} reports healthy"
    :failed(id) => "{fleet.hosts[id].name} fails"
    :repaired(id) => "{fleet.hosts[id].name} is repaired"
    :told_to_cancel(id) => "{fleet.hosts[id].name} is told to cancel"
    :crashed(id) => "c{id} crashes"
    :restarted(id) => "c{id} restarts"
    :split(cut_off) => "the network cuts off {cut_off.map(id => "c{id}").join(", ")}"
    :healed => "the split heals"
    :settled => "the network settles"
  }
}

fn name_of(fleet: Fleet, decision: Decision) -> Text {
  match decision {
    :take_office => "take office"
    :enqueue(id) => "enqueue {fleet.hosts[id].name}"
    :approve(id) => "approve {fleet.hosts[id].name}"
    :recover(id) => "recover {fleet.hosts[id].name}"
    :withdraw(id) => "withdraw {fleet.hosts[id].name}"
    :mark(change) => {
      state = if change.is_failure() { "failed" } else { "repaired" }
      "mark {fleet.hosts[change.machine].name} {state}"
    }
  }
}
