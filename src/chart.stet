// Draws a run, with a row for each coordinator, machine and service. Each column shows the state at
// one tick, so two machines that are down in the same column were really down together.
import unicode
import ./fleet { Fleet, MachineId }
import ./outcome { Happening, Outcome }
import ./replica { NodeId }
import ./simulation { Scenario }

const max_columns = 72

fn legend(has_outages: Bool) -> Text {
  failed = if has_outages { "   x failed" } else { "" }
  """
    network       ~ faulty   . settled
    coordinators  L leader   x crashed   / cut off   l leader, but cut off
    machines      - waiting  # cleared, and not yet healthy again{failed}
    services      healthy copies (+ is over 9, ! is under the minimum)

    """
}

pub fn draw(fleet: Fleet, scenario: Scenario, outcome: Outcome) -> Text {
  cluster_size = scenario.coordinators
  var scene = Scene {
    nodes: List.filled(cluster_size, '.'),
    machines: List.filled(fleet.hosts.size, '.'),
    is_failed: List.filled(fleet.hosts.size, false),
    healthy: fleet.copies,
  }

  names = labels(fleet, cluster_size)
  var rows: List<Text> = List.filled(names.size, ""), next_event = 0

  // The last column is at or after the end of the run.
  step = max(outcome.ticks.ceil_div(max_columns - 1), 1)
  for column in 0..=outcome.ticks.ceil_div(step) {
    while outcome.events.get(next_event) is some(event) and event.tick <= column * step {
      scene.update(fleet, event.what)
      next_event += 1
    }

    for row, mark in scene.marks(fleet) { rows[row].push_char(mark) }
  }

  lines: List<List<Text>> = List.filled_by(names.size, row => [names[row], rows[row]])
  scale = "columns are {step.with_noun("tick", "ticks")} apart"
  "{unicode.format_table(lines, [])}\n{scale}\n{legend(scenario.has_outages())}"
}

fn labels(fleet: Fleet, cluster_size: Size) -> List<Text> {
  var names: List<Text> = ["network"]
  for id in 0..cluster_size { names.push("c{id}") }
  for host in fleet.hosts { names.push(host.name) }
  for service in fleet.services { names.push("{service.name} >= {service.minimum}") }
  names
}

type Scene {
  is_settled: Bool = false,
  cut_off: List<NodeId> = [],
  nodes: List<Char>,
  machines: List<Char>,  // as they'd be drawn if they weren't failed
  is_failed: List<Bool>,
  healthy: List<Int>,
}

fn Scene.update(edit self, fleet: Fleet, what: Happening) {
  match what {
    :elected(election) => @nodes[election.leader] = 'L'
    :deposed(id) | :restarted(id) => @nodes[id] = '.'
    :crashed(id) => @nodes[id] = 'x'
    :split(cut_off) => @cut_off = cut_off
    :healed => @cut_off = []
    :settled => @is_settled = true
    :asked(id) => @machines[id] = '-'
    :committed(entry) => match entry.decision {
      :approve(id) => @change_health(fleet, id, '#', -1)
      :withdraw(id) => @machines[id] = '.'
      :take_office | :enqueue(_) | :recover(_) | :mark(_) => {}
    }
    :went_down(_) | :told_to_cancel(_) => {}
    :came_back(id) => @change_health(fleet, id, '.', 1)
    :failed(id) => @set_failed(fleet, id, true)
    :repaired(id) => @set_failed(fleet, id, false)
  }
}

fn Scene.change_health(edit self, fleet: Fleet, machine: MachineId, mark: Char, change: Int) {
  @machines[machine] = mark
  if not @is_failed[machine] { @add_copies(fleet, machine, change) }
}

fn Scene.set_failed(edit self, fleet: Fleet, machine: MachineId, is_failed: Bool) {
  @is_failed[machine] = is_failed
  if @machines[machine] != '#' {
    @add_copies(fleet, machine, if is_failed { -1 } else { 1 })
  }
}

fn Scene.add_copies(edit self, fleet: Fleet, machine: MachineId, change: Int) {
  for service in fleet.hosts[machine].services { @healthy[service] += change }
}

// One column, in the order of `labels`.
fn Scene.marks(self, fleet: Fleet) -> List<Char> {
  var marks: List<Char> = [if @is_settled { '.' } else { '~' }]
  for id, mark in @nodes {
    marks.push(if @cut_off.has(id) { when_cut_off(mark) } else { mark })
  }

  for id, mark in @machines {
    marks.push(if @is_failed[id] { 'x' } else { mark })
  }

  for id, copies in @healthy { marks.push(health_mark(copies, fleet.services[id].minimum)) }
  marks
}

table when_cut_off(mark: Char) -> Char {
  'L'  => 'l'
  'x'  => 'x'
  else => '/'
}

fn health_mark(copies: Int, minimum: Size) -> Char {
  if copies < minimum { '!' } else if copies > 9 { '+' } else { Char('0' + u8(copies)) }
}
