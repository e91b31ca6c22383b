// The machines to reboot and the services that they run, as the operator describes them.

// Positions in a fleet's lists.
pub type ServiceId = Size
pub type MachineId = Size

pub data Service { name: Text, minimum: Size }

// A host runs one copy of each of its services.
pub data Host { name: Text, services: List<ServiceId> }

pub type Fleet {
  pub readonly services: List<Service>,
  pub readonly hosts: List<Host>,
  pub readonly copies: List<Int>,  // of each service, when every machine is up
}
  claim every host in @hosts {
    host.services.all_distinct(id => id) and every id in host.services { id < @services.size }
  }
  claim @copies.size == @services.size
  claim every id, copies in @copies { copies == @hosts.count(host => host.services.has(id)) }
  // With every machine up, every service has its minimum.
  claim every id, service in @services { service.minimum <= @copies[id] }

pub fn Fleet.machines_by_name(self) -> Map<Text, MachineId> {
  var ids = Map<Text, MachineId>()
  for id, host in @hosts { ids[host.name] = id }
  ids
}

pub data InvalidFleet { message: Text }

// Reads lines of the forms `service NAME MINIMUM` and `machine NAME SERVICE...`.
pub fn parse(text: Str) -> Fleet {
  var draft = Draft {}
  for index, line in text.lines() {
    draft.add_line(line) catch e {
      fail InvalidFleet { message: "line {index + 1}: {e.message}" }
    }
  }

  draft.finish()
}

// The lines that have been read so far.
type Draft {
  services: List<Service> = [],
  hosts: List<Host> = [],
  service_ids: Map<Text, ServiceId> = Map(),
  host_names: Set<Text> = Set(),
}
  claim every _, id in @service_ids { id < @services.size }
  claim every host in @hosts {
    host.services.all_distinct(id => id) and every id in host.services { id < @services.size }
  }

fn Draft.add_line(edit self, line: Str) {
  (content, comment) = line.cut('#')
  if comment is not none and ends_in_word(content) {
    refuse("a # needs a space or a tab before it")
  }

  words = content.words().list()
  match words {
    [] => {}
    ["service", name, minimum] => @add_service(name, minimum)
    ["machine", name, ..] => @add_host(name, words[2..])
    else => refuse("expected `service NAME MINIMUM` or `machine NAME SERVICE...`")
  }
}

// Whether it has a last word, with no space or tab after that.
fn ends_in_word(text: Str) -> Bool {
  end = text.trim_end().size
  end > 0 and not text.bytes[end..].any(byte => byte is ' ' | '\t')
}

fn Draft.add_service(edit self, name: Str, digits: Str) {
  check_name(name)
  if @service_ids.has(name) { refuse("service {name} is declared twice") }
  number = digits.parse_digits(10) else refuse("the minimum isn't a count of copies")
  minimum = Size.of(number) else refuse("the minimum isn't a count of copies")
  @service_ids[name] = @services.size
  @services.push(Service { name, minimum })
}

fn Draft.add_host(edit self, name: Str, service_names: [Str]) {
  check_name(name)
  if @host_names.has(name) { refuse("machine {name} is declared twice") }
  var services = List<ServiceId>()
  for service in service_names {
    check_one_word(service)
    id = @service_ids.get(service) else refuse("service {service} isn't declared above")
    if services.has(id) { refuse("machine {name} lists {service} twice") }
    services.push(id)
  }

  @host_names.add(name)
  @hosts.push(Host { name, services })
}

fn Draft.finish(self) -> Fleet {
  if @hosts.is_empty() { refuse("there are no machines") }
  copies: List<Int> =
    List.filled_by(@services.size, id => @hosts.count(host => host.services.has(id)))
  for id, service in @services {
    if copies[id] < service.minimum {
      refuse("service {service.name} needs {service.minimum} healthy, but has only {copies[id]}")
    }
  }

  Fleet { services: @services, hosts: @hosts, copies }
}

// Names are printed in reports, where a control character could garble the terminal.
fn check_name(name: Str) {
  if name.chars.any(c => c.is_unsafe_to_print()) { refuse("a name has a control character") }
  check_one_word(name)
}

// Only ASCII parts a line's words, so any other space would join what looks like two names.
fn check_one_word(name: Str) {
  for c in name.chars {
    if c.is_space() or c == '\u{200b}' {
      refuse("a name has a space in it (U+{Int(c).hex(4).upper_ascii()})")
    }
  }
}

fn refuse(message: Str) -> never { fail InvalidFleet { message } }
