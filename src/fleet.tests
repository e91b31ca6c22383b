test "reads services and machines, and skips comments and blank lines" {
  fleet = parse(
    "# shop\nservice web 1\nservice db 0\n\nmachine a web db  # old\r\nmachine\tb web\nmachine c"
  )
  expect fleet.services == [Service { name: "web", minimum: 1 }, Service { name: "db", minimum: 0 }]
  expect fleet.hosts.map(host => host.services) == [[0, 1], [0], []]
  expect fleet.copies == [2, 1]
  expect fleet.find_machine("b") == 1 and fleet.find_machine("web") is none
}

fn refusal(text: Str) -> Text {
  _ = parse(text) catch e { return e.message }
  "accepted"
}

test refusal {
  ""                                 => "there are no machines"
  "\nservice web"                    => "line 2: expected `service NAME MINIMUM` or `machine NAME SERVICE...`"
  "service web -1"                   => "line 1: the minimum isn't a count of copies"
  "service web 9223372036854775807"  => "line 1: the minimum isn't a count of copies"
  "service web 1\nservice web 2"     => "line 2: service web is declared twice"
  "machine a\nmachine a"             => "line 2: machine a is declared twice"
  "machine a web"                    => "line 1: service web isn't declared above"
  "service web 1\nmachine a web web" => "line 2: machine a lists web twice"
  "machine a\u{1b}"                  => "line 1: a name has a control character"
  "service web 2\nmachine a web"     => "service web needs 2 healthy, but has only 1"
  "service web 1\nmachine a web"     => "accepted"
}
