test "reads services and machines, and skips comments and blank lines" {
  fleet = parse(
    "# shop\nservice web 1\nservice db 0\n\nmachine a web db  # old\r\nmachine\tb web\nmachine c"
  )
  expect fleet.services == [Service { name: "web", minimum: 1 }, Service { name: "db", minimum: 0 }]
  expect fleet.hosts.map(host => host.services) == [[0, 1], [0], []]
  expect fleet.copies == [2, 1]
  expect fleet.machines_by_name().get("b") == 1 and fleet.machines_by_name().get("web") is none
}

fn refusal(text: Str) -> Text {
  _ = parse(text) catch e { return e.message }
  "accepted"
}

test refusal {
  ""                                 => "there are no machines"
  "\nservice web"                    => "line 2: expected `service NAME MINIMUM` or `machine NAME SERVICE...`"
  "service web -1"                   => "line 1: the minimum isn't a count of copies"
  "service web 9223372036854775807"  => "line 1: the minimum isn't a count of copies"
  "service web 1\nservice web 2"     => "line 2: service web is declared twice"
  "machine a\nmachine a"             => "line 2: machine a is declared twice"
  "machine a web"                    => "line 1: service web isn't declared above"
  "service web 1\nmachine a web web" => "line 2: machine a lists web twice"
  "machine a\u{1b}"                  => "line 1: a name has a control character"
  "service web 2\nmachine a web"     => "service web needs 2 healthy, but has only 1"
  "service web 1\nmachine a web"     => "accepted"
}

// Unicode's White_Space, less the five ASCII characters that part words, and the zero-width space.
const odd_spaces = "\u{b}\u{85}\u{a0}\u{1680}\u{2000}\u{2001}\u{2002}\u{2003}\u{2004}\u{2005}"
  + "\u{2006}\u{2007}\u{2008}\u{2009}\u{200a}\u{2028}\u{2029}\u{202f}\u{205f}\u{3000}\u{200b}"

test "no name has an odd space anywhere in it, though a comment may" {
  space = each(odd_spaces.char_list())
  name = each("{space}", "{space}x", "x{space}db", "x{space}")
  line = each("service {name} 0", "machine {name}", "machine {name} db", "machine c {name}")
  expect refusal("service db 0\nmachine a\n{line}").starts_with("line 3: a name has ")
  expect refusal("service db 0\nmachine a # {line}") == "accepted"
}

table Gap    | text: Str {
  space      | " "
  tab        | "\t"
  form_feed  | "\u{c}"
  no_break   | "\u{a0}"
  zero_width | "\u{200b}"
  hash       | "#"
}

type Gaps = List<Gap> where 1 <= it.size <= 3

test "whatever parts its words, a machine runs each service before its comment, or is refused" (
  gaps: [Gaps; 3],
) {
  var line = "machine c", services = List<ServiceId>(), is_comment = false, is_slip = false
  for id, between in gaps {
    for at, gap in between {
      line += gap.text
      if is_comment { continue }
      is_comment = gap == :hash
      is_spaced = between[..at].any(earlier => earlier is :space | :tab)
      if gap is :no_break | :zero_width or (is_comment and not is_spaced) { is_slip = true }
    }

    line += "s{id}"
    if not is_comment { services.push(id) }
  }

  text = "service s0 0\nservice s1 0\nservice s2 0\n{line}"
  if is_slip {
    expect refusal(text).starts_with("line 4: ")
  } else {
    expect parse(text).hosts == [Host { name: "c", services }]
  }
}

test "a line's first # is refused if it touches the word before it, and no later one is" {
  line = each("service web 10", "machine c db")
  for at in 1..=line.size {
    if line[at - 1] == ' ' { continue }
    slip = "{line[..at]}#{line[at..]}"
    expect refusal("service db 0\n{slip}") == "line 2: a # needs a space or a tab before it"
    expect refusal("machine a\n#{slip}\n\u{c}#{slip}") == "accepted"
  }
}
