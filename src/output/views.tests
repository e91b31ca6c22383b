// The chart and the list of events, which the command prints above its summary.
import server/scenarios { CommandResult, run_command }
import /src/main { shop, with_tool }
import ./printout { all_held, all_held_with_outages }

test "--show chooses what comes before the summary" with scenarios {
  with_tool(() => {
    summary = run_command("pair --show nothing").stdout.trim_prefix("seed 1\n\n")
    drawn = run_command("pair").stdout
    listed = run_command("pair --show events").stdout
    expect summary.starts_with("6 reboots in")
    expect drawn.starts_with("seed 1\n\nnetwork   ~~~") and drawn.ends_with(summary)
    expect listed.count("goes down") == 6 and listed.ends_with(summary)
  })
}

test "a chart draws failed machines, and a service that's under its minimum" with scenarios {
  arguments = "shop --fail oak@100-400 --fail larch@150-300 --fail hazel@200-350"
  with_tool(() => {
    scenarios.write_file("shop", shop)
    expect run_command(arguments) == CommandResult {
      stdout: """
        seed 1

        network     ~~~~~~~~~~~~~~~~~~~~~~~~~~~~~~~~~~~~~~~~~~............................
        c0          ..........LLLLLxxxxxxxx...x...../////...xx............................
        c1          ..LLLLLLLxxxx.......LLLx..............................................
        c2          ......................................................................
        c3          .............xxxx........LLLLLLxxxx//.....LLLLLLLLLLLLLLLLLLLLLLLLLLLL
        c4          ......................................xxxx............................
        ash         .....------#####........-----#####.............--####.................
        birch       ....####...---------###.........-------------####.....................
        cedar       ....---##........---------##.....---------#####.......................
        elm         ...-###..-----------###...----###.....................................
        fir         .....----###.....--------####.....--------###.........................
        hazel       .--------xxxxxx----------------------------------####...--####....###.
        larch       .-###..xxxxxx.....-------######.............#####.....................
        oak         ...--xxxxxxxxxxxx---####.....---------##.....---------####............
        web >= 3    5555333344434444555533355433443334555555553333344444455555555555555555
        api >= 2    3333222222222223333322233322332223333333332222233222233333222233332223
        db >= 2     3322222!!!!!!!!2233322223222222333333322333322222222232222222233332223
        cache >= 1  2222111122211111222211122222211111222222222221111111122222222222222222

        columns are 24 ticks apart
        network       ~ faulty   . settled
        coordinators  L leader   x crashed   / cut off   l leader, but cut off
        machines      - waiting  # cleared, and not yet healthy again   x failed
        services      healthy copies (+ is over 9, ! is under the minimum)

        24 reboots in 1,650 ticks
        8 leaders took office, and inherited 19 approvals in flight
        9 crashes and 1 split
        3 outages
        4,488 messages: 460 lost, 257 delayed, 224 repeated

        service  copies  minimum  fewest healthy
        web           5        3               3
        api           3        2               1
        db            3        2               0
        cache         2        1               1

        api was under its minimum for 13 ticks
        db was under its minimum for 210 ticks

        held: no reboot is approved without a spare copy, counting logged outages
        held: a cleared machine counts as down until it reports healthy
        held: a decision needs a majority, and is never lost or changed
        held: a new leader accounts for approvals in flight
        held: once things settle, every safe reboot happens

        """,
    }
  })
}

test "a chart draws a leader that's cut off, a withdrawal and more than nine copies"
    with scenarios {
  hosts = List.filled_by(11, id => "machine w{id} web\n").join("")
  options = "--coordinators 3 --reboots 1 --splits 20 --cancel w3@160 --seed 4"
  with_tool(() => {
    scenarios.write_file("wide", "service web 8\n{hosts}machine spare #1 web\n")
    expect run_command("wide {options}") == CommandResult {
      stdout: """
        seed 4

        network   ~~~~~~~~~~~~~~~~~~~~~~~~~~~~~~~~~~~~~~~~~~~~~~~~~~~~~~~~~~~~~~~~
        c0        ...../////xxxxxx......//...////////////////xxxxxxxxxxxxx.///////
        c1        ....LLLLLLLLLLLLLLLL...........xxxxxxxxxxx......................
        c2        .......................LLLLLLLLLLLLLLLLLLLLLLLLLLLLlllllLLLLLLLL
        w0        ......------------##########....................................
        w1        ....................---------------------------###############..
        w2        ..........------------------###############.....................
        w3        .....................---........................................
        w4        .....-###########...............................................
        w5        .............-------------------------------#########...........
        w6        ...........------------------#########..........................
        w7        ................----------------------------#########...........
        w8        .----################...........................................
        w9        ........-----------------##############.........................
        w10       .----######################.....................................
        spare     .....................---########................................
        web >= 8  +++++9888888888889888999988998888888889+++++999888888+++++++++++

        columns are 7 ticks apart
        network       ~ faulty   . settled
        coordinators  L leader   x crashed   / cut off   l leader, but cut off
        machines      - waiting  # cleared, and not yet healthy again
        services      healthy copies (+ is over 9, ! is under the minimum)

        11 reboots in 441 ticks
        2 leaders took office, and inherited 3 approvals in flight
        3 crashes and 5 splits
        1 request withdrawn
        669 messages: 182 lost, 51 delayed, 46 repeated

        service  copies  minimum  fewest healthy
        web          11        8               8

        {all_held}
        """,
    }
  })
}

test "the events list marks, and a withdrawal whose request never reached the log" with scenarios {
  options = "--coordinators 3 --reboots 1 --lose 40 --settle 200 --fail yew@60-260 --cancel ash@120"
  with_tool(() => {
    scenarios.write_file("dbs", "service db 1\nmachine yew db\nmachine ash db\n")
    expect run_command("dbs {options} --seed 1 --show events") == CommandResult {
      stdout: """
        seed 1

            60  yew fails
            78  ash asks to reboot
            80  c1 leads term 3, with 0 approvals in flight
            85  committed from term 3: take office
           113  committed from term 3: mark yew failed
           120  ash is told to cancel
           131  committed from term 3: withdraw ash
           200  the network settles
           260  yew is repaired
           264  committed from term 3: mark yew repaired
           305  yew asks to reboot
           311  committed from term 3: enqueue yew
           311  committed from term 3: approve yew
           312  yew goes down
           361  yew reports healthy
           366  committed from term 3: recover yew

        1 reboot in 368 ticks
        1 leader took office, and inherited 0 approvals in flight
        0 crashes and 0 splits
        1 outage
        1 request withdrawn
        348 messages: 54 lost, 13 delayed, 8 repeated

        service  copies  minimum  fewest healthy
        db            2        1               1

        {all_held_with_outages}
        """,
    }
  })
}

test "a machine that is told as it reboots finishes, and asks no more" with scenarios {
  arguments = "solo --show events --cancel solo@250 --cancel solo@150"
  with_tool(() => {
    scenarios.write_file("solo", "service web 0\nmachine solo web\n")
    expect run_command(arguments) == CommandResult {
      stdout: """
        seed 1

            30  c1 leads term 1, with 0 approvals in flight
            36  committed from term 1: take office
           105  solo asks to reboot
           113  committed from term 1: enqueue solo
           113  committed from term 1: approve solo
           114  solo goes down
           150  solo is told to cancel
           206  c1 crashes
           225  solo reports healthy
           279  c2 leads term 4, with 1 approval in flight
           282  committed from term 4: take office
           290  committed from term 4: recover solo

        1 reboot in 293 ticks
        2 leaders took office, and inherited 1 approval in flight
        1 crash and 0 splits
        0 requests withdrawn
        448 messages: 69 lost, 43 delayed, 33 repeated

        service  copies  minimum  fewest healthy
        web           1        0               0

        {all_held}
        """,
    }
  })
}

test "a machine that is told at tick 0 never asks" with scenarios {
  arguments = "solo --show events --crashes 0 --splits 0 --cancel solo@0"
  with_tool(() => {
    scenarios.write_file("solo", "service web 0\nmachine solo web\n")
    expect run_command(arguments) == CommandResult {
      stdout: """
        seed 1

             0  solo is told to cancel

        0 reboots in 1 tick
        0 leaders took office, and inherited 0 approvals in flight
        0 crashes and 0 splits
        0 requests withdrawn
        0 messages: 0 lost, 0 delayed, 0 repeated

        service  copies  minimum  fewest healthy
        web           1        0               1

        {all_held}
        """,
    }
  })
}

// What the output becomes when outages are asked for, and none begins.
fn with_no_outage_begun(output: Str) -> Text {
  output
    .replace("split\n", "split\n0 outages\n")
    .replace("splits\n", "splits\n0 outages\n")
    .replace("healthy again\n", "healthy again   x failed\n")
    .replace(
      "no service goes below its minimum",
      "no reboot is approved without a spare copy, counting logged outages",
    )
}

test "outages that never begin change just the wording" with scenarios {
  (arguments, outages) = each(
    ("--reboots 1 --show events", "--fail oak@5000-6000 --fail ash@1000000"),
    ("--reboots 1", "--fail oak@450"),
    ("--broken oak --settle 0 --runs 20", "--outages 1000"),
  )
  with_tool(() => {
    scenarios.write_file("shop", shop)
    plain = run_command("shop {arguments}")
    expect run_command("shop {arguments} --outages 0") == plain
    expect run_command("shop {arguments} {outages}")
      == CommandResult { stdout: with_no_outage_begun(plain.stdout) }
  })
}

test "cancels that change nothing add just their events and the count" with scenarios {
  arguments = "shop --reboots 1 --show events"
  told = "   300  ash is told to cancel\n   300  larch is told to cancel\n"
  with_tool(() => {
    scenarios.write_file("shop", shop)
    stdout = run_command(arguments).stdout
      .replace("   311  c1 restarts\n", "{told}   311  c1 restarts\n")
      .replace("\n1,166 messages", "\n0 requests withdrawn\n1,166 messages")
    expect stdout.contains(told) and stdout.contains("\n8 reboots in 450 ticks\n")
    expect run_command("{arguments} --cancel larch@300 --cancel ash@300 --cancel oak@5000")
      == CommandResult { stdout }
  })
}
