// Which limit applies: windows, issues, closing lines and cancellations.
import server/scenarios { move_clock, remove_file, start_command, write_file }
import ./site {
  acknowledgements, allow_all, arguments, cancel, check_edges, deny, envelope_file, files_in,
  limit_becomes, limit_stays, logged, on_site, send, send_copy,
}

with scenarios

test "the limit follows the windows as time passes" {
  on_site(() => {
    send("a", 1, 5000, from: 5s, until: 20s)
    send("b", 2, 0, from: 10s, until: 15s)
    start = Clock.now().round_down(1s)
    process = start_command(arguments)
    expect limit_becomes(1500)

    check_edges(start, [(5s, 1500, 5000), (10s, 5000, 0), (15s, 0, 5000), (20s, 5000, 1500)])

    expect acknowledgements() == [
      "fixed, limit 1500",
      "issue 1, limit 5000",
      "issue 2, limit 0",
      "issue 1, limit 5000",
      "fixed, limit 1500",
    ]
    expect logged(process, ["issue", "limit"]) == [
      "fallback 1500", "applied 1 5000", "applied 2 0", "superseded 1", "applied 1 5000",
      "fallback 1500",
    ]
  })
}

test "a clock that's set forward or back is followed" {
  on_site(() => {
    send("a", 1, 5000)
    _ = start_command(arguments)
    expect limit_becomes(5000)
    move_clock(2h)
    expect limit_becomes(1500)
    move_clock(-2h)
    expect limit_becomes(5000)
  })
}

test "an earlier issue that arrives late is logged once, and changes nothing" {
  on_site(() => {
    send("a", 10, 0)
    process = start_command(arguments)
    expect limit_becomes(0)

    send_copy("a", "copy-of-a")
    send("z", 9, 9000)
    expect limit_stays(0)
    expect logged(process, ["issue", "by"]) == ["applied 10", "superseded 9 10"]
    expect acknowledgements() == ["issue 10, limit 0"]
  })
}

test "a file counts only once it has its closing line, and is logged once before that" {
  on_site(() => {
    write_file("drop/a", envelope_file(7, 9000).trim_suffix("end\n"))
    process = start_command(arguments)
    expect limit_becomes(1500) and limit_stays(1500)

    send("a", 7, 9000)
    expect limit_becomes(9000)
    remove_file("drop/a")
    expect limit_becomes(1500)
    expect logged(process, ["issue", "file", "reason"])
      == ["rejected 7 a it has no closing line", "fallback", "applied 7", "fallback"]
  })
}

test "without a store, a cancellation counts while its file is there, closing line and all" {
  on_site(() => {
    send("a", 1, 4000)
    send("b", 2, 0)
    process = start_command(arguments)
    expect limit_becomes(0)
    write_file("drop/c", "cancel 2\n")
    expect limit_stays(0)
    cancel("c", 2)
    expect limit_becomes(4000)

    deny("drop/c")
    send_copy("a", "copy-of-a")
    expect limit_stays(4000)
    allow_all()
    remove_file("drop/c")
    expect limit_becomes(0) and limit_stays(0)

    expect acknowledgements() == ["issue 2, limit 0", "issue 1, limit 4000", "issue 2, limit 0"]
    expect files_in("outbox").size == 3
    expect logged(process, ["issue"]) == [
      "applied 2", "superseded 1", "rejected 2", "applied 1", "rejected unknown", "applied 2",
      "superseded 1",
    ]
  })
}
