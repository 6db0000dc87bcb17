// Where each student stands when the log ends.
import server/scenarios { run_command }
import ../logs { log_of, runs }
import ../main { with_tool }

test "giving up is judged at the end of the log, which --until can move" with scenarios {
  log = log_of("ann", "sum", [("10:00:00", runs(:finished)), ("13:00:00", runs(:passed))])
  with_tool(() => {
    (arguments, standing) = each(
      ("", "1 passed"),
      ("--until 2027-01-05T10:59:59Z", "1 still working"),
      ("--until 2027-01-05T11:00:00Z", "1 gave up"),
      ("--until 2027-01-05T11:00:00Z --give-up-after 2h", "1 still working"),
    )
    expect run_command(arguments, input: log).stdout.starts_with("== sum: 1 student ({standing})")
    expect run_command("--until 2027-01-01T00:00:00Z ann").stdout == "The log has no events.\n"
  })
}
