// Logs that are rotated, emptied, cut back or copied over during a watch.
import file_details
import server/scenarios { remove_file, start_command, wait, write_file }
import ../main { on_machine, records, rename_away, steady, verdicts, with_logs }

// These ten cycles, with 500 fields that never change or else padded with zeros to 8 KB.
fn ten_that_end_alike(first: Int, is_wide: Bool) -> Text {
  short = records(first, first + 9)
  if not is_wide { return short + "\0".repeat(8192 - short.size) }
  short.replace("\n", List.filled_by(500, at => " ch{at.zero_pad(3)}=OK").join("") + "\n")
}

test "a log is followed as it's replaced and emptied, and its torn line accuses nobody"
    with scenarios {
  with_logs(steady, "@1 x=10\n@2 x=2", steady, () => {
    process = start_command("a b c --out out --lag 1m")
    wait(1s)
    remove_file("b")
    wait(1s)
    write_file("b", "0\n@3 x=30\n")
    for log in ["a", "c"] { write_file(log, "@4 x=40\n") }
    wait(1s)
    write_file("b", "@4 x=40\n")
    wait(1s)
    expect verdicts() == ["1 agreed", "2 agreed absent=B", "3 agreed", "4 agreed"]
    expect not process.stdout().contains("can't be opened")
    expect process.stdout().contains("B's log was rotated\n")
    expect process.stdout().contains("B's log was cut back, and is being read from the top\n")
  })
}

test "a log's new file is read, though it ends as the old one did" with scenarios {
  (is_wide, is_renamed) = each((true, true), (false, true), (true, false))
  start = ten_that_end_alike(100, is_wide)
  with_logs(start, start, start, () => {
    process = start_command("a b c --out out")
    for first in 110..200 by 10 {
      wait(300ms)
      next = ten_that_end_alike(first, is_wide)
      for log in ["a", "b", "c"] {
        if is_renamed { rename_away(log) }
        write_file(log, if log == "c" { next.replace("x=150", "x=999") } else { next })
      }
    }

    process.signal(:term)
    expect process.wait_for_exit(1s) == 1
    expect verdicts().size == 100
    expect verdicts().filter(line => not line.ends_with("agreed")) == ["150 odd=C fields=x"]
  })
}

test "a watch stops if two logs become one file, before they can outvote the third" with scenarios {
  (kept, replaced) = each(("a", "b"), ("b", "a"))
  with_logs(steady, steady, steady, () => {
    process = start_command("a b c --out out")
    wait(1s)
    remove_file(replaced)
    on_machine(() => file_details.make_hard_link("./{kept}", "./{replaced}"))
    write_file(kept, "{steady}@4 x=99\n")
    write_file("c", "{steady}@4 x=40\n")
    expect process.wait_for_exit(1s) == 2
    expect process.stderr() == "onevote: A and B have the same log\n"
    expect verdicts() == ["1 agreed", "2 agreed", "3 agreed"]
  })
}

test "a computer rejoins after its logger takes back the line that a crash tore" with scenarios {
  whole = "{steady}@4 x=40\n@5 x=50\n@6 x=60\n"
  with_logs(whole, whole, "{steady}@4 x=4", () => {
    process = start_command("a b c --out out")
    wait(1s)
    write_file("c", "{steady}@5 x=50\n@6 x=61\n")
    wait(1s)
    expect verdicts().last_items(3) == ["4 agreed absent=C", "5 agreed", "6 odd=C fields=x"]
    expect not process.stdout().contains("restarted")
  })
}

test "a computer rejoins after its log loses its last lines" with scenarios {
  boot = each("boot=1 ", "")
  whole = records(100, 3099, boot)
  with_logs(whole, whole, records(100, 2999, boot), () => {
    process = start_command("a b c --out out --lag 1m")
    wait(1s)
    write_file("c", records(100, 2989, boot) + records(3010, 3099, boot).replace("x=3050", "x=0"))
    process.signal(:int)
    expect process.wait_for_exit(1s) == 1 and verdicts().has("3050 odd=C fields=x")
    expect process.stdout().ends_with("C: odd one out 1, absent 10\n")
  })
}

test "a log that's copied over in place, in pieces, costs its computer nothing" with scenarios {
  boot = each("boot=1 ", "")
  whole = records(100, 3099, boot)
  with_logs(whole, whole, records(100, 2999, boot) + "@30", () => {
    process = start_command("a b c --out out --lag 1m")
    for size in [0, 1000, 20_000, whole.size] {
      wait(1s)
      write_file("c", whole[..size])
    }

    process.signal(:int)
    expect process.wait_for_exit(1s) == 0 and verdicts().size == 3000
    expect process.stdout().ends_with("C: nothing to report\n")
  })
}

test "a copy is waited for however long it takes, unless it stalls" with scenarios {
  (pause, exit_code) = each((4s, 0), (6s, 3))
  with_logs(records(1, 5), records(1, 5), records(1, 4), () => {
    process = start_command("a b c --out out")
    wait(1s)
    for last in 1..=5 {
      write_file("c", records(1, last))
      wait(pause)
    }

    process.signal(:int)
    expect process.wait_for_exit(1s) == exit_code
  })
}
