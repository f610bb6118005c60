// Logs that can't be read or opened.
import file_details
import io
import server/scenarios { main_host, read_file, start_command, wait, write_file }
import ../computer { Computer }
import ../main { all_agreed, on_machine, records, rename_away, steady, verdicts, with_logs }

// What a log's name leads to.
table Target   | is_shut: Bool {
  nothing      | false
  empty_file   | false
  broken_link  | false
  folder       | true
  private_file | true
  looping_link | true
}

fn Target.put_at(self, computer: Computer) {
  paths: [Path; 3] = ["a", "b", "c"]
  path = paths[Int(computer)]
  io.remove(path)
  match self {
    :nothing => {}
    :empty_file => io.save(path, "")
    :broken_link => file_details.make_symlink("nowhere", path)
    :folder => io.make_folders(path)
    :private_file => {
      io.save("private", "")
      file_details.chmod("private", 0)
      io.rename("private", path)
    }
    :looping_link => file_details.make_symlink(path, path)
  }
}

type Targets = List<(Computer, Target, Bool)> where it.size <= 6

test "a watch goes on after a read has failed" with scenarios {
  with_logs("", steady, steady, () => {
    process = start_command("a b c --out out --lag 1m")
    wait(1s)
    main_host().edit_disk(disk => { disk.failing_calls = [3] })  // Each log is looked up first.
    wait(1s)
    write_file("a", steady)
    wait(1s)
    expect verdicts() == ["1 agreed", "2 agreed", "3 agreed"]
    expect process.stdout() == "A's log can't be read: the system reported an error\n"
    process.signal(:int)
    expect process.wait_for_exit(1s) == 0
  })
}

test "whichever log's last read fails, the rest is judged and summed up, as an error"
    with scenarios {
  (is_watch, call) = (each(false, true), each(0..40))
  with_logs(steady, steady, steady, () => {
    process = start_command("a b c --out out {if is_watch { "" } else { "--once" }}")
    if is_watch { wait(1s) }
    main_host().edit_disk(disk => { disk.failing_calls = [call] })
    if is_watch { process.signal(:int) }
    exit_code = process.wait_for_exit(1s)
    main_host().edit_disk(disk => { disk.failing_calls = [] })

    // The call that failed may instead have opened a log, or written the results.
    for computer in Computer.all {
      is_unread = process.stderr().contains("\"./{computer.name}\"")
        and read_file("out/verdicts.txt") is not none
      expect process.stdout().count("{computer.label}'s log can't be read: ") == Int(is_unread)
      if not is_unread { continue }
      expect exit_code == 2 and process.stdout().contains("cycles: 3 (agreed 3,")
      expect read_file("out/fields.txt") == ""
      expect verdicts().last() == "3 agreed{" absent={computer.label}".repeat(Int(not is_watch))}"
    }
  })
}

test "a watch whose logs' new files never opened is summed up, as an error" with scenarios {
  log = records(0, 100)
  with_logs(log, log, log, () => {
    process = start_command("a b c --out out")
    wait(1s)
    for name in ["a", "b", "c"] {
      rename_away(name)
      on_machine(() => io.make_folders("./{name}"))
    }

    wait(1s)
    process.signal(:term)
    expect process.wait_for_exit(1s) == 2 and process.stderr().starts_with("onevote: \"./a\": ")
    expect process.stdout().contains("cycles: 101 (agreed 101,")
    expect read_file("out/fields.txt") == ""
  })
}

test "a watch is an error just when it ends with a log that's there but can't be opened" (
  changes: Targets,
) with scenarios {
  with_logs(steady, steady, steady, () => {
    process = start_command("a b c --out out")
    wait(1s)
    var is_shut = [false; 3]
    for (computer, target, is_given_time) in changes {
      on_machine(() => target.put_at(computer))
      is_shut[Int(computer)] = target.is_shut
      if is_given_time { wait(300ms) }
    }

    process.signal(:term)
    shut = Computer.all.first_where(computer => is_shut[Int(computer)])
    expect process.wait_for_exit(1s) == if shut is none { 0 } else { 2 }
    expect process.stdout().contains("{all_agreed(3)}\n")
    if shut is some(computer) {
      expect process.stderr().replace("./", "").starts_with("onevote: \"{computer.name}\": ")
    }
  })
}
