// Commands that are refused, and results that can't be saved or printed.
import tasks
import server/scenarios { read_file, set_disk_fault, start_command, write_file }
import ../main { expect_refusal, replay, steady, verdicts, with_logs }

test "mistakes in the command are refused before anything is written" with scenarios {
  with_logs(steady, steady, steady, () => {
    expect_refusal("a b ./a -o out", "A and C have the same log")
    expect_refusal("a b d -o out --once", "\"./d\": no such file or folder")
    expect_refusal("a b c -o out -t x=-1", "x's tolerance has to be a number, 0 or more")
    expect_refusal("a b c -o out -t x=1 -i x", "x has more than one --tolerance or --ignore")
    expect read_file("out/verdicts.txt") is none
  })
}

test "an earlier run's results are left alone" with scenarios {
  with_logs(steady, steady, steady, () => {
    _ = replay()
    write_file("a", "@1 x=0\n")
    expect replay().exit_code == 2
    expect verdicts() == ["1 agreed", "2 agreed", "3 agreed"]
  })
}

test "of two runs that start at once, only one gets the folder" with scenarios {
  with_logs(steady, steady, steady, () => {
    codes = simulate(only: [], () => tasks.map_index(2, _ => replay().exit_code))
    expect codes.sorted() == [0, 2] and verdicts() == ["1 agreed", "2 agreed", "3 agreed"]
  })
}

test "a run whose results can't be saved doesn't pass" with scenarios {
  with_logs(steady, steady, steady, () => {
    set_disk_fault(each(:full, :error), checks_next_run: false)
    expect replay().exit_code == 2
  })
}

test "whatever fails, a saved verdict of disagreement has its evidence" with scenarios {
  with_logs(steady, steady.replace("20", "21"), steady, () => {
    result = simulate(() => replay())
    expect result.exit_code != 0
    if result.exit_code == 1 { expect verdicts().size == 3 }
    if verdicts().has("2 odd=B fields=x") {
      expect (read_file("out/incident-00000002.txt") else "").count("@") == 9
    }
  })
}

test "the results are finished even if the reader of the output has gone" with scenarios {
  with_logs(steady, steady, "", () => {
    process = start_command("a b c --out out")
    process.close_output()
    expect process.wait_for_exit(2s) == 3 and verdicts().size == 3
  })
}
