import ./helpers { bench_standard, row_of }

fn pages_for(rows: [[Str; 3]], context: Size) -> Pages {
  var recorder = Recorder.new(context), pages = Pages {}
  for cycle, outputs in rows {
    row = row_of(cycle, outputs)
    recorder.add(row, vote.judge(row, bench_standard()), bench_standard(), edit pages)
  }

  recorder.finish(edit pages)
  pages
}

test "an incident shows all three logs, and what differs" {
  rows: List<[Str; 3]> = [
    ["pitch=0", "pitch=0", "pitch=0"],
    ["pitch=1", "pitch=1", "-"],
    ["pitch=2 x=1", "pitch=9", "pitch=2.1 x=1"],
    ["pitch=3", "pitch=9", "pitch=3"],
    ["pitch=4", "pitch=9", "-"],
    ["pitch=5", "pitch=5", "pitch=5"],
    ["pitch=6", "pitch=6", "pitch=6"],
  ]
  pages = pages_for(rows, context: 1)
  expect pages.messages.lines() == [
    "cycle 2: B is the odd one out (pitch, x), see incident-00000002.txt",
    "cycle 4: disputed, with no odd one out (pitch), see incident-00000002.txt",
    "incident-00000002.txt has 3 disagreements, up to cycle 4",
  ]
  files = excerpts.by_file(pages.evidence)
  expect files.size == 1 and files[2] == """
    cycle 1: agreed
      A  @1 pitch=1
      B  @1 pitch=1
      C  (no record)
    cycle 2: B is the odd one out
      A  @2 pitch=2 x=1
      B  @2 pitch=9
      C  @2 pitch=2.1 x=1
      !  pitch: A=2 B=9 C=2.1 (tolerance 0.1)
      !  x: A=1 B=(missing) C=1
    cycle 3: B is the odd one out
      A  @3 pitch=3
      B  @3 pitch=9
      C  @3 pitch=3
      !  pitch: A=3 B=9 C=3 (tolerance 0.1)
    cycle 4: disputed, with no odd one out
      A  @4 pitch=4
      B  @4 pitch=9
      C  (no record)
      !  pitch: A=4 B=9 (tolerance 0.1)
    cycle 5: agreed
      A  @5 pitch=5
      B  @5 pitch=5
      C  @5 pitch=5

    """
}

test "every disagreement is in one file with all the cycles around it" {
  (pattern, context) = (each(0..512), each(0..4))
  is_wrong = List.filled_by(9, cycle => ((pattern >> cycle) & 1) == 1)
  rows = List<[Str; 3]>.filled_by(9, cycle => ["", "", if is_wrong[cycle] { "x=1" } else { "" }])
  files = excerpts.by_file(pages_for(rows, context).evidence).values()
  for cycle in 0..9 {
    if not is_wrong[cycle] { continue }
    expect files.any(text => {
      text.contains("cycle {cycle}: C is the odd one out\n") and every near in 0..9 {
        (near - cycle).abs() > context or text.count("cycle {near}:") == 1
      }
    })
  }

  expect files.is_empty() == (pattern == 0)
}
