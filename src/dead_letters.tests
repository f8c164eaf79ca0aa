import ./parser
import ./simulation

fn dead_letters(description: Str) -> List<DeadLetter> {
  run = simulation.run(parser.parse(description), 1)
  list(run, Genealogy.of(run.history))
}

test "inputs are listed by number, with each output in the order written, even if two are alike" {
  description = """
    delay 1
    workers 1
    spacing 0
    retries 0
    stage early fail now
    stage cut words
    stage late fail bad
    input z a z bad
    input fine
    input now
    """
  expect dead_letters(description) == [
    DeadLetter { input: 0, text: "z a z bad", written: ["z", "a", "z"] },
    DeadLetter { input: 2, text: "now", written: [] },
  ]
}

// Input 1 is set aside before anything is joined. Input 2's replay rebuilds "a+b" alone, and that
// copy is then joined with "c+d".
test "an input contributes to a later join that only its partner's replay reached" {
  description = """
    delay 1
    workers 1
    spacing 30
    retries 0
    timeout 25
    stage pair join 2
    stage quad join 2
    input a
    input b
    input c
    input d
    kill worker 1 at 33
    """
  expect dead_letters(description)
    == [(0, "a"), (1, "b"), (2, "c")].map(((input, text)) => DeadLetter {
      input,
      text,
      written: ["a+b+c+d"],
    })
}
