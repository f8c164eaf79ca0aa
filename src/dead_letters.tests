import ./parser
import ./simulation

fn dead_letters(description: Str, seed: Int = 1) -> List<DeadLetter> {
  scenario = parser.parse(description)
  run = simulation.run(scenario, seed)
  list(run, Genealogy.of(run.history), scenario.pipeline)
}

test "inputs are listed by number, with each output in the order written, even if two are alike" {
  description = """
    delay 1
    workers 1
    spacing 0
    retries 0
    stage early fail now
    stage cut words
    stage late fail bad
    input z a z bad
    input fine
    input now
    """
  expect dead_letters(description) == [
    DeadLetter { input: 0, text: "z a z bad", written: ["z", "a", "z"] },
    DeadLetter { input: 2, text: "now", written: [] },
  ]
}

// Input 1 is set aside before anything is joined. Input 2's replay rebuilds "a+b" alone, and that
// copy is then joined with "c+d".
test "an input contributes to a later join that only its partner's replay reached" {
  description = """
    delay 1
    workers 1
    spacing 30
    retries 0
    timeout 25
    stage pair join 2
    stage quad join 2
    input a
    input b
    input c
    input d
    kill worker 1 at 33
    """
  expect dead_letters(description)
    == [(0, "a"), (1, "b"), (2, "c")].map(((input, text)) => DeadLetter {
      input,
      text,
      written: ["a+b+c+d"],
    })
}

// All three attempts of input 2 start before any arrives, so the network chooses their order.
test "a duplicate goes by the lowest number of its copies, whichever is dropped first" {
  description = """
    delay 10..100
    spacing 1000
    timeout 1
    stage once unique
    stage sieve keep none
    input a
    input a
    """
  expect dead_letters(description, seed: each(1..10)).map(letter => copy letter.displaced)
    == [[Duplicate { number: 7, text: "a", stage: "once" }], []]
}

test "a copy that was lost doesn't give its number to a duplicate" {
  description = """
    delay 1
    workers 1
    spacing 20
    retries 0
    stage once unique by :
    stage check fail bad
    input 7:bad
    input 7:good
    kill worker 1 at 21
    """
  expect dead_letters(description).map(letter => copy letter.displaced)
    == [[Duplicate { number: 4, text: "7:good", stage: "once" }]]
}
