# Tracking every descendant message

This program simulates an event pipeline in which one input splits into many messages, and several
inputs are joined into one. It shows how such a pipeline can survive the death of its machines without
losing an output or writing one twice.

A *source* sends each input to the *workers*, which run the stages, and a *sink* keeps the final
outputs. *Trackers* follow each input's family of messages. An input is acknowledged when its whole
family has finished, and it's replayed if any of those messages is lost. You describe the stages, the
inputs, the network and who dies when. The program prints each input's family tree, the replays and the
final outputs.

## A first run
The scenario in examples/hello.txt cuts two inputs into words, puts each word in capitals, and kills
a worker along the way.

    workers 2
    delay 1
    spacing 20

    stage cut  words
    stage loud upper

    input hello world
    input bye

    kill worker 2 at 4

Build the program and run that scenario with these commands:

    stet build
    tmp/main examples/hello.txt

It prints this:

    Input 1
      attempt 1, from tick 0 on tracker 1: given up at tick 11
      └─ #1 cut "hello world" on worker 1: finished at tick 2
         ├─ #2 loud "hello" on worker 1: finished at tick 4
         │  └─ #4 output "HELLO": written at tick 5
         └─ #3 loud "world" on worker 2: LOST
      attempt 2, from tick 11 on tracker 1: acknowledged at tick 18
      └─ #5 cut "hello world" on worker 2: finished at tick 13
         ├─ #6 loud "hello" on worker 2: finished at tick 15
         │  └─ #8 output "HELLO": skipped as a repeat at tick 16
         └─ #7 loud "world" on worker 1: finished at tick 15
            └─ #9 output "WORLD": written at tick 16

    Input 2
      attempt 1, from tick 20 on tracker 2: acknowledged at tick 27
      └─ #10 cut "bye" on worker 1: finished at tick 22
         └─ #11 loud "bye" on worker 1: finished at tick 24
            └─ #12 output "BYE": written at tick 25

    Deaths and replays
      tick 4: worker 2 died
      tick 6: worker 2 restarted
      tick 11: input 1 replayed, as #3 was lost with worker 2

    Final outputs
      "HELLO"
      "WORLD"
      "BYE"

    2 of 2 inputs acknowledged, 1 replay, 3 outputs
    68 packets sent, 0 dropped, 0 repeated

Each line of a tree is one message, with its number, its stage, its text and what became of it.
Worker 2 died with "world", so input 1 was replayed as a second attempt. That made "HELLO" again, but
the sink skipped it. Input 2 lost nothing, so it wasn't replayed.

There are two larger scenarios to try. In examples/orders.txt, a worker dies holding a message that was
joined from inputs 1 and 2, and just those two are replayed. A joined message is drawn in the tree of
each of its inputs, and names the others, as in `(shared with inputs 1-4, 6, 7)`. Each run of three or
more consecutive numbers there is shortened to its ends. In examples/storm.txt, the network drops and
repeats packets, and both kinds of node die.

## The command
The command is `tmp/main [FILE] [--seed N]`, and it calls itself `descendants` in its messages. Without
a FILE, it reads the scenario from standard input. The seed chooses the network's delays, losses and
repeats, and is 1 unless you give another. The same scenario and seed always give the same run.

| Exit code | Meaning |
|-|-|
| 0 | Every input was acknowledged. |
| 1 | Some inputs are left waiting at a join. |
| 2 | The scenario or an option is bad. |
| 3 | The result couldn't be printed. |
| 4 | Some inputs were set aside, and none is left waiting. |
| 141 | The pipe that it printed to was closed, as with `head`. It ends quietly. |

## Writing a scenario
Each line has one instruction, and a line that starts with `#` is a comment. Time is in ticks, and a
worker processes one message in each.

| Instruction | Meaning | Default |
|-|-|-|
| `stage NAME OPERATION` | Adds a stage. Inputs enter at the first. Each sends to the next, and the last to the output | |
| `stage NAME OPERATION -> NAME…` | Sends a copy of each result to each of these later stages, or to `output` | |
| `input TEXT` | Adds the rest of the line as an input | |
| `kill worker N at TICK`, `kill tracker N at TICK` | That node dies, and soon restarts with an empty memory | |
| `workers N`, `trackers N` | How many there are, from 1 to 10,000 | 3 and 2 |
| `spacing TICKS` | The time from one input to the next | 1 |
| `delay TICKS..TICKS` | How long a packet may take, which also reorders them | 1..5 |
| `loss N%`, `repeat N%` | How often a packet is dropped, or delivered twice, up to 99% | 0% |
| `timeout TICKS` | Fails an attempt this long after its start, unless it ended on an earlier tick. At least 1 | none |
| `retries N` | How often an input is replayed for failures and timeouts, from 0 to 1,000 | 2 |
| `backoff TICKS` | The wait before its first retry. It doubles for each further one, up to 1,000,000,000 | 0 |

| Operation | What it makes of a message |
|-|-|
| `words`, `split TEXT` | One message for each word, or for each part between separators |
| `upper`, `lower`, `prefix TEXT` | One changed message |
| `keep TEXT`, `drop TEXT` | The same message or none, by whether it contains TEXT |
| `unique` | The same message if it's the first with its text that this stage processes, or else none |
| `unique by TEXT` | The same, among messages that are alike up to the first TEXT |
| `fail TEXT` | A failure if it contains TEXT, or else the same message |
| `fail TEXT first N` | The same, but it only fails in an input's attempts 1 to N. A joined message goes by the highest attempt number that it descends from |
| `join N` | One message from every N, with their texts sorted and joined by `+` |
| `join N by TEXT` | The same, among messages that are alike up to the first TEXT |
| `join N wait TICKS` | The same, but a smaller group goes once its first message has waited that long. This can go with `by` |

In a stage, quote a TEXT as you would in a shell, as in `split ", "`.

A scenario is refused if nothing sends to some stage other than the first. The earliest such stage is
named, as in `line 2: no stage sends to 'check'`, but any other mistake is reported before it.

## Which worker gets a message
Messages for a join or a `unique` go by key. Each sender deals its messages for all the other stages to
the workers in turn, in the order that it makes them, going from the last worker back to worker 1.
Messages for a join, a `unique` or the output use up no turn. The source begins with worker 1. A worker
begins with itself, and does so again after each restart.

## Failures and retries
A failed message has no children, and fails each attempt that it descends from. An attempt ends once,
by the first thing that the source learns, but its other messages run on, and may still be joined or
written. An input that fails or times out with its retries used up is set aside for good. Replays for
deaths never wait, and use up no retries.

## Duplicates
Each `unique` stage remembers its own keys for the whole run, whoever dies, and compares them exactly.
A duplicate ends `dropped as a duplicate`. It counts as finished, and contributes to no output. For
what replays and set-aside inputs do to a key, see "A key stays with its first message" in NOTES.md.

## Dead letters
"Dead letters" lists the inputs that were set aside. In examples/poison.txt, "7:bad" takes the key 7
and then fails, and "7:good" is dropped as its duplicate.

    spacing 10
    retries 0

    stage cut   words
    stage once  unique by :
    stage check fail bad

    input 6:ok 7:bad
    input 7:good

The result of `tmp/main examples/poison.txt` ends like this, and the exit code is 4:

    Dead letters
      input 1 "6:ok 7:bad"
        wrote "6:ok"
        displaced #8 "7:good" at once

    1 of 2 inputs acknowledged, 0 replays, 1 output, 1 set aside
    40 packets sent, 0 dropped, 0 repeated

The `wrote` lines give every final output that the input contributed to, even one that a partner's
attempt wrote later.

The `displaced` lines give every message that was dropped as a duplicate of one that the input
contributed to, with the stage that dropped it. That's so whichever input the duplicate came from, and
whether or not its key got an output. They're in order of number, and one that replays made again is
listed once, under the lowest number of its dropped copies.

## How it works
A *piece* is what a message is, whichever attempt made it, so a replay's copy of a message is the same
piece. A message is *open* if its tracker has heard of it, but not that it has finished. A *verdict* is
a tracker's word that an attempt is complete, has failed or needs a replay.

- **Reports** hold only ids: an attempt, a message that finished, and its children. A tracker keeps
  the set of open ids for each attempt (src/family.stet), so order and repeats don't matter.
- **An id names its maker and its holder.** When a worker announces its restart, a tracker replays
  the families with an open message that it held. For one that it had only sent, the tracker asks the
  holder whether it arrived (src/tracker.stet). Slow work is never taken for lost work.
- **A failure** goes to each family's tracker in place of a report, and on to the source as a verdict.
  Only the source knows of timeouts, retries and backoffs (src/source.stet, src/retry.stet).
- **A restarted tracker** has forgotten its families, so the source replays its pending inputs.
- **A replay makes the same pieces again,** and the sink writes each piece once. A join saves its
  groups on disk, so that a replayed message can't end up in a second one (src/joiner.stet).
- **A `unique` stage** sends each key to one worker (src/routing.stet), which saves on disk which
  piece came first with it (src/deduplicator.stet).

src/role.stet and src/source_role.stet say what each kind of node does, and src/simulation.stet runs
the nodes together. src/genealogy.stet then sorts out what became of each input and message.

## What's proved, and what's tested
**The parts of each node are proved one at a time. That the nodes work together is only tested.** So
nothing is proved about a whole run. That no input is acknowledged too early, that the right inputs are
replayed, and that no output is lost or doubled are tested on random scenarios, like the other numbered
rules in NOTES.md.

`stet prove` checks the proofs, and `stet test --scripts` runs the tests.

### What's proved
Each of these holds for one part of one node, whatever that part is given.

A tracker:
- It calls an attempt complete exactly when that has no verdict yet, and its own reports show that the
  input and every child that they name have finished. Their order and repeats don't matter. If no
  report leaves out a child, every descendant has then finished.
- It passes on a failure exactly if the attempt has no verdict yet. A verdict is final.
- On news of a death, it asks to replay each family with an open message on a dead worker, and no
  other. It does the same for the children in a report that comes after the news.
- In the other families, it asks once whether each open message from a dead sender arrived, and never
  asks about a live sender's. If one is missing, it asks for a replay exactly if that's still open.

The source:
- It acknowledges an input only for its latest attempt, and replays only the attempt that's named. It
  never changes an input that it has acknowledged or set aside.
- Each attempt starts from the same text and piece, on a tracker that isn't known to be dead. The
  attempt's first report names its first message.
- It counts a failure or a timeout only for an attempt that's still running. It sets the input aside
  exactly when that makes more than `retries`, and otherwise chooses the doubled backoff.
- A replay for a death counts no failure, and is refused during a backoff.
- From the tick of an attempt's deadline, only its timeout can end it.

A worker:
- It queues each message that it lets in, and takes them out one at a time, in order.
- When messages finish, the letters to send are their children, and a report on each message to each
  of its families. Every report names all the children, and a child is in every family of its parents.
- It fails a message exactly if its stage is a `fail` that matches its text and attempt numbers. The
  message then has no children, and each of its families is sent a failure and no report.
- At a join, a new piece waits, or is joined with all that were waiting for its key. A piece that comes
  back is answered with its old group and text, unless each of its families has had that group already.
  Only pieces that were joined are saved on disk, and a saved group never changes.
- At a `unique` stage, it passes on just the first piece that it processes with each key, and every
  copy of that piece. It drops the rest as duplicates, and no other kind of stage drops one.
- Its own restart step keeps its saved groups and keys, and clears all its other work.

The other parts:
- The sink never writes a piece twice, and a message only finishes there once its piece is written.
- A worker or the sink answers "missing" exactly if the message hasn't arrived, and then refuses it.
- While a node lives, it keeps each letter until the receipt comes or the recipient is known to be dead.
- A message uses up a turn exactly if it's for a stage that's neither a join nor a `unique`, and then
  it's addressed to the worker whose turn that is. The turns begin and go round as described above, and
  never give one worker two more than another.
- The rule that chooses a worker at a `unique` stage gives the same one for equal keys.

It's also proved that in an accepted scenario, every stage but the first has an earlier one that sends
to it.

### What's checked as it runs
The program would stop if either of these were broken:
- A new group has no piece from an earlier one. The proof that saved groups never change relies on this.
- A retry only starts for an input that's waiting for one.

### What's only tested
- Different messages of an attempt are different pieces, and a replay makes the same pieces again. The
  proofs about joins, duplicates and the sink need both, or an output could be lost or doubled.
- A node hands each letter and alarm to the right part, and acts on the answer. Letters reach the right
  node, a joined message is sent on, and a node that died comes back through its restart step.
- A sender takes its turns in the order that it makes its messages, over its whole life.
- Each stage makes the right texts, takes the right part of a text as its key, and closes a group at
  the right time.
- Timeouts and retries come on the right ticks, and every run comes to an end.
- Dead letters list the right outputs and duplicates, and the trees and exit codes are right.
- A good scenario is read correctly, and a bad one is refused with the right message.

### How it's tested
src/simulation.tests runs pipelines of every operation, with the networks, deaths and retry policies
that src/random_scenarios.tests draws. It checks each run twice, against the rules in NOTES.md:
- src/audit.tests works out the families without trusting the trackers, for every rule but 5, 10 and 11.
  If a replay is blamed on a report or a message that didn't get through, it must really have been
  dropped.
- src/ledger.tests follows a plain model of the stages, for rules 5 and 11. It works out every output,
  failure, duplicate and dead letter. For rule 10, it compares the keys of the final outputs.

One more test delays packets past the news of their sender's death, which the simulated network never
does, and allows the extra replays that this causes.

The tests in src/printouts/ compare whole printouts, with a file for each subject. src/main.tests has
those of the command itself, and checks that the two scenarios on this page print what's shown. The
scripts in test/ run the built program, also on large scenarios.
