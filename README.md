# Tracking every descendant message

`descendants` simulates an event pipeline in which one input splits into many messages, and several
inputs are joined into one. Trackers follow each input's family, acknowledge it when all of it has
finished, and replay just the inputs that lost a descendant. You describe the stages, the inputs,
the network and who dies when. It prints each input's family tree, the replays and the final outputs.

    stet build
    tmp/main examples/orders.txt
    tmp/main examples/storm.txt --seed 7
    printf 'stage cut words\ninput hello world\n' | tmp/main

In examples/orders.txt, worker 3 dies holding a message that was joined from inputs 1 and 2. Those
two are replayed, inputs 3 and 4 aren't, and each output is written once. This is part of the result:

    Input 2
      attempt 1, from tick 1 on tracker 2: given up at tick 40
      └─ #2 items "ann:jam" on worker 2: finished at tick 7
         └─ #10 pack "ann:jam" on worker 3: joined at tick 13
            └─ #13 label "ann:jam+ann:tea" on worker 3 (shared with input 1): LOST
      attempt 2, from tick 40 on tracker 2: acknowledged at tick 59
      └─ #17 items "ann:jam" on worker 3: finished at tick 45
         └─ #18 pack "ann:jam" on worker 3: had its join rebuilt at tick 50
            └─ #21 label "ann:jam+ann:tea" on worker 3: finished at tick 53
               └─ #24 output "ANN:JAM+ANN:TEA": written at tick 56

    Deaths and replays
      tick 17: worker 3 died
      tick 23: worker 3 restarted
      tick 40: input 1 replayed, as #13 was lost with worker 3
      tick 40: input 2 replayed, as #13 was lost with worker 3

After "shared with", each run of three or more consecutive numbers is shortened to its ends, as in
`(shared with inputs 1-4, 6, 7, 9-1000)`.

The same scenario and `--seed` always give the same run. The exit code is 0 if every input was
acknowledged, 1 if some are left waiting at a join, 2 for a bad scenario or option, 3 if the result
couldn't be printed, and 4 if some inputs were set aside and none is left waiting. A closed pipe, as
with `| head`, ends it quietly with 141.

## Writing a scenario
Each line has one instruction, and a line that starts with `#` is a comment. Time is in ticks, and a
worker processes one message in each.

| Instruction | Meaning | Default |
|-|-|-|
| `stage NAME OPERATION` | Adds a stage. Inputs enter at the first. Each sends to the next, and the last to the output | |
| `stage NAME OPERATION -> NAME…` | Sends a copy of each result to each of these later stages, or to `output` | |
| `input TEXT` | Adds the rest of the line as an input | |
| `kill worker N at TICK`, `kill tracker N at TICK` | That node dies, and soon restarts with an empty memory | |
| `workers N`, `trackers N` | How many there are, from 1 to 10,000 | 3 and 2 |
| `spacing TICKS` | The time from one input to the next | 1 |
| `delay TICKS..TICKS` | How long a packet may take, which also reorders them | 1..5 |
| `loss N%`, `repeat N%` | How often a packet is dropped, or delivered twice, up to 99% | 0% |
| `timeout TICKS` | Fails an attempt this long after its start, unless it ended on an earlier tick. At least 1 | none |
| `retries N` | How often an input is replayed for failures and timeouts, from 0 to 1,000 | 2 |
| `backoff TICKS` | The wait before its first retry. It doubles for each further one, up to 1,000,000,000 | 0 |

| Operation | What it makes of a message |
|-|-|
| `words`, `split TEXT` | One message for each word, or for each part between separators |
| `upper`, `lower`, `prefix TEXT` | One changed message |
| `keep TEXT`, `drop TEXT` | The same message or none, by whether it contains TEXT |
| `unique` | The same message if it's the first with its text that this stage processes, or else none |
| `unique by TEXT` | The same, among messages that are alike up to the first TEXT |
| `fail TEXT` | A failure if it contains TEXT, or else the same message |
| `fail TEXT first N` | The same, but it only fails in an input's attempts 1 to N. A joined message goes by the highest attempt number that it descends from |
| `join N` | One message from every N, with their texts sorted and joined by `+` |
| `join N by TEXT` | The same, among messages that are alike up to the first TEXT |
| `join N wait TICKS` | The same, but a smaller group goes once its first message has waited that long. This can go with `by` |

In a stage, quote a TEXT as you would in a shell, as in `split ", "`.

A scenario is refused if nothing sends to some stage other than the first. The earliest such stage is
named, as in `line 2: no stage sends to 'check'`, but any other mistake is reported before it.

## Which worker gets a message
Messages for a join or a `unique` go by key. Each sender deals its messages for all the other stages to
the workers in turn, in the order that it makes them, going from the last worker back to worker 1.
Messages for a join, a `unique` or the output use up no turn. The source begins with worker 1. A worker
begins with itself, and does so again after each restart.

## Failures and retries
A failed message has no children, and fails each attempt that it descends from. An attempt ends once,
by the first thing that the source learns, but its other messages run on, and may still be joined or
written. An input that fails or times out with its retries used up is set aside for good. Replays for
deaths never wait, and use up no retries.

"Dead letters" lists the inputs that were set aside, each with every final output that it contributed
to, even one that a partner's attempt wrote later. This is part of the result of
`printf 'stage cut words\nstage check fail bad\ninput ok bad\n' | tmp/main`:

    Dead letters
      input 1 "ok bad"
        wrote "ok"

    0 of 1 input acknowledged, 2 replays, 1 output, 1 set aside

## Duplicates
Each `unique` stage remembers its own keys for the whole run, whoever dies, and compares them exactly.
A duplicate ends `dropped as a duplicate`. It counts as finished, and contributes to no output. For
what replays and set-aside inputs do to a key, see "A key stays with its first message" in NOTES.md.

After its `wrote` lines, a dead letter lists every message that was dropped as a duplicate of one that
its input contributed to, with the stage that dropped it. That's so whichever input the duplicate came
from, and whether or not its key got an output. They're in order of number, and one that replays made
again is listed once, under the lowest number of its dropped copies.

    Dead letters
      input 1 "7:bad"
        displaced #5 "7:good" at once

## How it works
- **Reports** hold only ids: an attempt, a message that finished, and its children. A tracker keeps
  the set of open ids for each attempt (src/family.stet), so order and repeats don't matter.
- **An id names its maker and its holder.** When a worker announces its restart, a tracker replays
  the families with an open message that it held. For one that it had only sent, the tracker asks the
  holder whether it arrived (src/tracker.stet). Slow work is never taken for lost work.
- **A failure** goes to each family's tracker in place of a report, and on to the source as a verdict.
  Only the source knows of timeouts, retries and waits (src/source.stet, src/retry.stet).
- **A restarted tracker** has forgotten its families, so the source replays its pending inputs.
- **A replay makes the same pieces again,** and the sink writes each piece once. A join saves its
  groups on disk, so that a replayed message can't end up in a second one (src/joiner.stet).
- **A `unique` stage** sends each key to one worker, which saves on disk which piece came first with
  it (src/deduplicator.stet).

src/role.stet says what each kind of node does, and src/simulation.stet runs them together.

## What's proved, and what's tested
A *piece* is what a message is, whichever attempt made it, so a replay's copy of a message is the same
piece. A message is *open* if its tracker has heard of it, but not that it has finished. A *verdict* is
a tracker's word that an attempt is complete, has failed or needs a replay.

It's proved that in a scenario which is accepted, every stage but the first has an earlier one that
sends to it. That such a scenario isn't refused, and which stage a refusal names, are only tested.

Each of these is proved for one part of one node, whatever it's given:
- **Completion.** A tracker calls an attempt complete exactly when it has no verdict yet, and its own
  reports show that the input and every child that they name have finished. Their order and repeats
  don't matter. If no report leaves out a child, every descendant has then finished. A verdict is final.
- **Reports.** When messages finish, the letters to send are their children, and a report on each
  message to each of its families. Every report names all the children, and a child belongs to every
  family of its parents. An attempt's first report names its first message.
- **Failures.** A worker fails a message exactly if its stage is a `fail` that matches its text and
  attempt numbers. It then has no children, and each of its families is sent a failure and no report.
  A tracker passes that on exactly if the attempt has no verdict yet.
- **Deaths.** On news of a death, a tracker asks to replay each family with an open message on a dead
  worker, and no other. In the other families, it asks once whether each open message from a dead sender
  arrived. It never asks about a live sender's message. It does the same for the children in a report
  that comes after the news.
- **Missing messages.** A node answers "missing" exactly if the message hasn't arrived, and refuses it
  from then on. The tracker then asks for a replay exactly if the message is still open. A worker
  queues each message that it lets in, and takes them out one at a time, in order.
- **The source** acknowledges an input only for its latest attempt, replays only the attempt that's
  named, and never changes an input that it has acknowledged or set aside. Each attempt starts from
  the same text and piece, on a tracker that isn't known to be dead.
- **Retries.** The source counts a failure or a timeout only for an attempt that's still running, and
  sets the input aside exactly when that makes more than `retries`. Otherwise it chooses the doubled
  wait. A replay for a death counts no failure, and is refused during a wait. From the tick of an
  attempt's deadline, only its timeout can end it.
- **Joins.** A new piece waits, or is joined with all that were waiting for its key. For a piece that
  comes back, the join answers with its old group and text, unless each of its families has had that
  group already. Only pieces that were joined are saved on disk, and a saved group never changes.
  That the worker then sends the joined message on is only tested.
- **Duplicates.** At a `unique` stage, a worker lets through just the first piece that it processes with
  each key, and every copy of that piece, and sends the same text to each next stage. It drops the rest
  as duplicates, with no children. No other kind of stage drops a duplicate. The rule that chooses a
  worker gives the same one for equal keys, but that messages go there is only tested.
- **Turns.** A message uses up one of its sender's turns exactly if it's for a stage that's neither a
  join nor a `unique`, and then it's addressed to the worker whose turn that is. The turns begin and go
  round as described above, and however many there have been, no worker has had two more than another.
  That a node takes them in the order that it makes its messages, and over its whole life, is only tested.
- **Restarts.** A worker's own restart step keeps its saved groups and keys, and clears all its other
  work. That a node which died comes back through that step, and so still has them, is only tested.
- **The sink,** which keeps the final outputs, never writes a piece twice, and a message only finishes
  there once its piece is written.
- **Resending.** While a node lives, it keeps each letter to send again, until the receipt comes or the
  recipient is known to be dead.

Two rules are checked at run time, and the program would stop if one were broken. A new group has no
piece from an earlier one, which the proof that saved groups never change relies on. And a retry only
starts for an input that's waiting for one.

The proofs stop where the parts are put together. These are only tested:
- That different messages of an attempt are different pieces, and that a replay makes the same pieces
  again. The rules on joins, duplicates and the sink need both, or an output could be lost or doubled.
- That a node hands each letter and alarm to the right part and acts on the answer (src/role.stet,
  src/process.stet), apart from the steps that turn letters into packets, and which node a letter goes to.
- What a stage such as `split` makes of a text, which part of a text is its key, a join's joined text,
  and when it closes a group.
- That timeouts and retries come on the right ticks, which outputs and duplicates a dead letter lists,
  and that every run comes to an end.

So it's only tested that the nodes keep the rules in NOTES.md *together*. The tests run random
pipelines of every operation, with random networks, deaths and retry policies, and check each
history twice:
- src/audit.tests works out the families without trusting the trackers, for every rule but 5, 10 and 11.
  If a replay is blamed on a report or a message that didn't get through, it must really have been
  dropped. No tracker may ask after a message twice, and every sender has to deal in turn.
- src/ledger.tests follows a plain model of the stages, for rule 5. No output is written twice, and
  all of an input's outputs are written by the time that it's acknowledged. It also works out which
  messages should fail, which are duplicates, and what the dead letters should list, for rule 11.
  For rule 10, it compares the keys of the final outputs.

One more test delays packets past the news of their sender's death, which the simulated network never
does, and allows the extra replays that this causes. The rest of reading a scenario, drawing the
trees and the exit codes are only tested too.
