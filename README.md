# Tracking every descendant message

`descendants` simulates an event pipeline in which one input splits into many messages, and several
inputs are joined into one. Trackers follow each input's family, acknowledge it when all of it has
finished, and replay just the inputs that lost a descendant. You describe the stages, the inputs,
the network and who dies when. It prints each input's family tree, the replays and the final outputs.

    stet build
    tmp/main examples/orders.txt
    tmp/main examples/storm.txt --seed 7
    printf 'stage cut words\ninput hello world\n' | tmp/main

In examples/orders.txt, worker 2 dies holding a message that was joined from inputs 1 and 2. Those
two are replayed, inputs 3 and 4 aren't, and each output is written once. This is part of the result:

    Input 2
      attempt 1, from tick 1 on tracker 2: given up at tick 40
      └─ #2 items "ann:jam" on worker 2: finished at tick 7
         └─ #10 pack "ann:jam" on worker 3: joined at tick 13
            └─ #13 label "ann:jam+ann:tea" on worker 2 (shared with input 1): LOST
      attempt 2, from tick 40 on tracker 2: acknowledged at tick 59
      └─ #17 items "ann:jam" on worker 3: finished at tick 45
         └─ #18 pack "ann:jam" on worker 3: had its join rebuilt at tick 50
            └─ #21 label "ann:jam+ann:tea" on worker 1: finished at tick 53
               └─ #24 output "ANN:JAM+ANN:TEA": written at tick 56

    Deaths and replays
      tick 17: worker 2 died
      tick 23: worker 2 restarted
      tick 40: input 1 replayed, as #13 was lost with worker 2
      tick 40: input 2 replayed, as #13 was lost with worker 2

The same scenario and `--seed` always give the same run. The exit code is 0 if every input was
acknowledged, 1 if some are left waiting at a join, 2 for a bad scenario or option, and 3 if the
result couldn't be printed.

## Writing a scenario
Each line has one instruction, and a line that starts with `#` is a comment. Time is in ticks, and a
worker processes one message in each.

| Instruction | Meaning | Default |
|-|-|-|
| `stage NAME OPERATION` | Adds a stage. Inputs enter at the first. Each sends to the next, and the last to the output | |
| `stage NAME OPERATION -> NAME…` | Sends a copy of each result to each of these later stages, or to `output` | |
| `input TEXT` | Adds the rest of the line as an input | |
| `kill worker N at TICK`, `kill tracker N at TICK` | That node dies, and soon restarts with an empty memory | |
| `workers N`, `trackers N` | How many there are, from 1 to 10,000 | 3 and 2 |
| `spacing TICKS` | The time from one input to the next | 1 |
| `delay TICKS..TICKS` | How long a packet may take, which also reorders them | 1..5 |
| `loss N%`, `repeat N%` | How often a packet is dropped, or delivered twice, up to 99% | 0% |

| Operation | What it makes of a message |
|-|-|
| `words`, `split TEXT` | One message for each word, or for each part between separators |
| `upper`, `lower`, `prefix TEXT` | One changed message |
| `keep TEXT`, `drop TEXT` | The same message or none, by whether it contains TEXT |
| `join N` | One message from every N, with their texts sorted and joined by `+` |
| `join N by TEXT` | The same, among messages that are alike up to the first TEXT |
| `join N wait TICKS` | The same, but a smaller group goes once its first message has waited that long. This can go with `by` |

In a stage, quote a TEXT as you would in a shell, as in `split ", "`.

## How it works
- **Reports** hold only ids: an attempt, a message that finished, and its children. A tracker keeps
  the set of open ids for each attempt (src/family.stet), so order and repeats don't matter.
- **An id names its maker and its holder.** When a worker announces its restart, a tracker replays
  the families with an open message that it held. For one that it had only sent, the tracker asks the
  holder whether it arrived (src/tracker.stet). Slow work is never taken for lost work.
- **A restarted tracker** has forgotten its families, so the source replays its pending inputs.
- **A replay makes the same pieces again,** and the sink writes each piece once. A join saves its
  groups on disk, so that a replayed message can't end up in a second one (src/joiner.stet).

src/role.stet says what each kind of node does, and src/simulation.stet runs them together.

## What's proved, and what's tested
These are proved, each of one node's rules, for every input and state:
- A tracker completes an undecided attempt exactly when that attempt's own reports, in any order and
  with any repeats, show its root and every child that they name as finished. If no report leaves out
  a child, every descendant has then finished.
- A worker's step reports each message that it finished to each of its families, with all its
  children. Those children belong to every family of every message that they were made from.
- On news of a death, a tracker asks to replay each family with an open message on a dead worker, and
  no other. A message that's reported missing causes a replay exactly if it's still open.
- The source acknowledges an input only for its latest attempt, replays only the attempt that's
  named, and never replays an input that it has acknowledged.
- The sink never writes a piece twice, and a message only finishes there once its piece is written.
  A join's journal never moves a piece to a second group. That rests on a check at each new group,
  which would stop the program if it failed.

That the nodes keep the rules in NOTES.md *together* is only tested. That includes the delivery of
letters, asking after a dead worker's unsent messages, a replay making the same pieces, and every run
coming to an end. The tests run random pipelines, networks and deaths, audit each history against
the rules without trusting the trackers (src/audit.tests), and compare the outputs with the expected
ones. Reading a scenario and drawing the trees are only tested too.
