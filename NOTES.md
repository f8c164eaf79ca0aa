# Notes

## Rules that must always hold
The tests and README.md cite these by number.

1. An input is acknowledged only when all its descendants in its latest attempt have finished. An
   attempt with a failed message is never acknowledged.
2. An input whose descendant was lost is replayed, unless that attempt has already ended. Losing a
   joined message replays every input that it descends from, but see "Rebuilt copies" below.
3. No other input is replayed, unless its attempt failed or timed out, its tracker died, or a report
   on it died with a worker. That happens if the network drops the report and the worker dies before
   sending it again, which no tracker can tell from a lost message.
4. Reports from an earlier attempt never complete a later one.
5. A replay or a retry never doubles a final output, and no output of an acknowledged input is
   missing.
6. A family that has finished is acknowledged, however its reports were repeated or reordered, unless
   its attempt ends first. An attempt ends once, by the first thing that the source learns.
7. Every input ends in exactly one way: acknowledged, set aside, or left waiting at a join. With a
   timeout, none is left waiting. One that's set aside is never replayed or acknowledged afterwards.
8. An input is set aside exactly when `retries` + 1 of its attempts have ended by failing or timing
   out, whoever dies and however packets are repeated or reordered.
9. A retry waits out its whole backoff, whoever dies. A replay for a death never waits, and uses up
   no retries.
10. If a `unique` stage is the only one that sends to the output, and sends there once, no two final
    outputs have the same key, for any number of workers, any network and any deaths.
11. Every duplicate of a message that a set-aside input contributed to is in that input's dead letter,
    exactly once, and no other duplicate is.
12. Between restarts, one sender's turns never give any worker two more messages than another.

## Other rules that a user would notice

### Replays and deaths
- **Rebuilt copies.** If one input of a join is replayed and its partners aren't, the join rebuilds the
  same joined message for the member that comes back, since new partners would double an output. That
  copy descends from the returning message alone, so losing it replays only that message's inputs.
  **This falls short of the spec's "replays every input that contributed to it".** The partners lost
  nothing, as each has a copy of its own that has to finish before it's acknowledged.
- An acknowledgment doesn't wait for the messages of an attempt that was given up, since a tracker's
  memory of them doesn't survive its death. They may finish afterwards, but by then they can't form a
  new group or write an output.
- Only workers and trackers die. The source and the sink stand for a durable queue and a database. A
  worker's disk, with the joins' groups and the `unique` stages' keys, always survives.
- A node is down for one tick more than the network's longest delay. Killing it meanwhile, or at
  the tick of its restart, does nothing.
- A restarted node tells every other node, so many deaths in a large cluster take many packets. It
  tells the trackers last, one round trip after the other nodes.
- Whatever is sent to a dead node is lost with it, until the sender hears of its restart. So if that
  news is dropped, one death may replay an input several times. To wait until every node had the news
  would hold up each replay for the slowest of them.
- A replay's first message uses up a turn of the source's, like any other. A worker that's down still
  gets its turns.

### Failures and dead letters
- `first N` counts all of an input's attempts, including those that were given up for a death. A
  rebuilt copy goes by the attempts of the message that came back.
- If the news of a failure is lost with a worker or a tracker, the attempt ends as a death, and uses
  up no retry. Its message is still shown as FAILED.
- A timeout beats any news that reaches the source on the same tick, even that of a tracker's death.
- An input whose attempts all timed out is set aside even if all its outputs were written.
- A set-aside input's message may stay at a join for ever. That input doesn't count as left waiting.
- An input contributed to all that was made from a group that it's in, through any later splits and
  joins.

### Keys and duplicates
- If a text doesn't contain the `by` text of a join or of a `unique`, all of it is the key.
- A message goes to the same worker at a `unique` stage as at a join with that name and that key. So a
  very common key makes a long queue at one worker.
- Which messages share a group depends on timing, unless each key has exactly enough for one group.
- **A key stays with its first message.** That's the one that the `unique` stage processes first, even
  if its attempt has ended by then, and not one that was lost before it was processed. Every replay's
  copy of it is passed on and shown as `finished`, in whatever order the replay's messages come, or a
  lost output would never be written (rule 5). It keeps the key even if its input is set aside, so the
  key may have no output, though the inputs of its duplicates are acknowledged.
- A duplicate is a duplicate of the first message with its key, and not of other duplicates. So a dead
  letter only lists it if its input contributed to that first message. An input that's left waiting has
  no dead letter to list it in, as the trees and exit code 1 show that something is unfinished.

### Scenarios and outputs
- A setting may be given only once. Each number of ticks in a scenario is at most 1,000,000,000.
- The spaces around an input are trimmed, and an input may be empty. For that and for `words`, only
  ASCII's spaces count. `split` keeps empty parts.
- Final outputs are listed in the order that they were written. Two with the same text are both
  written, if they come from different inputs, different parts of a split, or different routes through
  the stages.
- Texts are printed as JSON strings. Control characters and direction marks are escaped, as in
  `\u200f`, there and in a stage's name.
