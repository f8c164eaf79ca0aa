# Notes

## Open questions about the spec
- **Should a duplicate be listed if the first message is left waiting at a join?** Here it isn't, since
  only an input that's set aside has a dead letter. In `stage once unique by : / stage pair join 2 /
  input 7:a / input 7:b`, one input is acknowledged and nothing is written for the key. The trees show
  it, and the exit code is 1. With a `timeout`, the waiting input is set aside and lists the duplicate.

### Settled
The owner has accepted these seven answers as they stand.
- **What happens when one input of a join is replayed, and its partners aren't?** Their messages
  won't come again, and grouping it with others would double an output. So a join saves each group
  on its worker's disk, and rebuilds the same joined message for a member that comes back. That copy
  descends from the returning message alone, and losing it replays only that message's inputs. Each
  partner has a copy of its own, which has to finish before that partner is acknowledged.
  So this falls short of the spec's "replays every input that contributed to it". The alternative is
  to replay the partners too, though they lost nothing, and may have been acknowledged already.
- **Does "all its descendants" include those of an attempt that was given up?** Here it doesn't. They
  run on, and may finish after a later attempt has been acknowledged, but by then they can't form a
  new group or write an output. To wait for them too, a tracker's memory would have to survive it.
- **May one death replay an input several times?** It can here. If the news of a worker's restart is
  dropped on its way to a sender, that sender keeps addressing the dead life, and each replay that
  goes there is lost too. The alternative is to tell the trackers only once every other node has
  confirmed the news, which would hold up each replay for the slowest of them.
- **What if a message finishes, but the network drops its report and its worker dies before sending
  it again?** No tracker can tell that from a lost message, so the input is replayed.
- **Can the source of the inputs or the store of the outputs die?** The spec names only workers and
  trackers, so those two stand for a durable queue and a database, and never die.
- **Is a replay's copy of a first message a duplicate?** It isn't. If the first copy's child was lost
  or failed, the input would otherwise be acknowledged with its output missing, against rule 5. So the
  copy counts as the same message, and is passed on again. It's shown as `finished`, and its outputs
  are still written only once.
- **Does an input that's set aside give up its keys?** It doesn't. So if the first message with a key
  fails further on for good, that key has no output, though the inputs of its duplicates are
  acknowledged. The dead letter lists those duplicates.

## Rules that must always hold
1. An input is acknowledged only when all its descendants in its latest attempt have finished. An
   attempt with a failed message is never acknowledged.
2. An input whose descendant was lost is replayed, unless that attempt has already ended. Losing a
   joined message replays every input that it descends from. For a copy that a replay rebuilt, see
   the first settled question.
3. No other input is replayed, unless its attempt failed or timed out, its tracker died, or a report
   on it died with a worker.
4. Reports from an earlier attempt never complete a later one.
5. A replay or a retry never doubles a final output, and no output of an acknowledged input is
   missing.
6. A family that has finished is acknowledged, however its reports were repeated or reordered, unless
   its attempt ends first. An attempt ends once, by the first thing that the source learns.
7. Every input ends in exactly one way: acknowledged, set aside, or left waiting at a join. With a
   timeout, none is left waiting. One that's set aside is never replayed or acknowledged afterwards.
8. An input is set aside exactly when `retries` + 1 of its attempts have ended by failing or timing
   out, whoever dies and however packets are repeated or reordered.
9. A retry waits out its whole backoff, whoever dies. A replay for a death never waits, and uses up
   no retries.
10. If a `unique` stage is the only one that sends to the output, and sends there once, no two final
    outputs have the same key, for any number of workers, any network and any deaths.
11. Every duplicate of a message that a set-aside input contributed to is in that input's dead letter,
    exactly once, and no other duplicate is.
12. Between restarts, one sender's turns never give any worker two more messages than another.

## Other rules that a user would notice
- Two outputs with the same text are both written, if they come from different inputs, different
  parts of a split, or different routes through the stages.
- Final outputs are listed in the order that they were written.
- Texts are printed as JSON strings. Control characters and direction marks are escaped, as in
  `\u200f`, there and in a stage's name.
- Which messages share a group depends on timing, unless each key has exactly enough for one group.
- A node is down for one tick more than the network's longest delay. Killing it meanwhile, or at
  the tick of its restart, does nothing. Whatever is sent to it until the sender hears of its restart
  is lost with it.
- A restarted node tells every other node, so many deaths in a large cluster take many packets. It
  tells the trackers last, one round trip after the other nodes.
- A replay's first message uses up a turn of the source's, like any other. A worker that's down still
  gets its turns.
- A worker's disk always survives its death. It holds the joins' groups and the `unique` stages' keys.
- `split` keeps empty parts. If a text doesn't contain the `by` text of a join or of a `unique`, all of
  it is the key.
- A message goes to the same worker at a `unique` stage as at a join with that name and that key. So a
  very common key makes a long queue at one worker.
- The first message with a key is the one that the `unique` stage processes first, even if its attempt
  has ended by then. One that's lost before it's processed doesn't count. Every replay gets the same
  answer, in whatever order its messages come.
- The spaces around an input are trimmed, and an input may be empty. For that and for `words`, only
  ASCII's spaces count.
- A setting may be given only once. Each number of ticks in a scenario is at most 1,000,000,000.
- `first N` counts all of an input's attempts, including those that were given up for a death. A
  rebuilt copy of a joined message goes by the attempts of the message that came back.
- If the news of a failure is lost with a worker or a tracker, the attempt ends as a death, and uses
  up no retry. Its message is still shown as FAILED.
- A timeout beats any news that reaches the source on the same tick, even that of a tracker's death.
- An input whose attempts all timed out is set aside even if all its outputs were written.
- A set-aside input's message may stay at a join for ever. That input doesn't count as left waiting.
- An input contributed to all that was made from a group that it's in, through any later splits and
  joins. A duplicate contributes to nothing.
- A duplicate is a duplicate of the first message with its key, and not of other duplicates. So a dead
  letter only lists a key's duplicates if its input contributed to that first message.
