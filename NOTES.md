# Notes

## Open questions about the spec
- **What happens when one input of a join is replayed, and its partners aren't?** Their messages
  won't come again, and grouping it with others would double an output. So a join saves each group
  on its worker's disk, and rebuilds the same joined message for a member that comes back. That copy
  descends from the returning message alone, and losing it replays only that message's inputs. Each
  partner has a copy of its own, which has to finish before that partner is acknowledged.
  So this falls short of the spec's "replays every input that contributed to it". The alternative is
  to replay the partners too, though they lost nothing, and may have been acknowledged already.
- **Does "all its descendants" include those of an attempt that was given up?** Here it doesn't. They
  run on, and may finish after a later attempt has been acknowledged, but by then they can't form a
  new group or write an output. To wait for them too, a tracker's memory would have to survive it.
- **May one death replay an input several times?** It can here. If the news of a worker's restart is
  dropped on its way to a sender, that sender keeps addressing the dead life, and each replay that
  goes there is lost too. The alternative is to tell the trackers only once every other node has
  confirmed the news, which would hold up each replay for the slowest of them.
- **What if a message finishes, but the network drops its report and its worker dies before sending
  it again?** No tracker can tell that from a lost message, so the input is replayed.
- **Can the source of the inputs or the store of the outputs die?** The spec names only workers and
  trackers, so those two stand for a durable queue and a database, and never die.

## Rules that must always hold
1. An input is acknowledged only when all its descendants in its latest attempt have finished.
2. An input whose descendant was lost is replayed. Losing a joined message replays every input that
   it descends from. For a copy that a replay rebuilt, see the first question.
3. No other input is replayed, unless its tracker died, or a report on it died with a worker.
4. Reports from an earlier attempt never complete a later one.
5. A replay never doubles a final output, and no output of an acknowledged input is missing.
6. A family that has finished is acknowledged, however its reports were repeated or reordered.

## Other rules that a user would notice
- Two outputs with the same text are both written, if they come from different inputs, different
  parts of a split, or different routes through the stages.
- Final outputs are listed in the order that they were written.
- Texts are printed as JSON strings. Control characters and direction marks are escaped, as in
  `\u200f`, there and in a stage's name.
- Which messages share a group depends on timing, unless each key has exactly enough for one group.
- A node is down for one tick more than the network's longest delay. Killing it meanwhile, or at
  the tick of its restart, does nothing. Whatever is sent to it until the sender hears of its restart
  is lost with it.
- A restarted node tells every other node, so many deaths in a large cluster take many packets. It
  tells the trackers last, one round trip after the other nodes.
- A worker's disk always survives its death.
- `split` keeps empty parts. If a text doesn't contain a join's `by` text, all of it is the key.
- The spaces around an input are trimmed, and an input may be empty. For that and for `words`, only
  ASCII's spaces count.
- A setting may be given only once. Each number of ticks in a scenario is at most 1,000,000,000.
