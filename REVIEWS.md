# Reviews

## 2027-01-07, at d87d476: no bug found

### What I tried
- 100,000 random scenarios through the built program, with every operation, stages that send two
  ways, bad networks, deaths, timeouts and retries. A checker of my own read only what was printed. It
  looked for early acknowledgments, stuck inputs, late writes, wrong waits and wrong exit codes. In the
  80,467 runs where every input was acknowledged, it also compared the final outputs with a model.
- Odd text: empty inputs and keys, overlapping separators, `#`, `->`, keywords as names, quotes, CRLF,
  a byte order mark, control characters, letters outside ASCII, and bytes that aren't UTF-8.
- A folder, a link, a scenario given twice, the program's own output as input, extreme seeds, and the
  16 given cases.
- Sizes: 200,000 copies of one key, a 200,000-way split and join, 20,000 deaths, 5,000 stages, 20,000
  nodes, texts of 3 MB, 1,000 retries at joins, and 99% loss. Each of these took under 10 s.

### For the owner to decide
None of these breaks a written rule, but each could hurt a user. The worst is first. In the scenarios,
` / ` separates the lines.

1. **A good message is lost if the first one with its key is set aside.**
   `spacing 10 / stage once unique by : / stage check fail bad / input 7:bad / input 7:good`
   acknowledges input 2 and writes nothing. The dead letters list only `"7:bad"`, so someone who sends
   the dead letters again never gets `7:good` back. It happens after a passing fault too:
   `retries 0 / spacing 50 / stage once unique / stage check fail a first 1 / input a / input a` drops
   input 2 after input 1 has been set aside. This is NOTES.md's second open question. Should the key be
   given up, or should a dead letter list the duplicates that were dropped for it?
2. **An input that's been set aside can still take a good one with it.**
   `delay 1 / timeout 30 / spacing 100 / stage pack join 2 / stage c fail bad / input bad / input good`
   sets input 1 aside at tick 90. Its message stays at the join, and is joined with input 2, which only
   starts at tick 100. Each retry rebuilds that pair, so input 2 is set aside as well. README.md allows
   this. Should such a message leave the join?
3. **A dead letter may have been processed in full.**
   `delay 2 / timeout 8 / stage a upper / stage b lower / input x` writes its only output, and is then
   set aside. The dead letter shows `wrote "x"`, but not that nothing is missing. NOTES.md allows this.
4. **Joining many inputs, splitting them and joining them again prints gigabytes.**
   `stage batch join 1000 / stage unpack split + / stage pair join 2`, with the inputs 1 to 1000, prints
   2.6 GB in 34 s. Doubling the batch prints nearly eight times as much, since every input's tree has
   every pair, each "shared with" all the other inputs. Should long lists be shortened, as in "1-999"?
5. **A very common key with frequent deaths makes millions of replays.** The scenario `twice` in
   test/large.sh, with its 40,000 inputs all given one key, makes 2.1 million replays, and takes 35 s and
   2 GB. It does write just one output. NOTES.md mentions only the long queue.

Two gaps that the owner has already accepted behave as NOTES.md says. Losing a rebuilt copy of a joined
message replays only the input that came back. One death can replay an input many times: 20, with
`workers 1 / delay 0 / loss 10% / stage a upper / input x / kill worker 1 at 0` and `--seed 378`.

## 2027-01-07, at 0e53d47: one bug, of speed

### The bug: a batch that fills slowly while its inputs time out takes minutes to print
    { printf 'timeout 600\nspacing 1000\nretries 1000\nstage batch join 500\n'
      seq 0 499 | sed 's/^/input /'; } | tmp/main | tail -2

This has 500 inputs and one stage, and every setting is within README.md's limits. A user would write
it to see how a slow feed gets on with a timeout that's shorter than a batch takes to fill.

It should take seconds. It prints under 1 GB, and the first review saw 2.6 GB printed in 34 s. It took
**9 minutes**. The summary is right, but the time grows about as the square of the replays:

| Inputs, and the join's size | `timeout` | `spacing` | Replays | Printed | Time |
|-|-|-|-|-|-|
| 300 | 400 | 500 | 55,950 | | 30 s |
| 300 | 400 | 1000 | 112,050 | 307 MB | 100 s |
| 500 | 600 | 1000 | 207,750 | 944 MB | 539 s |

In the second row, the first line comes after 2 s. With `join 301`, so that the batch never fills, it
makes 300,000 replays and ends in 2 s. Little has to be printed for it to be slow:
`timeout 60 / retries 1000 / stage a join 1000 wait 50000` with 50 inputs takes 16 s to print 24 MB.

### What I tried
I looked where the first review didn't, and found no wrong answer.
- 40,000 random scenarios, with up to 30 deaths each, timed to fall on restarts and on the news of
  them. A checker of my own compared the parts of the printout with each other: each replay's reason,
  "shared with", the messages' numbers, the final outputs and the dead letters. It also checked which
  worker each key goes to, `fail … first N` after joins, that a key's first message is passed on, and
  that a worker takes one message in a tick, and none while it's down.
- The 20,000 of those that were drawn without `unique` also went through the program as it was before
  the ticket (0e07ae4). Both printed the same, as the ticket's second rule asks.
- Keys that differ only in Unicode form, a no-break space or a NUL, a shell's escapes, lone carriage
  returns, half-written `unique` lines, a full disk, closed input and output, and a pipe as FILE.
- Up to 1,000,000 inputs, up to 1,000 workers under load, and many timeouts at joins.

### For the owner to decide
The first review's five cases still stand. These don't break a written rule either.

6. **Adding workers can make a run slower, and set good inputs aside.** Take
   `spacing 0 / stage a upper / stage b lower` with 1,000 inputs. With `workers 10` the last is
   acknowledged at tick 212. With `workers 1000` it's tick 1,016, and all of stage `b` runs on one
   worker. Add `timeout 300`, and 10 workers acknowledge everything, while 1,000 workers set 289 inputs
   aside. No document says how these stages share out their work. Should it be spread evenly?
7. **A stage that nothing sends to is accepted without a word.**
   `stage a upper -> output / stage check fail X / input x` writes `"X"` and exits with 0, and `check`
   never runs. That's easy to get by adding a stage at the end of a file. Should it be refused?
8. **Deaths cost more the longer a run has gone on.** `workers 8 / stage a upper` with 1,000,000 inputs
   takes 27 s. With a worker's death every 50 ticks it takes 92 s, though there are only 5% more
   packets. With 100,000 inputs, it's 1.7 s and 2.0 s.
