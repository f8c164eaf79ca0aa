# Reviews

## 2027-01-07, at d87d476: no bug found

### What I tried
- 100,000 random scenarios through the built program, with every operation, stages that send two
  ways, bad networks, deaths, timeouts and retries. A checker of my own read only what was printed. It
  looked for early acknowledgments, stuck inputs, late writes, wrong waits and wrong exit codes. In the
  80,467 runs where every input was acknowledged, it also compared the final outputs with a model.
- Odd text: empty inputs and keys, overlapping separators, `#`, `->`, keywords as names, quotes, CRLF,
  a byte order mark, control characters, letters outside ASCII, and bytes that aren't UTF-8.
- A folder, a link, a scenario given twice, the program's own output as input, extreme seeds, and the
  16 given cases.
- Sizes: 200,000 copies of one key, a 200,000-way split and join, 20,000 deaths, 5,000 stages, 20,000
  nodes, texts of 3 MB, 1,000 retries at joins, and 99% loss. Each of these took under 10 s.

### For the owner to decide
None of these breaks a written rule, but each could hurt a user. The worst is first. In the scenarios,
` / ` separates the lines.

1. **A good message is lost if the first one with its key is set aside.**
   `spacing 10 / stage once unique by : / stage check fail bad / input 7:bad / input 7:good`
   acknowledges input 2 and writes nothing. The dead letters list only `"7:bad"`, so someone who sends
   the dead letters again never gets `7:good` back. It happens after a passing fault too:
   `retries 0 / spacing 50 / stage once unique / stage check fail a first 1 / input a / input a` drops
   input 2 after input 1 has been set aside. This is NOTES.md's second open question. Should the key be
   given up, or should a dead letter list the duplicates that were dropped for it?
2. **An input that's been set aside can still take a good one with it.**
   `delay 1 / timeout 30 / spacing 100 / stage pack join 2 / stage c fail bad / input bad / input good`
   sets input 1 aside at tick 90. Its message stays at the join, and is joined with input 2, which only
   starts at tick 100. Each retry rebuilds that pair, so input 2 is set aside as well. README.md allows
   this. Should such a message leave the join?
3. **A dead letter may have been processed in full.**
   `delay 2 / timeout 8 / stage a upper / stage b lower / input x` writes its only output, and is then
   set aside. The dead letter shows `wrote "x"`, but not that nothing is missing. NOTES.md allows this.
4. **Joining many inputs, splitting them and joining them again prints gigabytes.**
   `stage batch join 1000 / stage unpack split + / stage pair join 2`, with the inputs 1 to 1000, prints
   2.6 GB in 34 s. Doubling the batch prints nearly eight times as much, since every input's tree has
   every pair, each "shared with" all the other inputs. Should long lists be shortened, as in "1-999"?
5. **A very common key with frequent deaths makes millions of replays.** The scenario `twice` in
   test/large.sh, with its 40,000 inputs all given one key, makes 2.1 million replays, and takes 35 s and
   2 GB. It does write just one output. NOTES.md mentions only the long queue.

Two gaps that the owner has already accepted behave as NOTES.md says. Losing a rebuilt copy of a joined
message replays only the input that came back. One death can replay an input many times: 20, with
`workers 1 / delay 0 / loss 10% / stage a upper / input x / kill worker 1 at 0` and `--seed 378`.
