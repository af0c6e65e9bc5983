# Reviews

## 2027-01-08, of commit 3634082

I found no wrong value or tick from `grid` itself. There are three bugs around it.

### Bugs, worst first

**1. README.md's loop of 50 steps erases a sea that has a comment.**
- Input: the loop under "A periodic sea", with `# now before` as a first line above the five rows in
  tmp/sea. Or `cp examples/swell.txt tmp/sea`, since that file has comments too.
- Right answer: the same sea as without the comment, which ends as `-555 -396`, `-811 -806`,
  `-561 -842`, `-345 -438`, `-433 -161`. Comments aren't rows. Failing that, the loop should stop and
  leave the sea alone.
- What happened: after one step, tmp/sea is `50 #`, `500 0`, `700 400`, `250 800`, `-200 400`,
  ` -200`, so each point has its neighbor's past. After 50, every line is blank. Nothing is shown,
  the loop exits with 0, and tmp/report has an ordinary report. This is the recipe, not the program.

**2. A file of 115 operations is refused, though it piles no offset on another.**
- Input: `grid layout` on what this prints. Each offset is on an input.

      print("input", *(f"a{i} b{i}" for i in range(115)))
      for i in range(115): print(f"output y{i} = mac(a{i}[-1000], b{i}[-1000], a{i}[1000])")

- Right answer: a layout. The ticket on formulas says that a file of 200 operations is laid out, and
  the one exception that the owner granted, as NOTES.md has it, is for piled offsets.
- What happened: exit 1, `too large: the grid would have over 1000000 cells`. With 110 it runs. 199
  `mac`s on random offsets of 200 inputs are refused too. README.md does give the limit on cells,
  so the owner may prefer to widen the exception.

**3. Long piped rings that run at the same time sometimes get a false security warning.**
- Input: `seq 100000 | grid run --formulas F --ring 1`, eight at a time, 3,000 times in all. F has
  `input a` and outputs `a[-1]`, `a` and `a[1]`. They share a $TMPDIR that only I can write to.
- Right answer: every run's standard error has just the report, as when it runs alone.
- What happened: in 1 to 4 runs of the 3,000, the report came after `The folder "…/grid-spool" should
  be private, but it's a link or is owned by another user, in a folder that other users can write
  to, so it's denied. Choose another folder, or chown it.` None of that was so. The results were
  right and the exit code was 0. I didn't see it with two or four at a time.

### For the owner to decide
- A stream that's cut short looks complete, since its last line needs no line end. `400 500` cut to
  `400 5` is taken as a row, with exit 0. A ring then joins the wrong ends, so its first results are
  wrong too. Should a last line with no line end get a warning?
- If a file is overwritten in place during a run, the results mix its old and new rows, with exit 0.
  A ring notices only if its ends or its number of rows change, or a line goes bad. A run without
  `--ring` notices only if it finds the file shorter. Should any change stop the run?
- The temporary folder's name is fixed. A plain file or a dangling link named grid-spool makes every
  long piped ring exit with 2, and in a shared /tmp anyone could leave one. Setting TMPDIR or giving
  a file gets round it. Is that acceptable?

### What I tried
- About 20,000 random files of formulas against my own evaluator, with odd names, spacing and line
  ends, with and without a ring, and both directly and through `layout`. About 5,900 random grids
  against my own tick-by-tick model, with late samples, queues, delays and rings. All agreed.
- Rings from a file, a link, a named pipe, a terminal, a half-read standard input and another grid.
  Pipes on each side of the megabyte, and rows up to 90,000 wide. The edges of N, byte-order marks,
  lone CRs, the last tick, the largest grid, and output that's closed, full or added to the input.
- A file that's cut, replaced, removed, extended or overwritten during a run. Odd values of TMPDIR,
  a temporary file that can't grow, and up to 100 runs at once.
- Large formulas: 300,000 outputs, 999,999 inputs, 40 wide stencils in a ring of 10000, and 100 wave
  steps in one file. Each ran or was refused within about 5 s.

## 2027-01-08, a second review, of commit bfee331

The code hasn't changed since the review above, so its bugs and questions stand. I found no wrong
value, tick or report, and no panic. There's one more bug, which takes a very unusual file.

### Bug

**4. Some files that are within the limits take minutes to run one row.**
- Input: `echo 1 | grid run --formulas F`, where F is what this prints. It has no operations, and
  its layout is one cell.

      print("input a0")
      for i in range(499): print(f"a{i+1} = a{i}[1000]")
      print("output far = a499")
      for i in range(100000): print(f"output y{i} = a0")

- Right answer: the results within seconds, or a refusal. README.md says that at the limits a layout
  "runs on for 6 s after the last row". The ticket on formulas says that a file that's too large may
  be refused, but never hangs.
- What happened: it took 368 s, and exited with 0. `grid layout F` takes 0.1 s. With 5,000 of the
  last outputs it took 11 s. With none of them, but 19,999 unused inputs, it took about 80 s.
- One input and one output can be slow too. A chain of 4,999 steps such as `b1 = min(b0, 100000)`,
  each with its own number, and then 490 of those offsets, took 22 to 27 s.
- Real wave formulas were fine: 50 steps on a sea 1000 points wide took 7 s, and 60 were refused. So
  the owner may prefer just to correct README.md.

### For the owner to decide
- Nothing limits the memory for results that wait for a long delay, though README.md gives its cost.
  One cell with 100 outputs, and one more with `delay 1000000`, took 1.4 GB on 1,100,000 rows. A
  short trial takes little, so with a few thousand outputs it's only a long run that would run out.
  Should such a configuration get a warning, or be refused?
- If a grid that's piped into a ring meets a bad line, the ring joins the rows that it got. With
  samples `1`, `2`, `3`, `4o`, `5`, the second grid took 3 as the row before 1. The first reports the
  line, but the pipeline exits with 0, and `2> tmp/report` would hide the message. Should README.md
  advise `set -o pipefail` where it suggests piping?

### What I tried
- The whole report, on 14,720 random grids with periods up to 16, against my own model: usage,
  overflows, both kinds of pause and shortest delays, as well as values and ticks. Also `words` on
  each, with words in all three forms, and ports with names such as `phase` and `delay`. All agreed.
- 10,814 random files of 30 to 200 operations, with up to 30 inputs, numbers too large for a word,
  and unpiled offsets up to ±1000. None was refused or took 3 s, and all agreed with my evaluator on
  up to 150 rows.
- About 87,000 damaged or cut configurations, formulas and streams, with huge numbers, control
  characters and Unicode. None panicked or hung.
- A layout of 909,779 cells through `words` and `run`, which took 2.6 GB.
- Six long runs without `--ring`, against a build from before that ticket. The output was the same,
  and the times were within this machine's noise.
- Odd file names, a configuration from a pipe, samples from /proc, a folder, closed input, a removed
  working folder and an empty environment. Non-blocking pipes and sockets, a byte at a time, with
  the program stopped and continued. Interrupts while it waits for input.
