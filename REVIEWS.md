# Reviews

## 2027-01-08, of commit 3634082

I found no wrong value or tick from `grid` itself. There are three bugs around it.

### Bugs, worst first

**1. README.md's loop of 50 steps erases a sea that has a comment.**
- Input: the loop under "A periodic sea", with `# now before` as a first line above the five rows in
  tmp/sea. Or `cp examples/swell.txt tmp/sea`, since that file has comments too.
- Right answer: the same sea as without the comment, which ends as `-555 -396`, `-811 -806`,
  `-561 -842`, `-345 -438`, `-433 -161`. Comments aren't rows. Failing that, the loop should stop and
  leave the sea alone.
- What happened: after one step, tmp/sea is `50 #`, `500 0`, `700 400`, `250 800`, `-200 400`,
  ` -200`, so each point has its neighbor's past. After 50, every line is blank. Nothing is shown,
  the loop exits with 0, and tmp/report has an ordinary report. This is the recipe, not the program.

**2. A file of 115 operations is refused, though it piles no offset on another.**
- Input: `grid layout` on what this prints. Each offset is on an input.

      print("input", *(f"a{i} b{i}" for i in range(115)))
      for i in range(115): print(f"output y{i} = mac(a{i}[-1000], b{i}[-1000], a{i}[1000])")

- Right answer: a layout. The ticket on formulas says that a file of 200 operations is laid out, and
  the one exception that the owner granted, as NOTES.md has it, is for piled offsets.
- What happened: exit 1, `too large: the grid would have over 1000000 cells`. With 110 it runs. 199
  `mac`s on random offsets of 200 inputs are refused too. README.md does give the limit on cells,
  so the owner may prefer to widen the exception.

**3. Long piped rings that run at the same time sometimes get a false security warning.**
- Input: `seq 100000 | grid run --formulas F --ring 1`, eight at a time, 3,000 times in all. F has
  `input a` and outputs `a[-1]`, `a` and `a[1]`. They share a $TMPDIR that only I can write to.
- Right answer: every run's standard error has just the report, as when it runs alone.
- What happened: in 1 to 4 runs of the 3,000, the report came after `The folder "…/grid-spool" should
  be private, but it's a link or is owned by another user, in a folder that other users can write
  to, so it's denied. Choose another folder, or chown it.` None of that was so. The results were
  right and the exit code was 0. I didn't see it with two or four at a time.

### For the owner to decide
- A stream that's cut short looks complete, since its last line needs no line end. `400 500` cut to
  `400 5` is taken as a row, with exit 0. A ring then joins the wrong ends, so its first results are
  wrong too. Should a last line with no line end get a warning?
- If a file is overwritten in place during a run, the results mix its old and new rows, with exit 0.
  A ring notices only if its ends or its number of rows change, or a line goes bad. A run without
  `--ring` notices only if it finds the file shorter. Should any change stop the run?
- The temporary folder's name is fixed. A plain file or a dangling link named grid-spool makes every
  long piped ring exit with 2, and in a shared /tmp anyone could leave one. Setting TMPDIR or giving
  a file gets round it. Is that acceptable?

### What I tried
- About 20,000 random files of formulas against my own evaluator, with odd names, spacing and line
  ends, with and without a ring, and both directly and through `layout`. About 5,900 random grids
  against my own tick-by-tick model, with late samples, queues, delays and rings. All agreed.
- Rings from a file, a link, a named pipe, a terminal, a half-read standard input and another grid.
  Pipes on each side of the megabyte, and rows up to 90,000 wide. The edges of N, byte-order marks,
  lone CRs, the last tick, the largest grid, and output that's closed, full or added to the input.
- A file that's cut, replaced, removed, extended or overwritten during a run. Odd values of TMPDIR,
  a temporary file that can't grow, and up to 100 runs at once.
- Large formulas: 300,000 outputs, 999,999 inputs, 40 wide stencils in a ring of 10000, and 100 wave
  steps in one file. Each ran or was refused within about 5 s.
