# Notes

## Rules that must always hold
1. A value moves at most one cell in a cycle.
2. A result is valid only when all the operands that it needs are valid, and a valid result is
   never a number that wrapped around.
3. When an input is late or an output is full, the whole grid pauses, and nothing is lost or
   duplicated: whatever delays I declare, I get exactly one row of results for each row of samples,
   with the same values however the grid pauses.
4. Apart from pauses, every result leaves exactly the reported delay after its row began, and that's
   the declared one if I gave one.
5. A cell does what its binary word says, and a word that means nothing is refused.
6. The configuration and the options bound the memory, however long the stream is.
7. A layout computes exactly my formulas: row n of the results has each output's value at row n, and
   is invalid just where the formulas say, however the grid pauses.
8. Whatever `layout` prints is an ordinary configuration, which `run` and `words` accept.
9. With `--ring`, each of my rows gets just the results, values and ticks alike, that it would get
   if I had added the ring's rows by hand. The added rows' results are never printed.
10. README.md's loop, run as it's shown, never loses my sea, and keeps the total height when both
    columns begin with the same total and no value is invalid.

## Other rules

### Configurations
- Row 0 is on the north edge, and column 0 on the west edge.
- An unconfigured cell reads as invalid, and so does an edge with no input in that phase.
- Port names are unique. Two inputs may share a place only in different phases.
- A grid needs an input and an output, and an output that no input reaches is refused, even if it
  declares a delay.
- Only an output can declare a delay. Both `run` and `words` refuse one that's too short, and name
  the output and its shortest delay in that phase.

### Pauses and the report
- Every declared input is required, so the grid waits for a late sample even if no cell needs it.
- A result can be read from its queue in the tick after it leaves, and its place is free in the
  tick that it's read.
- A tick that lacks both a sample and room counts as a pause for input.
- After the last row, the grid runs on in whole rotations. An empty stream runs none.
- Every count in the report is plain digits, with no commas.

### Lines
- A configuration, a file of formulas or a stream may begin with one byte-order mark, which is no
  part of its first line. A mark among the samples is a mistake.
- In all three, a comment is a mistake if anything but white space comes anywhere after a CR in it.
  That's reported ahead of any other mistake in the line, even its length, so long as it's within
  the part that fits.
- To keep memory fixed, a line of samples may have 65,536 bytes, and 64 more for each input.
- A configuration or a file of formulas that isn't UTF-8 can't be read (exit 2).

### Runs that stop early
- A bad line ends the stream, and there's no report. The rows before it get their results, except
  in a ring, which has run none yet, and so reports the line ahead of a run that lasts too long.
- A run that would last over 10^18 ticks stops with an error.
- A read that fails stops the run at once, with exit 2, so the rows that are still in the grid get
  no results.
- A ring stops with exit 2 if its temporary file can't be written. So it does if its file of samples
  changes between the two readings, so that the added rows no longer fit, and then any results that
  it has printed may be wrong.
- Runs that share a temporary folder each print what they would alone, and the last one removes it,
  even if it fails. One that's another user's is waited for, for about a second, and then refused.
  If a run is killed just as it has the folder, that user's next long piped ring removes it.

### Formulas
- White space may come between any two parts, as in `a [ - 1 ]`. A number may have leading zeros,
  but no `+` before it, even as an offset. Only a name takes an offset, and only one.
- An output mentions an input even if `select` always passes over it, as in `select(1, 5, a)`.
- A step on numbers alone is worked out beforehand. If it overflows it's invalid, and no mistake.
- A name has no cell if it's only a number or some row of an input, or if no output needs it. Names
  for the same step share a cell.
- An output that uses only earlier rows gets one more `select`, which passes over the first input,
  since no delay may be shorter than the shortest route. Its cell has the output's name, and it
  counts toward the limit on operations.
- A file that has too many bytes or cells, or no output, is refused with no line number.
