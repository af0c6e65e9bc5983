// What the command prints for people to read.

import printf
import unicode
import ./config { Config }
import ./emulator { Emulator }
import ./engine { Usage }

// Each cell's words in the order of their rotation, as bits and as mnemonics.
pub fn words(config: Config) -> Text {
  var lines: List<List<Text>> = [["cell", "word", "bits", "meaning"]]
  for position, cell in config.cells {
    for i, word in cell.words {
      bits = "0x{word.encode().hex(8)}"
      lines.push(["{position.row} {position.column}", "{i}", bits, word.mnemonic()])
    }
  }

  unicode.format_table(lines, [])
}

// A run's ticks, each output's delay, and how each cell spent its cycles.
pub fn run(emulator: Emulator) -> Text { "{summary(emulator)}\n{cell_usage(emulator)}" }

fn summary(emulator: Emulator) -> Text {
  config = emulator.flow.config
  timeline = emulator.timeline
  cells = count_of(config.cells.size, "cell")
  var lines = "grid    {config.rows} x {config.columns}, with {cells} configured\n"
  lines.add("rows    {emulator.rows}, at {count_of(config.period, "cycle")} each\n")
  lines.add("ticks   {timeline.now}, of which {timeline.cycles} ran a cycle\n")
  lines.add("paused  {timeline.input_pauses} for input, {timeline.output_pauses} for output\n")
  for i, tap in emulator.flow.taps {
    name = printf.replace_control_chars(config.outputs[i].name)
    lines.add("delay   {count_of(tap.delay, "cycle")} to {name}\n")
  }

  lines
}

// Unlike `with_noun`, this puts no commas in the number.
fn count_of(count: Int, noun: Str) -> Text {
  if count == 1 { "1 {noun}" } else { "{count} {noun}s" }
}

fn cell_usage(emulator: Emulator) -> Text {
  config = emulator.flow.config
  cycles = F64(emulator.timeline.cycles)
  var lines: List<List<Text>> = [["cell", "computing", "routing", "idle", "overflows"]]
  var total = Usage {}
  cells = emulator.engine.usage().entry_list().sorted_by(cell => (cell.key.row, cell.key.column))
  for cell in cells {
    usage = cell.value
    lines.push(usage_line("{cell.key.row} {cell.key.column}", usage, cycles))
    total.computed += usage.computed
    total.routed += usage.routed
    total.overflowed += usage.overflowed
  }

  lines.push(usage_line("all", total, cycles * F64(config.rows * config.columns)))
  unicode.format_table(lines, [:left, :right, :right, :right, :right])
}

fn usage_line(label: Str, usage: Usage, cycles: F64) -> List<Text> {
  computing = share(usage.computed + usage.overflowed, cycles)
  routing = share(usage.routed, cycles)
  busy = share(usage.computed + usage.overflowed + usage.routed, cycles)
  [label, percent(computing), percent(routing), percent(1.0 - busy), "{usage.overflowed}"]
}

// An empty stream runs no cycles.
fn share(count: Int, cycles: F64) -> F64 {
  if count == 0 { 0.0 } else { F64(count) / cycles }
}

fn percent(fraction: F64) -> Text { "{(100.0 * fraction).to_fixed(1)}%" }
