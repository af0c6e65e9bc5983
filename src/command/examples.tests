// The files in examples/, and the examples in README.md.

import server/scenarios { write_file }
import ../config
import ./helpers { expect_results, output_of, run_grid, wave, wave_formulas, with_tool }

const breaking: [u8] = embed "../../examples/breaking.grid"
const buoy: [u8] = embed "../../examples/buoy.grid"
const flux_formulas: [u8] = embed "../../examples/flux.formulas"

test "the wave example agrees with its formula" (points: List<(i16, i16)>) with scenarios {
  expected = List.filled_by(points.size, row => {
    if row == 0 or row == points.size - 1 { return "x\n" }
    (now, before) = points[row]
    curvature = Int(points[row - 1].0) - 2 * Int(now) + points[row + 1].0
    "{2 * Int(now) - before + (curvature + 2).floor_div(4)}\n"
  })

  samples = points.map(((now, before)) => "{now} {before}").join("\n")
  expect_results(wave, samples, expected.join(""))
}

test "the wave example loses only the points that lack a sample" with scenarios {
  samples = "0 0\n0 20\n100 230\n400 580@20\n700 640\n400 230\n100 x\n0 0\n0 0"
  expect_results(wave, samples, "x\n5\n20\n220\n610\n570\nx\n25\nx\n")
}

test "the wave formulas get a compact layout, which computes what the one by hand does" (
  points: List<(i16, i16)>,
) with scenarios {
  samples = points.map(((now, before)) => "{now} {before}").join("\n")
  with_tool(() => {
    write_file("by_hand", wave)
    write_file("formulas", wave_formulas)
    printed = output_of("layout formulas")
    grid = config.parse(printed)
    expect grid.rows * grid.columns * grid.period <= 200

    write_file("printed", printed)
    expect output_of("run printed", samples) == output_of("run by_hand", samples)
    expect output_of("words printed").contains("scale")
  })
}

test "the flux example gives the next sea as plain rows, or none after a typo" with scenarios {
  sea = "# now before\n   0    0\n400\t300\n\n 800  700 # the crest\n400@9 500\r\n-200 -100\n"
  with_tool(() => {
    next = run_grid(flux_formulas, sea, "--formulas --ring 1")
    expect next.exit_code == 0 and next.stdout == "50 0\n500 400\n700 800\n250 400\n-100 -200\n"

    typo = run_grid(flux_formulas, sea.replace("800", "8o0"), "--formulas --ring 1")
    expect typo.exit_code == 1 and typo.stdout == "" and typo.stderr.contains("line 5:")
  })
}

test "the flux example keeps a total that the wave formulas round up" with scenarios {
  sea = "2 2\n0 0\n0 0\n0 0\n"
  with_tool(() => {
    expect run_grid(flux_formulas, sea, "--formulas --ring 1").stdout == "1 2\n0 0\n0 0\n1 0\n"
    expect run_grid(wave_formulas, sea, "--formulas --ring 1").stdout == "1\n1\n0\n1\n"
  })
}

test "the breaking example limits a wave by the depth" with scenarios {
  samples = "1000 24576 5000\n1000 24576 1000\n1000 16384 x"
  expect_results(breaking, samples, "1500 0\n780 1\nx x\n")
}

test "the buoy example agrees with its formula, over several blocks" with scenarios {
  pushes = List.filled_by(600, t => if t % 50 == 0 { 1000 + t } else { 0 })
  var last = 0, earlier = 0, expected = ""
  for push in pushes {
    (last, earlier) = ((7 * last + 2).floor_div(4) + (4 - 7 * earlier).floor_div(8) + push, last)
    expected.add("{last}\n")
  }

  expect_results(buoy, pushes.map(push => "{push}").join("\n"), expected)
}

test "README.md's running total, whose inputs share a place" with scenarios {
  running_total = """
    grid 1 2 period 2
    input a west 0
    input b west 0 phase 1
    output total east 0 phase 1
    cell 0 0 start 0: pass west; mul self west
    cell 0 1 start 0: 0x25400000; hold
    """
  expect_results(running_total, "2 3\n4 5\nx 1\n1 1", "6\n26\nx\nx\n")
}
