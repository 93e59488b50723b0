// Where a defect lies once its paper has been turned.
import server/scenarios { CommandResult }
import ../main { reeltrace }

with scenarios

test "two rewinds put a defect back, to the micrometre" {
  input = """
    reel R length 100.000001m width 1000mm
    defect D on R along 33.333333m..33.333334m across 0.001mm..0.002mm
    rewind R into A
    rewind A into B

    """
  stdout = """
    Roll B: 100.000001m long, 1000mm wide, made on line 4
      stretch  from core        reel  along reel       across reel  direction
      1        0m..100.000001m  R     0m..100.000001m  0mm..1000mm  as made
      defect  reel  from core               from outer end          across            extent  note
      D       R     33.333333m..33.333334m  66.666667m..66.666668m  0.001mm..0.002mm  whole

    """
  expect reeltrace("", input) == CommandResult { stdout }
}
