import ./examples { Example }
import ./test_rigs { Tweak, tweaked }
import ./report { diagnose }

test "a sketch has the rig's wires, and the flaws that its report has" (
  example: Example,
  tweaks: List<Tweak>,
) {
  rig = tweaked(example, tweaks)
  sketch = Sketch(rig.wires)
  expect Set.of(sketch.wires()) == Set.of(rig.wires)

  report = diagnose(rig)
  flaws = sketch.flaws(rig.gear)
  expect flaws.any(flaw => flaw.kind == :feedback) == (report.feedback.size > 0)
  for hearing in report.hearings {
    to = pin_of(:listener(hearing.listener))
    kinds = flaws.filter(flaw => flaw.from == hearing.id and flaw.to == to).map(flaw => flaw.kind)
    expect kinds.has(:missing) == hearing.has(:silence)
    expect (kinds.has(:unwanted) or kinds.has(:echo))
      == (hearing.has(:leak) or hearing.has(:private_leak) or hearing.has(:echo))
    if report.feedback.is_empty() { expect kinds.has(:doubled) == hearing.has(:twice) }
  }
}
