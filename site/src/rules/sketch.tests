import ./examples { Example }
import ./model
import ./test_rigs { Tweak, first_report, random_rigs, tweaked }
import ./rig { Rig }

test "a sketch has the rig's wires, and the flaws that its report has" (
  example: Example,
  tweaks: List<Tweak>,
) {
  compare_with_report(tweaked(example, tweaks))
}

test "a sketch agrees with the report on any gear" (seed: u32) {
  for rig in random_rigs(seed, 10) { compare_with_report(rig) }
}

fn compare_with_report(rig: Rig) {
  sketch = Sketch(rig.wires)
  expect Set.of(sketch.wires()) == Set.of(rig.wires)

  report = first_report(rig)
  flaws = sketch.flaws(rig.gear, rig.scenes[0])
  expect flaws.any(flaw => flaw.kind == :feedback) == (report.feedback.size > 0)
  for hearing in report.hearings {
    (id, listener) = (hearing.id, hearing.listener)
    to = pin_of(:listener(listener))
    kinds = flaws.filter(flaw => flaw.from == id and flaw.to == to).map(flaw => flaw.kind)
    expect kinds.has(:missing) == hearing.has(:silence)

    // Unlike the report, a sketch also counts a voice that only crosses a cable on its way round a
    // loop. That does no harm, since the search cuts every loop before it puts up with any flaw.
    is_late = hearing.sound.kind == :voice and listener == :you and model.cables(rig).any(cable => {
      model.leads_to(rig, :sound(id), cable) and model.leads_to(rig, cable, :listener(:you))
    })

    expect kinds.has(:echo) == is_late
    expect (kinds.has(:unwanted) or kinds.has(:echo))
      == (hearing.has(:leak)
        or hearing.has(:private_leak)
        or hearing.has(:echo)
        or is_late and report.howls(id, listener))
    if report.feedback.is_empty() { expect kinds.has(:doubled) == hearing.has(:twice) }
  }
}
