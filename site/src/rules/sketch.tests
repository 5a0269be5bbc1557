import ./drawn_rigs { Tweak, rigs_with_scenes, tweaked }
import ./examples { Example }
import ./model
import ./report { diagnose }
import ./rig { Rig }

test "a sketch has the rig's wires, and the flaws that its report has" (
  example: Example,
  tweaks: List<Tweak>,
) {
  compare_with_report(tweaked(example, tweaks))
}

test "a sketch agrees with the report on any gear, in each scene" (seed: u32) {
  for rig in rigs_with_scenes(seed, 10) { compare_with_report(rig) }
}

fn compare_with_report(rig: Rig) {
  sketch = Sketch(rig.wires, rig.scenes)
  expect Set.of(sketch.wires()) == Set.of(rig.wires)
  for at, scene in rig.scenes {
    expect sketch.mutes(at) == scene.mutes
    compare_scene(
      rig,
      scene,
      sketch.flaws(Goals(rig)).filter(it => positions_in(it.scenes).has(at)),
    )
  }
}

fn compare_scene(rig: Rig, scene: Scene, flaws: [Flaw]) {
  (report, heard) = (diagnose(rig, scene), model.as_heard(rig, scene))
  expect flaws.any(flaw => flaw.kind == :feedback)
    == (report.feedback.size + report.muted_loops.size > 0)
  for hearing in report.hearings {
    (id, listener) = (hearing.id, hearing.listener)
    to = pin_of(:listener(listener))
    kinds = flaws.filter(flaw => flaw.from == id and flaw.to == to).map(flaw => flaw.kind)
    expect kinds.has(:missing) == hearing.has(:silence)

    // Unlike the report, a sketch also counts a voice that only crosses a cable on its way round a
    // loop. That does no harm, since the search cuts every loop before it puts up with any flaw.
    is_late = hearing.sound.kind == :voice and listener == :you and model.cables(rig).any(cable => {
      model.leads_to(heard, :sound(id), cable) and model.leads_to(heard, cable, :listener(:you))
    })

    expect kinds.has(:echo) == is_late
    expect (kinds.has(:unwanted) or kinds.has(:echo))
      == (hearing.has(:leak)
        or hearing.has(:private_leak)
        or hearing.has(:muted_leak)
        or hearing.has(:echo)
        or is_late and report.howls(id, listener))
    if report.feedback.is_empty() { expect kinds.has(:doubled) == hearing.has(:twice) }
  }
}
