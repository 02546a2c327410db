// Drawn answers to review sheets.
import sim
import server/scenarios
import ../model { ReadSheet }
import ../steps { with_server }
import ./drawer { Drawer }
import ./scene { Scene }

with scenarios

test "sheets are the model's, and an answer acts as single decisions do" (seed: sim.Seed) {
  set_time_limit(5m)
  with_server(() => {
    var drawer = Drawer.for_sheets(seed), scene = Scene.with_feeds(edit drawer)
    var sheets = List<ReadSheet>()
    for _ in 0..6 {
      seen = scene.read_sheet(edit drawer)
      if drawer.one_in(3) { scene.take_step(drawer.sheet_change(scene.model)) }
      scene.take_step(drawer.answer(scene.model, seen))
      sheets.append([seen, scene.read_sheet(edit drawer)])
      for _ in 0..2 { scene.take_step(drawer.sheet_change(scene.model)) }
    }

    expect scene.read_catalog() == scene.model.catalog()
    expect sheets.all(a => sheets.all(b => (a.hash == b.hash) == (a.contents == b.contents)))
  })
}

test "answers and changes that are sent at once act as if they came in some order" (
  seed: sim.Seed,
) {
  set_time_limit(5m)
  with_server(() => {
    var drawer = Drawer.for_sheets(seed), scene = Scene.with_feeds(edit drawer)
    for _ in 0..3 {
      seen = scene.read_sheet(edit drawer)
      steps = [
        drawer.answer(scene.model, seen),
        drawer.answer(scene.model, seen),
        drawer.feed(scene.model),
        drawer.room_step(scene.model),
      ]

      calls = scene.send_at_once(steps, edit drawer)
      scene.explain(calls, scene.read_catalog())
    }
  })
}
