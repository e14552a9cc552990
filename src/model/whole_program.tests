// Tests the whole program against a model. Three devices edit at random, and seldom sync. The model
// records what each of them meant, and after every edit, the server has to agree.
import random
import /src/helpers { Desk }
import /src/stamps { Device }
import /src/views
import ./applying
import ./checks
import ./drawing
import ./model { Action, Change, Model }
import ./replica { Replica }
import ./screen { Screen }

fn check_random_run(seed: u64, steps: Int, favorites: [Action]) {
  var rng = random.new(seed), model = Model {}, desk = Desk.new(), watcher = Replica {}
  var screens = List.filled_by(3, device => Screen { device })
  actions = Action.all[..] + favorites
  for step in 0..steps {
    model.step = step
    device = rng.below(3)
    name = Device("device-{device}")
    edit screen = screens[device]
    if step % 25 == 0 { desk.restart() }
    expect desk.state.admit(name, screen.replica.revision)
    if rng.below([1, 5, 12][device]) == 0 {
      screen.sync(desk.state, model, step)
      expect screen.replica == watcher
    }

    action = actions[rng.below(actions.size)]
    drawn = drawing.draw(edit rng, model, screen, action) else continue
    if applying.refusal(model, screen, drawn.change) is some(expected) {
      desk.submit(name, screen.replica.revision, drawn.change) catch reason {
        expect reason == expected
        continue
      }

      panic("that should have been refused")
    }

    desk.submit(name, screen.replica.revision, drawn.change)
    applying.apply(edit model, edit screen, drawn)
    model.record(Change { step, revision: desk.state.revision, device, action })

    // The watcher is only sent what changed, so this also finds an update that's left out.
    watcher.catch_up(desk.state)
    checks.check_notes(model, watcher)
    checks.check_titles(model, copy desk, name, screen)
    for id, view in watcher.notes { expect view == views.note_view(desk.state.collection, id) }
    if step % 40 == 20 { checks.check_history(model, desk) }
  }

  checks.check_history(model, desk)
}

test "links, texts, embeds, backlinks and history are what their authors meant" (seed: u64) {
  set_time_limit(120s)
  check_random_run(seed, 130, [:create, :rename, :insert, :insert, :rewrite, :rewrite, :rewrite])
}

test "links, texts and history are what their authors meant when notes keep being put back" (
  seed: u64,
) {
  set_time_limit(120s)
  check_random_run(seed, 130, List.filled(6, Action.revert) + [:insert, :move, :rewrite, :rewrite])
}
