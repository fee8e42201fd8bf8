import ../testing/outlines { outline_of }

type Event = change | update | replacement | step(Direction)

// Outlines are told apart by their limits, and apps are just numbers.
data State { limit: Int, apps: Int }

fn outline_with(limit: Int) -> Outline { outline_of([:set_shelf_limit(limit)]) }

// The plain version is a list of steps, with the states on each side of them.
data Recorded { before: State, after: State, is_update: Bool }

test "Undo and Redo go through edits and updates in order, but no update from before a replacement" (
  events: [Event],
) {
  var timeline = Timeline<Int>.new(), state = State { limit: 1, apps: 0 }
  var done = List<Recorded>(), undone = List<Recorded>()
  for at, event in events[..min(events.size, 200)] {
    (before, fresh) = (copy state, at + 2)
    now = outline_with(state.limit)
    match event {
      :change | :update => {
        state = State { limit: fresh, apps: if event == :update { fresh } else { state.apps } }
        if event == :update {
          timeline.record_update(now, before.apps)
        } else {
          timeline.record_edit(now)
        }

        done.push(Recorded { before, after: state, is_update: event == :update })
        undone.clear()
      }
      :replacement => {
        state.apps = fresh
        timeline.forget_updates()
        (done, undone) = (edits_at_the_end(done), edits_at_the_end(undone))
      }
      :step(direction) => {
        found = timeline.next_step(direction, now)
        popped = if direction == :back { done.pop() } else { undone.pop() }
        expect (found is none) == (popped is none)
        recorded = popped else continue
        wanted = if direction == :back { recorded.before } else { recorded.after }
        state = State {
          limit: wanted.limit,
          apps: if recorded.is_update { wanted.apps } else { state.apps },
        }

        expect found == Step {
          outline: outline_with(state.limit),
          apps: if recorded.is_update { state.apps } else { none },
        }

        timeline.take_step(direction, now, if recorded.is_update { before.apps } else { none })
        if direction == :back { undone.push(recorded) } else { done.push(recorded) }
      }
    }
  }
}

fn edits_at_the_end(steps: [Recorded]) -> List<Recorded> {
  steps[(steps.find_last_where(it => it.is_update) else -1) + 1..]
}
