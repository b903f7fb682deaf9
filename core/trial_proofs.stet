// Why a Trial's rounds are those of the Scene that it is at. None of this runs.

part of trial

// Playing a round.

// The round has just the turns that the scene gives next.
spec fn Trial.comes_next(self, round: Round) -> Bool {
  round.after.phase == rounds.phase_after(@controllers, @state.phase) and every scene: Scene {
    if @is_at(scene) {
      rounds.after_turns(scene.state, scene.seats()) == Progress {
        state: State { ..round.after, phase: @state.phase },
        events: round.events,
        cuts: round.cuts,
      }
    }
  }
}

proof fn the_seats_agree(trial: Trial, views: Map<Text, World>) {
  require every name: Text { views.get(name) == trial.outdated.get(name)?.world }
  claim every scene: Scene {
    if trial.is_at(scene) {
      identical(
        scene.seats(),
        trial.controllers.map(controller => Seat {
          controller,
          has_turn: is_due(controller, trial.state.phase),
          view: views.get(controller.name),
          crashes_after: trial.crashing.get(controller.name),
        }),
      )
    }
  }
}

proof fn a_disturbance_is_ahead(trial: Trial) {
  claim every scene: Scene {
    if trial.is_at(scene) { trial.is_disturbed() == (scene.calm_from > trial.log.size) }
  }
}

proof fn the_due_crashes_happen(trial: Trial, round: Round) {
  require not trial.is_oversized(), trial.comes_next(round)
  claim every scene: Scene {
    if trial.is_at(scene) {
      scene.after_round() is some(next) and next.is_on_schedule() and every name: Text {
        round.cuts.any(cut => cut.controller == name)
          == (scene.dooms.get(name)?.round == trial.log.size + 1)
      }
    }
  } by {
    meaning.a_round_keeps_the_schedule(scene)
  }
}

spec fn are_a_round_older(
  views: Map<Text, OutdatedView>,
  earlier: Map<Text, OutdatedView>,
) -> Bool {
  every name: Text {
    if earlier.get(name) is some(view) and view.rounds_left > 1 {
      views.get(name) is some(now)
        and now.world == view.world
        and now.rounds_left == view.rounds_left - 1
    } else {
      not views.has(name)
    }
  }
}

// The later trial has the round, and what is left of the earlier one's views and crashes.
spec fn Trial.follows(self, earlier: Trial, round: Round) -> Bool {
  identical(@controllers, earlier.controllers)
    and @max_value_size == earlier.max_value_size
    and @is_oversized()
      == size_limit.has_oversized_value(round.events, round.after.memories, @max_value_size)
    and @state == round.after
    and @log == earlier.log + [round.events]
    and @crashes
      == earlier.crashes + round.cuts.map(cut => Crash {
        round: earlier.log.size + 1,
        controller: cut.controller,
        made: cut.made,
        lost: cut.lost,
      })
    and @disturbed_rounds
      == (if earlier.is_disturbed() { @log.size } else { earlier.disturbed_rounds })
    and are_a_round_older(@outdated, earlier.outdated)
    and every name: Text {
      @crashing.get(name)
        == if round.cuts.any(cut => cut.controller == name) {
          none
        } else {
          earlier.crashing.get(name)
        }
    }
}

proof fn the_scene_moves_on(earlier: Trial, round: Round, later: Trial) {
  require not earlier.is_oversized(), earlier.comes_next(round), later.follows(earlier, round)
  claim every scene: Scene {
    if earlier.is_at(scene) { later.is_at(scene.after_round()) }
  } by {
    a_disturbance_is_ahead(earlier)
    the_due_crashes_happen(earlier, round)
    if scene.after_round() is some(next) {
      prove every name: Text { later.outdated.get(name)?.world == next.outdated_view(name) }
      prove every name, view in later.outdated {
        next.freezes.get(name)?.until == later.log.size + view.rounds_left
      }

      prove every name: Text { later.crashing.get(name) == next.due_crash(name) }
    }
  }
}

proof fn no_round_is_left_to_play(start: Trial, trial: Trial, played: Size, count: Size) {
  require trial.is_oversized(), played <= count
  require every scene: Scene {
    if start.is_at(scene) { trial.is_at(scene.after_rounds(played)) }
  }

  claim every scene: Scene {
    if start.is_at(scene) { trial.is_at(scene.after_rounds(count)) }
  }
}

// Settling.

// Since the start, it has played some of the rounds that were still disturbed, and no others.
spec fn Trial.is_waiting_since(self, start: Trial) -> Bool {
  every scene: Scene {
    if start.is_at(scene) {
      @is_at(scene.after_rounds(@log.size - scene.log.size))
        and scene.log.size <= @log.size <= max(scene.calm_from, scene.log.size)
    }
  }
}

// It has played all of them.
spec fn Trial.has_waited_since(self, start: Trial) -> Bool {
  every scene: Scene {
    if start.is_at(scene) { @is_at(scene.after_rounds(scene.calm_from - scene.log.size)) }
  }
}

proof fn the_wait_is_over(start: Trial, trial: Trial) {
  require trial.is_waiting_since(start), trial.is_oversized() or not trial.is_disturbed()
  claim trial.has_waited_since(start)

  prove every scene: Scene {
    if start.is_at(scene) {
      trial.is_at(scene.after_rounds(scene.calm_from - scene.log.size))
    }
  } by {
    meaning.nothing_follows(
      scene,
      trial.log.size - scene.log.size,
      scene.calm_from - scene.log.size,
    )
  }
}

proof fn nothing_is_left_to_settle(start: Trial, waited: Trial) {
  require waited.has_waited_since(start), waited.is_oversized()
  claim every scene: Scene {
    if start.is_at(scene) {
      scene.after_settling(waited.max_rounds) is some(end)
        and waited.is_at(end)
        and not end.is_decided
    }
  } by {
    if scene.after_rounds(scene.calm_from - scene.log.size) is some(calm) {
      meaning.nothing_follows(
        calm,
        0,
        settling.rounds_to_verdict(calm.controllers, calm.state, waited.max_rounds),
      )
    }
  }
}

// Nothing is disturbed any more, so the scene plays the same rounds as the settling did.
proof fn the_scene_settles_alike(start: Trial, waited: Trial, ending: Settling) {
  require waited.has_waited_since(start), not waited.is_oversized(), not waited.is_disturbed()
  require settling.settle(
    waited.controllers, waited.state, waited.max_rounds, waited.max_value_size,
  ) == ending
  claim every scene: Scene {
    if start.is_at(scene) {
      scene.after_settling(waited.max_rounds) is some(end)
        and scene.after_rounds(scene.calm_from - scene.log.size) is some(calm)
        and waited.is_at(calm)
        and end.is_on_schedule()
        and identical(end, Scene {
          ..calm,
          state: ending.last,
          log: calm.log + ending.log,
          is_decided: ending.verdict is :settled(_) | :endless(_),
          is_oversized: ending.verdict is :oversized(_),
        })
    }
  } by {
    if scene.after_rounds(scene.calm_from - scene.log.size) is some(calm) {
      // This isn't needed, but makes the proof quicker and steadier.
      prove waited.is_at(calm) and every name: Text { calm.due_crash(name) is none }
      meaning.left_alone(calm, ending.log, ending.last)
      meaning.nothing_follows(
        calm,
        ending.log.size,
        settling.rounds_to_verdict(calm.controllers, calm.state, waited.max_rounds),
      )
    }
  }
}
