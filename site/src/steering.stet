// The shortest way to steer Noor from her topic to some lines.
import ./conversation { panel_count }
import ./gestures { Gesture }
import ./meanings { Meaning, Topic }
import ./noor

pub spec fn gets_across(topic: Topic, run: [Gesture], lines: [Meaning]) -> Bool {
  every line in lines { noor.understand(topic, run).has(line) }
}

// A shortest run of gestures in which she understands all the lines, in any order. It's none if
// that would take more panels than a spacewalk has.
pub fn shortest_run(topic: Topic, lines: [Meaning]) -> List<Gesture>? {
  claim if result is some(run) { run.size <= panel_count and gets_across(topic, run, lines) }
  claim every other: List<Gesture> {
    if other.size <= panel_count and gets_across(topic, other, lines) {
      result is some(run) and run.size <= other.size
    }
  }

  start = Progress { topic, unheard: lines }
  prove every run: List<Gesture> {
    gets_across(topic, run, lines) == after_run(start, run).unheard.is_empty()
  } by {
    follows_noor(start, run)
  }

  var reached = Map<Progress, List<Gesture>>()
  reached[start] = []
  for length in 0..panel_count + 1 {
    invariant has_every_run(reached, start, length)
    invariant every other: List<Gesture> {
      other.size >= length or not after_run(start, other).unheard.is_empty()
    }

    for progress, run in reached {
      if progress.unheard.is_empty() { return run }
    }

    reached = one_gesture_on(reached)
  }

  none
}

// All that matters about a run so far, so the search keeps only one run for each.
data Progress { topic: Topic, unheard: List<Meaning> }

fn Progress.after(self, gesture: Gesture) -> Progress {
  meaning = noor.reading(gesture, @topic)
  Progress { topic: meaning.topic, unheard: @unheard.filter(line => line != meaning) }
}

spec fn after_run(start: Progress, run: [Gesture]) -> Progress {
  last = run.last() else return start
  after_run(start, run[..run.size - 1]).after(last)
}

// The search's idea of a run is Noor's own.
proof fn follows_noor(start: Progress, run: [Gesture]) {
  spec understood = noor.understand(start.topic, run)
  claim after_run(start, run).topic == noor.topic_before(run.size, start.topic, understood)
  claim every line: Meaning {
    after_run(start, run).unheard.has(line)
      == (start.unheard.has(line) and not understood.has(line))
  }

  decreases run.size

  if run.size > 0 {
    earlier = run[..run.size - 1]
    follows_noor(start, earlier)
    prove every i in 0..earlier.size {
      understood[i] == noor.understand(start.topic, earlier)[i]
    } by {
      noor.earlier_panels_stand(start.topic, run, earlier, i)
    }
  }
}

// Wherever a run of this length leads, the map has one that leads there.
spec fn has_every_run(reached: Map<Progress, List<Gesture>>, start: Progress, length: Int) -> Bool {
  (every progress, run in reached { run.size == length and after_run(start, run) == progress })
    and every run: List<Gesture> { run.size != length or reached.has(after_run(start, run)) }
}

fn one_gesture_on(reached: Map<Progress, List<Gesture>>) -> Map<Progress, List<Gesture>> {
  claim every progress, _ in reached {
    every gesture: Gesture { result.has(progress.after(gesture)) }
  }

  claim every next, longer in result {
    any progress, run in reached {
      any gesture: Gesture {
        next == progress.after(gesture) and longer == run + [gesture]
      }
    }
  }

  var further = Map<Progress, List<Gesture>>()
  for progress, run in reached {
    invariant every earlier, _ in reached {
      _rest.has(earlier) or every gesture: Gesture { further.has(earlier.after(gesture)) }
    }

    spec before = further
    for at, gesture in Gesture.all {
      invariant every known, _ in before { further.has(known) }
      invariant every tried in Gesture.all[..at] { further.has(progress.after(tried)) }

      next = progress.after(gesture)
      if not further.has(next) { further[next] = run + [gesture] }
    }
  }

  further
}
