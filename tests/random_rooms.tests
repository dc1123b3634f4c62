// Sets the room at random between changes, and checks everything after each (subject.tests).

import random
import ./generators { pick, random_steps, small_steps }
import ./steps { CopyStep, Step }
import ./subject { Subject }

// Before each step, adds just the tables that it lacks, unless that passes `most_room`. After it,
// asks for a room at or beside one of the limits, and sometimes copies a range over itself.
fn check_rooms(seed: u32, steps: [Step], most_room: Size) {
  var rng = random.new(u64(seed) + (1 << 34))
  var subject = Subject.new(rng.between(1, most_room), edit rng)
  for step in steps {
    _ = step.on_model(subject.model, subject.max_tables) catch refusal {
      if refusal is :out_of_tables(short_by) and subject.max_tables + short_by <= most_room {
        subject.set_room(subject.max_tables + short_by)
      }
    }

    subject.change(step)
    limits = [
      subject.table.used_tables(),
      subject.least_room(),
      subject.max_tables,
      rng.below(most_room),
    ]
    room = max(pick(edit rng, limits) + pick(edit rng, [0, 0, 1, -1]), 0)
    subject.set_room(room)
    if rng.chance(0.2) {
      source = copy subject
      subject.change(Step { ..step, action: :unmap })
      limit = step.action.most_permissions()
      subject.copy_from(source, CopyStep { range: step.range, origin: step.range.start, limit })
    }

    subject.check(step.range, step.range, edit rng)
  }
}

test "as its room changes, it agrees with the model" (seed: u32) {
  set_time_limit(120s)
  check_rooms(seed, random_steps(seed, 30), 16)
}

test "as its room changes, changes of a few pages agree with the model" (seed: u32) {
  set_time_limit(120s)
  check_rooms(seed, small_steps(seed, 40), 12)
}

test "as its room changes by gigabytes of small pages, it agrees with the model" {
  set_time_limit(120s)
  seed = u32(each(1..=4))
  check_rooms(seed, random_steps(seed, 20), 1100)
}
