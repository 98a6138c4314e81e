// Works out which notes are sung at the same time, once everyone has come in.
import ./dials { foot }
import ./draft { Draft }

// Another note that sounds with this one. `ticks` is for how long in each lap. A note is its own
// partner if two singers share it.
pub data Partner { key note: Int, ticks: Int = 0 }

// The partners of each note.
pub fn of(tune: Draft) -> List<List<Partner>> {
  lap = tune.lap()
  var sung_at = List.filled(lap, 0)
  for i, note in tune.notes {
    for tick in note.start..note.end() { sung_at[tick.floor_mod(lap)] = i }
  }

  var partners = List.filled(tune.notes.size, Map<Int, Partner>())
  for follower in 1..tune.dials.singers {
    for tick, ahead in sung_at {
      behind = sung_at[(tick - tune.dials.entry(follower)).floor_mod(lap)]
      partners[ahead].get_or_insert(behind, Partner { note: behind }).ticks += 1
      partners[behind].get_or_insert(ahead, Partner { note: ahead }).ticks += 1
    }
  }

  partners.map(found => found.values().sorted_by(partner => partner.note))
}

// Whether the leader is on one of these notes on some strong beat, and a follower is on the other.
pub spec fn are_partners(tune: Draft, one: Int, other: Int) -> Bool {
  opaque
  meet_before(tune, tune.feet(), one, other)
}

spec fn meet_before(tune: Draft, beats: Int, one: Int, other: Int) -> Bool {
  any beat in 0..beats { meet_among(tune, beat, tune.dials.singers, one, other) }
}

spec fn meet_among(tune: Draft, beat: Int, singers: Int, one: Int, other: Int) -> Bool {
  any follower in 1..singers { meet_on(tune, beat, follower, one, other) }
}

spec fn meet_on(tune: Draft, beat: Int, follower: Int, one: Int, other: Int) -> Bool {
  opaque
  (ahead, behind) = (beat * foot, beat * foot - tune.dials.entry(follower))
  (is_on(tune, one, ahead) and is_on(tune, other, behind))
    or (is_on(tune, other, ahead) and is_on(tune, one, behind))
}

spec fn is_on(tune: Draft, position: Int, tick: Int) -> Bool {
  note = tune.notes.get(position) else return false
  (tick - note.start).floor_mod(tune.lap()) < note.length
}

pub spec fn are_listed(tune: Draft, partners: [List<Int>]) -> Bool {
  partners.size == tune.notes.size and every one, met in partners {
    every other: Int { met.has(other) == are_partners(tune, one, other) }
  }
}

// For each note, the positions of those that it meets on a strong beat.
pub fn strong(tune: Draft) -> List<List<Int>> {
  claim are_listed(tune, result)

  var partners = List.filled(tune.notes.size, List<Int>())
  for beat in 0..tune.feet() {
    invariant partners.size == tune.notes.size and every one, met in partners {
      every other: Int { met.has(other) == meet_before(tune, beat, one, other) }
    }

    leading = notes_on(tune, beat * foot)
    for follower in 1..tune.dials.singers {
      invariant partners.size == tune.notes.size and every one, met in partners {
        every other: Int {
          met.has(other)
            == (meet_before(tune, beat, one, other) or meet_among(tune, beat, follower, one, other))
        }
      }

      following = notes_on(tune, beat * foot - tune.dials.entry(follower))
      introduce(edit partners, leading, following)
      introduce(edit partners, following, leading)
    }
  }

  partners.map(met => met.sorted())
}

fn notes_on(tune: Draft, tick: Int) -> List<Int> {
  claim every position: Int { result.has(position) == is_on(tune, position, tick) }

  var found = List<Int>()
  for position, note in tune.notes {
    if tune.sounds(note, tick) { found.push(position) }
  }

  found
}

fn introduce(edit partners: List<List<Int>>, hosts: [Int], guests: [Int]) {
  claim partners.size == old partners.size
  claim every one, met in partners {
    every other: Int {
      met.has(other) == ((old partners)[one].has(other) or (hosts.has(one) and guests.has(other)))
    }
  }

  for host in hosts {
    strangers = guests.filter(guest => not partners[host].has(guest))
    partners[host].append(strangers)
  }
}
