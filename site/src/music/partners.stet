// Works out which notes are sung at the same time, once everyone has come in.
import ./dials { foot }
import ./draft { Draft }

// Another note that sounds with this one. `ticks` is for how long in each lap, and `is_strong` says
// whether that includes a strong beat. A note is its own partner if two singers share it.
pub data Partner { key note: Int, ticks: Int = 0, is_strong: Bool = false }

// The partners of each note.
pub fn of(tune: Draft) -> List<List<Partner>> {
  lap = tune.lap()
  var sung_at = List.filled(lap, 0)
  for i, note in tune.notes {
    for tick in note.start..note.end() { sung_at[tick.floor_mod(lap)] = i }
  }

  var partners = List.filled(tune.notes.size, Map<Int, Partner>())
  for follower in 1..tune.dials.singers {
    for tick, ahead in sung_at {
      behind = sung_at[(tick - tune.dials.entry(follower)).floor_mod(lap)]
      meet(edit partners[ahead], behind, tick)
      meet(edit partners[behind], ahead, tick)
    }
  }

  partners.map(found => found.values().sorted_by(partner => partner.note))
}

fn meet(edit partners: Map<Int, Partner>, note: Int, tick: Int) {
  edit partner = partners.get_or_insert(note, Partner { note })
  partner.ticks += 1
  if tick % foot == 0 { partner.is_strong = true }
}

// For each note, the positions of those that it meets on a strong beat.
pub fn strong(tune: Draft) -> List<List<Int>> {
  of(tune).map(all => all.filter(it => it.is_strong).map(it => it.note))
}
