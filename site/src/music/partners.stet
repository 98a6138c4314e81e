// Works out which notes are sung at the same time, once everyone has come in.
import ./dials { Dials, foot }
import ./draft { Draft }
import ./pitch { Interval, Pitch }

// Another note that sounds with this one. `ticks` is for how long in each lap. A note is its own
// partner if two singers share it.
pub data Partner { key note: Int, ticks: Int = 0 }

// The partners of each note.
pub fn of(tune: Draft) -> List<List<Partner>> {
  lap = tune.lap()
  var note_at = List.filled(lap, 0)
  for i, note in tune.notes {
    for tick in note.start..note.end() { note_at[tick.floor_mod(lap)] = i }
  }

  var partners = List.filled(tune.notes.size, Map<Int, Partner>())
  for follower in 1..tune.dials.singers {
    for tick, ahead in note_at {
      behind = note_at[(tick - tune.dials.ticks_behind(follower)).floor_mod(lap)]
      partners[ahead].get_or_insert(behind, Partner { note: behind }).ticks += 1
      partners[behind].get_or_insert(ahead, Partner { note: ahead }).ticks += 1
    }
  }

  partners.map(found => found.values().sorted_by(partner => partner.note))
}

// A note's meeting with another `note` on a strong beat. Its own singer is `octaves_above` the
// other's, so two notes can meet in several ways as they pass from singer to singer.
pub data Meeting { note: Int, octaves_above: Int = 0 }

// The interval that's sung, if the two notes are written at these pitches.
pub fn Meeting.heard(self, own: Pitch, theirs: Pitch) -> Interval {
  pitch.interval(own + pitch.octave * @octaves_above, theirs)
}

pub fn Meeting.is_allowed(self, own: Pitch, theirs: Pitch, setting: Dials) -> Bool {
  setting.allowed.has(@heard(own, theirs))
}

fn octaves_between(setting: Dials, singer: Int, partner: Int) -> Int {
  setting.voice(singer).octave.shift - setting.voice(partner).octave.shift
}

// Whether on this strong beat a singer is on one of these notes, and their partner is on the other.
fn meet_on(tune: Draft, beat: Int, singer: Int, one: Int, partner: Int, other: Int) -> Bool {
  singer != partner
    and is_on(tune, one, beat * foot - tune.dials.ticks_behind(singer))
    and is_on(tune, other, beat * foot - tune.dials.ticks_behind(partner))
}

fn is_on(tune: Draft, position: Int, tick: Int) -> Bool {
  note = tune.notes.get(position) else return false
  (tick - note.start).floor_mod(tune.lap()) < note.length
}

spec fn has_meeting(tune: Draft, one: Int, meeting: Meeting) -> Bool {
  opaque
  meets_before(tune, tune.feet(), one, meeting)
}

spec fn meets_before(tune: Draft, beats: Int, one: Int, meeting: Meeting) -> Bool {
  any beat in 0..beats { meets_among(tune, beat, tune.dials.singers, one, meeting) }
}

spec fn meets_among(tune: Draft, beat: Int, singers: Int, one: Int, meeting: Meeting) -> Bool {
  any singer in 0..singers {
    meets_as(tune, beat, singer, tune.dials.singers, one, meeting)
  }
}

spec fn meets_as(
  tune: Draft,
  beat: Int,
  singer: Int,
  others: Int,
  one: Int,
  meeting: Meeting,
) -> Bool {
  any partner in 0..others {
    meet_on(tune, beat, singer, one, partner, meeting.note)
      and meeting.octaves_above == octaves_between(tune.dials, singer, partner)
  }
}

pub spec fn are_listed(tune: Draft, meetings: [List<Meeting>]) -> Bool {
  meetings.size == tune.notes.size and every one, met in meetings {
    every meeting: Meeting { met.has(meeting) == has_meeting(tune, one, meeting) }
  }
}

// Each note's meetings on strong beats.
pub fn strong(tune: Draft) -> List<List<Meeting>> {
  claim are_listed(tune, result)

  var meetings = List.filled(tune.notes.size, List<Meeting>())
  for beat in 0..tune.feet() {
    invariant meetings.size == tune.notes.size and every one, met in meetings {
      every meeting: Meeting { met.has(meeting) == meets_before(tune, beat, one, meeting) }
    }

    add_beat(edit meetings, tune, beat)
  }

  meetings.map(met => met.sorted_by(meeting => meeting.note))
}

fn add_beat(edit meetings: List<List<Meeting>>, tune: Draft, beat: Int) {
  spec singers = tune.dials.singers
  claim meetings.size == old meetings.size and every one, met in meetings {
    every meeting: Meeting {
      met.has(meeting)
        == ((old meetings)[one].has(meeting) or meets_among(tune, beat, singers, one, meeting))
    }
  }

  sounding = List.filled_by(
    tune.dials.singers,
    it => notes_on(tune, beat * foot - tune.dials.ticks_behind(it)),
  )
  for singer in 0..tune.dials.singers {
    invariant meetings.size == old meetings.size and every one, met in meetings {
      every meeting: Meeting {
        met.has(meeting)
          == ((old meetings)[one].has(meeting) or meets_among(tune, beat, singer, one, meeting))
      }
    }

    spec before = meetings
    for partner in 0..tune.dials.singers {
      invariant meetings.size == before.size and every one, met in meetings {
        every meeting: Meeting {
          met.has(meeting)
            == (before[one].has(meeting) or meets_as(tune, beat, singer, partner, one, meeting))
        }
      }

      if partner == singer { continue }
      octaves_above = octaves_between(tune.dials, singer, partner)
      introduce(edit meetings, sounding[singer], sounding[partner], octaves_above)
    }
  }
}

// Whether two singers have these notes on a strong beat, and really sing a forbidden interval.
pub spec fn clash(tune: Draft, one: Int, other: Int) -> Bool {
  opaque
  any beat in 0..tune.feet() {
    any singer in 0..tune.dials.singers {
      any partner in 0..tune.dials.singers {
        meet_on(tune, beat, singer, one, partner, other) and jar(tune, singer, one, partner, other)
      }
    }
  }
}

spec fn jar(tune: Draft, singer: Int, one: Int, partner: Int, other: Int) -> Bool {
  opaque
  setting = tune.dials
  own = tune.notes.get(one) else return false
  theirs = tune.notes.get(other) else return false
  not setting.allows(setting.sung(singer, own.pitch), setting.sung(partner, theirs.pitch))
}

pub fn is_clash(tune: Draft, meetings: [List<Meeting>], one: Int, other: Int) -> Bool {
  proved require are_listed(tune, meetings)
  require 0 <= one < tune.notes.size and 0 <= other < tune.notes.size
  claim result == clash(tune, one, other)

  (own, theirs) = (tune.notes[one].pitch, tune.notes[other].pitch)
  prove every meeting in meetings[one] {
    meeting.note != other or meeting.is_allowed(own, theirs, tune.dials) or clash(tune, one, other)
  } by {
    bad_meeting_is_clash(tune, one, meeting)
  }

  prove if clash(tune, one, other) {
    any meeting in meetings[one] {
      meeting.note == other and not meeting.is_allowed(own, theirs, tune.dials)
    }
  } by {
    clash_is_listed(tune, meetings, one, other)
  }

  meetings[one].any(it => it.note == other and not it.is_allowed(own, theirs, tune.dials))
}

proof fn bad_meeting_is_clash(tune: Draft, one: Int, meeting: Meeting) {
  require has_meeting(tune, one, meeting)
  require 0 <= one < tune.notes.size and 0 <= meeting.note < tune.notes.size
  claim meeting.is_allowed(tune.notes[one].pitch, tune.notes[meeting.note].pitch, tune.dials)
    or clash(tune, one, meeting.note)

  prove every singer in 0..tune.dials.singers {
    every partner in 0..tune.dials.singers {
      if meeting.octaves_above == octaves_between(tune.dials, singer, partner) {
        jar(tune, singer, one, partner, meeting.note)
          != meeting.is_allowed(tune.notes[one].pitch, tune.notes[meeting.note].pitch, tune.dials)
      }
    }
  }
}

proof fn clash_is_listed(tune: Draft, meetings: [List<Meeting>], one: Int, other: Int) {
  require are_listed(tune, meetings)
  require 0 <= one < tune.notes.size and 0 <= other < tune.notes.size
  claim if clash(tune, one, other) {
    any meeting in meetings[one] { is_bad(tune, one, other, meeting) }
  }

  prove every beat in 0..tune.feet() {
    every singer in 0..tune.dials.singers {
      every partner in 0..tune.dials.singers {
        if meet_on(tune, beat, singer, one, partner, other)
            and jar(tune, singer, one, partner, other) {
          any meeting in meetings[one] { is_bad(tune, one, other, meeting) }
        }
      }
    }
  } by {
    jar_is_listed(tune, meetings, beat, singer, one, partner, other)
  }
}

spec fn is_bad(tune: Draft, one: Int, other: Int, meeting: Meeting) -> Bool {
  require 0 <= one < tune.notes.size and 0 <= other < tune.notes.size

  meeting.note == other
    and not meeting.is_allowed(tune.notes[one].pitch, tune.notes[other].pitch, tune.dials)
}

proof fn jar_is_listed(
  tune: Draft,
  meetings: [List<Meeting>],
  beat: Int,
  singer: Int,
  one: Int,
  partner: Int,
  other: Int,
) {
  require are_listed(tune, meetings) and 0 <= beat < tune.feet()
  require 0 <= singer < tune.dials.singers and 0 <= partner < tune.dials.singers
  require meet_on(tune, beat, singer, one, partner, other)
    and jar(tune, singer, one, partner, other)
  claim any meeting in meetings[one] { is_bad(tune, one, other, meeting) }

  found = Meeting { note: other, octaves_above: octaves_between(tune.dials, singer, partner) }
  prove has_meeting(tune, one, found)
}

// Each two singers who have these notes on some strong beat, in the order of the notes.
pub fn singers_of(tune: Draft, one: Int, other: Int) -> List<(Int, Int)> {
  everyone = tune.dials.everyone()
  pairs = everyone.flat_map(singer => everyone.map(partner => (singer, partner)))
  beats = List.filled_by(tune.feet(), beat => beat)
  pairs.filter(
    ((singer, partner)) => beats.any(beat => meet_on(tune, beat, singer, one, partner, other))
  )
}

fn notes_on(tune: Draft, tick: Int) -> List<Int> {
  claim every position: Int { result.has(position) == is_on(tune, position, tick) }

  var found = List<Int>()
  for position, note in tune.notes {
    if tune.sounds(note, tick) { found.push(position) }
  }

  found
}

fn introduce(edit meetings: List<List<Meeting>>, hosts: [Int], guests: [Int], octaves_above: Int) {
  claim meetings.size == old meetings.size
  claim every one, met in meetings {
    every meeting: Meeting {
      met.has(meeting)
        == ((old meetings)[one].has(meeting)
          or (hosts.has(one)
            and guests.has(meeting.note)
            and meeting.octaves_above == octaves_above))
    }
  }

  offered = guests.map(note => Meeting { note, octaves_above })
  for host in hosts {
    strangers = offered.filter(meeting => not meetings[host].has(meeting))
    meetings[host].append(strangers)
  }
}
