// The round that's being worked on.
import ./music/dials { Dials }
import ./music/verse { Verse }
import ./search/edits

const first_verse = Verse.parse("""
  *Light the *lan-tern, *close the *door,
  *Leave your *boots up-*on the *floor.
  *Round the *ta-ble, *round the *song,
  *Ev-ery-*bod-y *sing a-*long!
  """) catch _ {
  panic("the first verse is well formed")
}

pub var title = "Light the Lantern"
pub var outcome = edits.compose(first_verse, Dials {}, 3)

pub live tune = @outcome.tune()

pub fn regrow() { @outcome = edits.regrow(@tune, Random.below(1_000_000_000)) }
