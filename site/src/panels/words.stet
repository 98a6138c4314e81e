// The panel for the title, the verse and its stresses.
import icons { Icon }
import widgets/menus
import ../player
import ../song
import ../studio

pub view WordsPanel() {
  <section class="panel words" aria-label="Words">
    <header>
      <h2>"Words"</h2>
      <menus.Menu class="ghost small">
        view label() { "Examples" <Icon name={icons.chevron_down}/> }
        for example in song.examples {
          <menus.MenuItem
            on.click={
              player.stop()
              studio.open(example.song())
            }
          >
            {example.title}
          </menus.MenuItem>
        }
      </menus.Menu>
    </header>
    <label>
      "Title"
      <input
        maxlength={song.longest_title}
        value={studio.current.title}
        on.input={studio.rename(value)}
      />
    </label>
    <label>
      "Verse"
      <textarea
        rows="4"
        spellcheck="false"
        aria-describedby="verse-help"
        aria-invalid={studio.advice is not none}
        value={studio.typed}
        on.input={studio.type_verse(value, event.selection.map(range => range.1) else value.size)}
        on.paste={if event.selection is some((from, to)) { studio.paste_over(value[from..to]) }}
        on.blur={studio.end_burst()}
      ></textarea>
    </label>
    if studio.advice is some(advice) {
      <p id="verse-help" class="alert danger" role="alert">
        "{advice} Until then, the score keeps its last verse."
      </p>
    } else {
      <p id="verse-help" class="hint">
        "Write your own, with hy-phens be-tween syl-la-bles. Put a * on each stressed one, or tap it here:"
      </p>
      <Syllables/>
    }
  </section>
}

view Syllables() {
  live words = studio.tune.verse

  <div class="syllables" role="group" aria-label="Stressed syllables">
    for row, line in @words.lines() key row {
      <div>
        for i in line {
          syllable = @words.syllables[i]
          <button
            class="plain syllable"
            class.joined={syllable.after == :hyphen}
            aria-pressed={syllable.is_stressed}
            on.click={studio.flip_stress(i)}
          >
            {syllable.text}
            for singer, position in player.notes key singer {
              if position == i { <span class="marker singer-{singer}"></span> }
            }
          </button>
        }
      </div>
    }
  </div>
  <p class="hint tally">
    "{@words.syllables.size.with_noun("syllable", "syllables")} in {studio.tune.bars.with_noun("bar", "bars")}"
  </p>
}
