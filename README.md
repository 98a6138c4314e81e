# A Round for Us

A web page that grows a melody for your own verse, so that it harmonizes with itself when two to four singers start it a few bars apart. It sings the round on synthesized vowels, and draws it as a circular score.

It's written in Stet, whose pages are experimental. This one has been tried only in Chromium.

    stet run --watch    # serves the page, with Node 22.15 or later
    stet release        # writes the site to site/dist; its sound needs https or localhost
    stet prove --thorough && stet test --thorough --scripts

## Making a round

1. **Type a verse** of up to 80 syllables, with hyphens between them and a star on each stressed one: `*Light the *lan-tern`. You can also tap a syllable to stress it. Four lines of four stresses work well.
2. **Set the dials:** how many sing, their gap and range, the intervals that they may form, and the tune's key, time and character. Turning a dial straight back brings the tune back.
3. **Press Sing.** Mute a singer to take that part yourself.
4. **Lock what you like, and Regrow the rest.** Tap a bar's number to lock the bar. Drag a note, or pick it and press Higher or Lower, to lock it where you want it. The notes in its way then move.
5. **Keep it** as a printout, an SVG score, a WAV recording, a link, or in this browser's songbook.

The score reads clockwise from the colored 1. Higher notes are further out, and a note's ribbon shows how long it lasts. Each singer begins when the first one reaches their number.

Where the brief is silent, the page decides as follows.

- The strong beats are the first and third of 4/4, the first of 3/4, and the first and fourth of 6/8. A note that's held over one counts.
- An interval is measured up from the lower note, and whole octaves are ignored, so a tenth is a third.
- A lock holds its exact pitch, even in a new key or outside a new range. It holds its rhythm too, unless the time or the words change. It goes if its syllable is deleted.
- A tune that still fits stays when you change the singers, gap, range, intervals or tempo. The exception is turning a dial straight back to where it has rested, which brings back the tune that it had there. Undo then returns the one that gave way.
- While the search is stuck, only the locked notes show, and nothing can be sung or exported.
- The song is saved as you go. Each tab has its own, and the next visit opens the one that changed last. Opening a link first puts your own song in the songbook.
- Vowels are guessed from English spelling, and are sometimes wrong.

## The rules, and how they're kept

The search only proposes a tune. It becomes a `Round`, which is all that the choir can sing, by passing the check in `site/src/music/round.stet`. So the first two rules are checked on every search, and that check is proved to accept exactly the tunes that keep them.

| Rule | Proved | Only tested |
|-|-|-|
| Every syllable gets exactly one note, within the range. | A round has as many notes as syllables, all in range, and they fill the circle with no gap or overlap. | Reading the typed verse, and putting its stresses on strong beats. |
| Notes that sound together on strong beats form only the allowed intervals, even as the tune wraps. | In a round, this holds for every pair of singers, however many times they go round. | Naming the interval between two pitches, and which beats each time signature makes strong. |
| If the search gives up, it keeps the locks and points to the troublesome bars. | Regrowing or turning a dial keeps every lock at its pitch, whether or not the search gives up. Moving or locking some notes keeps the other locks. Regrowing a finished round never ends stuck. | That the bars are the right ones. That it names at least one is checked on every call. That a lock keeps its rhythm, and follows its syllable through a change of words. |

The search has a budget, so it can give up on a round that's possible. Tests compare it with trying every tune, on small cases.

Everything else is only tested: that the tunes are singable, the drawing, the controls, saving, and the sound, which the tests check by measuring the pitches in its samples. No test judges whether the voices are pleasant.

## The code

In site/src, `music/` has the rules, `search/` finds tunes, and `singing/` makes the sound. `studio.stet` holds the song and its history. `score/` and `panels/` draw the page, and `keeping/` saves and exports.

The page uses Stet's look, icons, menus, toasts, tooltips, shortcuts, range slider and undo. It leaves out dialogs, since each change can be undone, and tabs, since all the dials fit beside the score. The songbook is a shelf of pictures with nothing to sort, so it isn't a data table.
