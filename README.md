# A Round for Us

A round is a song in which everyone sings the same tune, but each starts a few bars after the one before. This web page makes one for your family's own words. It searches for a tune that harmonizes with itself for two to four singers, sings it on synthesized vowels, and draws it as a circular score.

The page is written in Stet, whose pages are experimental. It has been tried only in Chromium.

## Starting the page

You need Stet, and Node 22.15 or later. Type this in the project's folder, and then open http://127.0.0.1:8080 in a browser.

    stet run --watch

To put the page on the web, use `stet release`, which writes the site to site/dist. Its sound works only over https or on localhost.

## Making a round

A first visit opens on a song called Light the Lantern. If you see another, choose Examples and then Light the Lantern. These steps make it into a round of your own.

1. Change the title to `Rain on the Roof`.
2. Select all of the verse, and paste this over it. A hyphen goes between two syllables of a word, and a star goes on each syllable that's stressed.

   ```
   *Rain is *fall-ing *on our *roof
   *Gran-ny *calls it *wa-ter-*proof
   *Drip and *drop and *drip a-*gain
   *Fetch the *mop and *count to *ten
   ```

   The page says "28 syllables in 8 bars", and the new words go round the score. They have the same pattern as the old ones, so the tune stays, and it begins F♯ D E D.
3. Beside How many, press 2. The middle of the score now says "2 singers, 2 bars apart".
4. Press Sing to hear the round, and Stop when you've heard enough. To take a part yourself, mute its singer with one of the colored numbers beside that button.
5. Tap the small 1 in the score's inner ring, which locks the first bar. Then press Regrow. The tune still begins F♯ D E D, and the page chooses the other notes afresh, so they differ from one try to the next.
6. Press Keep, and then Download the score. You get a picture called Rain-on-the-Roof.svg.

Read the score clockwise from the colored 1. Higher notes are further out, and a note's ribbon shows how long it lasts. Each singer begins when the first one reaches their number.

Your own verse can have up to 80 syllables, and four lines of four stresses work well. You can also tap a syllable to stress it. From there, you can do any of these, and Undo takes back a change that you don't like.

- Set how far apart the singers start, the range that they share, the intervals that they may form, and the tune's key, time and character.
- Under Voices, give any singer a name, and a range and an octave of their own.
- Drag a note, or pick it and press Higher or Lower, to lock it where you want it. The notes in its way then move.
- Press Tune up or Tune down to move the whole tune.
- Keep the round as a printout, an SVG score, a WAV recording or a link, or in this browser's songbook.

If the page can't find a tune, it keeps your locks, marks the troublesome bars in red, and says what to try.

## What is proved, and what is only tested

When something is proved, Stet has shown that it holds for every song. When it's only tested, it has been tried on examples.

These things are proved:

- Every tune is checked before it can be sung. One that passes has a note for each syllable, and every singer can reach every note. On the strong beats, the singers form only the intervals that you allow, however many times they go round.
- A locked note keeps its pitch when you regrow the tune, change a setting or tap a stress, even if the search gives up. It also keeps its pitch if you type new words with as many syllables on each line.
- Regrow always leaves you a working round if you had one.
- Moving the tune shifts every note alike.
- If the search gives up, it names the bar of every locked note that's out of someone's reach or clashes with another.
- A saved or shared song opens with the same locked notes, so long as its words read back the same.
- The synthesized singers aim at the score's notes, and the last chord that's worked out for them has only allowed intervals.

These things are only tested:

- The page splits your verse into the right syllables, reads it back after saving, and puts its stresses on strong beats.
- The search finds a tune, and the tune is singable. It can give up on a round that's possible.
- Each button and key makes the right change, and Undo and Redo retrace your changes.
- All that's drawn, printed, downloaded or heard is right.

No test judges whether the voices are pleasant. [The proofs in detail](#the-proofs-in-detail) says just where each proof stops. This command checks all the proofs and tests, which takes about ten minutes and needs Chromium.

    stet prove --thorough && stet test --thorough --scripts

## The rules

SPEC.md is the owner's brief. These rules say what the page does where the brief is silent. They use a few words in a fixed way:

- A *lock* holds a note, so that the search can't change it.
- A song is *finished* if its tune works as a round, and *stuck* if the search has given up.
- A *dial* is a setting in the Singers, Voices, Harmony or Tune panel, apart from a name.
- The *written* tune is the one on the score. A singer may *sing* it in another octave, and can *reach* a note if what they'd sing is in their range.
- A *step* is what one press of Undo takes back.

### The verse

- A verse has up to 80 syllables, of up to 14 characters each.
- The hyphen U+2010, the non-breaking hyphen and the soft hyphen split syllables as "-" does. An en dash, an em dash or an ellipsis (…) between two syllables of a line ends a word, and is printed with the syllable before it. Other punctuation splits nothing, so `day/night` and `wait...the` each get one note.

### Harmony and the search

- The strong beats are the first and third of 4/4, the first of 3/4, and the first and fourth of 6/8. A note that's held over one counts.
- An interval is measured up from the lower note, and whole octaves are ignored, so a tenth is a third.
- There are twelve keys, and in minor, D♭ and A♭ are called C♯ and G♯. A key's notes are spelled as its signature has them, so F♯ major has E♯, and E♭ minor has C♭.
- While a song is stuck, only the locked notes show, and nothing can be sung or exported. A Regrow that still finds no round is as if it hadn't been pressed.

### Locks

- A lock holds its exact pitch, even in a new key or outside a new range, unless the whole tune is moved. It holds its rhythm too, unless the time or the words change.
- Locking a bar also locks a note that's held into it. Unlocking the bar leaves that note to the bar where it starts, unless it's the only one.

### Typing in the verse

A *burst* is a spell of typing or pasting in one place, and is one step. It ends when you type in another place, wipe out or paste over several syllables at once, or leave the field. The verse's *shape* is its number of lines, and the number of syllables on each. What happens to the locks depends on how the verse compares with the one from before the burst.

- If it has the same shape, every lock stays at its position, whatever the spelling. If the stresses are the same too, a finished tune stays whole, rhythm included.
- Otherwise each lock follows its syllable, which is found by the caret and its spelling. A syllable that's typed over another takes its lock. So a wholly new verse doesn't clear the locks, and Unlock all is the way to do that.
- A lock goes if its syllable is deleted, but it can return until another control is used. It does so if the syllable is retyped, or if other words fill the gap and give the verse its old shape. A line that's cut and pasted elsewhere counts as deleted, and may lose its locks.

### Singers and their voices

- The score and the locks hold the written tune, which stays within G2–A5. The score's "Start on", and the hum of a picked note, are as written. Ranges and intervals apply to what's really sung, and a note moves only where everyone can reach it.
- A singer with their own range sings the tune as written, an octave lower or an octave higher. The others sing it as written, in the shared range, which limits only them.
- Each singer's range is a dial, of which Shared is one setting, and their octave is another dial. The presets Children, Mixed and Deep always give them a range of their own.
- When a singer's own range is set, the page tries their present octave, as written, lower and higher, and picks the first that keeps the tune. That includes a tune that a stuck song is holding on to. Failing that, it picks the one that leaves the most written pitches within everyone's reach, in the key or not, with ties in that order.
- A name has up to 12 characters, where an emoji or a letter with its accents is one. A name of only spaces is none. Names never change the tune.
- Singers who are dropped by How many keep their names and voices, but limit nothing and aren't listed.

### Turning a dial

A dial is turned *straight back* when it returns to a setting where you left it earlier, and you've changed nothing else in between. Touching a note's head in between means that it wasn't turned straight back.

- Turning a dial straight back brings back the tune that it had there, even if the present one still fits. Undo then returns the one that gave way. For a singer's range, it restores their octave too, and sliding straight back to the shared range returns the singer to that.
- Apart from that, a tune that still fits stays when you change the singers, gap, ranges, octaves, intervals or tempo.
- In a drag of a range, only where the thumb is picked up and let go count. The score follows it, keeping the tune from the pickup wherever that fits, but nothing on the way is saved or becomes a step. Each press of an arrow key lets the thumb go.

### Moving the tune

- Tune up and Tune down move a finished tune, its locks and its key by a semitone, as one step. A move out of anyone's reach, or beyond G2–A5, is refused with the reason.
- When a series of changes to ranges, voices or How many has replaced a finished tune or left it stuck, Keep my tune offers the tune from before the series. It's offered by the smallest move that makes it a round for the singers as they now are, and taking it is one step. A series that begins while the song is stuck counts from its first finished tune.
- Typing a name leaves that offer, and so does a press that changes nothing, such as a Regrow that stays stuck. Any other change to the song, Undo, Redo or a reload ends it.

### Undo and the keyboard

- Undo has 200 steps. In the middle of a drag of a range, it takes back just the drag.
- The keys for Undo and Redo do just what those buttons do, in the verse, the title and a name too. They leave the focus where it is, unless they take away the singer whose name has it. In a field, Ctrl+Y also redoes, and the browser's own Undo is the page's.
- A key that regrows, sings or locks, such as R or S, acts once for each press. The keys for Undo, Redo and moving a note repeat while they're held.

### The score

These hold on the page, in the printout and in the SVG score.

- Round the circle, each syllable is nearer to its own note than to any other, and overlaps no other. On the page, tapping it picks that note.
- The words go along the circle where they fit, and otherwise point outward. They're never smaller than the notes' letters. A word on a very quick note may stand further out, and so does a number that shares its place with another. The paper grows to hold them, so no verse is too crowded, but a crowded score shows and prints smaller.
- Once a singer who isn't dropped has a name or a voice, a list under the score gives each one's number, name and first sung note. While the song is stuck, that note shows only if it's locked.
- If anyone waits a whole verse or more, directions under the score say on which of the first singer's times round each of the others comes in, and at which syllable.

### The recording, and ending together

- In the recording nobody drops out. The earlier singers keep going round until the last singer reaches the verse's last syllable for the second time. Then everyone holds the note that they're on, in their own octave, for two bars. They all stop at once, and the echo has a second to die away. Sing still goes round until it's stopped.
- There's one exception. A last syllable that's off the strong beat, as in `*ring-ing`, can come with a chord that has a forbidden interval. Held for two bars, it would sound on strong beats, which the brief forbids. Just then, everyone sings on to the next strong beat, which is the first of the last singer's third time round, and holds that chord instead, even if it's on the verse's first word.
- A hold is one unbroken sound. Someone who's partway through a note carries it on, with no dip or breath. A vowel that glides, as in "sky", stays open and closes at the very end.
- Under the directions for coming in, the printout says which syllable to listen for before the hold, and then gives each singer's name or number, syllable and sung pitch. A song that isn't finished has no directions for ending.
- Each request for a recording gives its own file, in the order asked, of the song as it was at that press. The page shows that it's making one until the last has arrived or failed. A failure names its file, stays until it's dismissed, and doesn't stop the rest.

### Saving

- The song is saved as you go, even while its verse is too long to set. Each tab has its own, and the next visit opens the one that changed last.
- Your song goes in the songbook before another replaces it, whether that's a link, an example, a round from the songbook or another tab's.
- A song, round or link that an earlier version saved with `sky—the` on one note stays so until someone types in its verse. Then the syllable splits, and its first piece keeps any lock, unless the verse is left with the same shape, when every lock stays at its position. Words that were saved as too long to set also wait for typing.

### Limits

- Punctuation that stands alone and blank lines may be dropped, and `--` is one hyphen.
- Vowels are guessed from English spelling, and are sometimes wrong.
- The words' widths are guessed generously, but an unusually wide font could still make two touch.
- On a phone, a scroll that starts on a slider can set it. Undo takes that back.
- A song that's removed from the songbook can be put back for only 10 seconds.

## The proofs in detail

The search only proposes a tune. Before it can be sung, it has to pass the check in `site/src/music/round.stet`, which makes it a *round*. So the first two rules below are checked on every search, and the check is proved to pass only tunes that keep them. That it refuses no good harmony is only tested.

Three gaps apply to all the rules:

- The proofs are about the changes to a song, and what the singers aim to sing. That each control makes the right change, that Undo and Redo retrace the history, and all that's drawn, printed or heard, are only tested.
- The proofs about typing compare the song with how it was when the burst of typing began. Where a burst ends is only tested.
- The proofs don't rule out a panic, which is an error that undoes that one click.

| Rule | Proved | Only tested |
|-|-|-|
| Every syllable gets exactly one note, within the singers' ranges. | A round has as many notes as syllables, and they fill the circle with no gap or overlap. Every singer can reach each one, in their own octave. | Splitting the typed verse into syllables, and putting its stresses on strong beats. |
| Notes that sound together on strong beats form only the allowed intervals. | This holds for what every pair of singers really sings, however many times they go round. Each interval has the right name for its semitones. | Which beats are strong in each time signature. |
| The controls keep the locks, even if the search gives up. | A lock keeps its pitch, start and length through Regrow, the dials, a change of voice, name or title, and moving or locking other notes. Changing the time or tapping a stress is proved to keep just its pitch. | Nothing beyond the gaps above. |
| A locked bar is locked all through. | In a finished round, tapping an open bar locks every note that's heard in it, at the pitch that shows, and changes no other lock. A bar counts as locked only if all those notes are. | Which notes a second tap frees. |
| A lock follows its syllable. | The syllables before and after an edit keep their locks, at the same pitches. Among repeated words, that's proved only for adding or removing syllables at the caret. | Which lock goes where inside the edit, when a deleted lock returns, reading the caret, and old verses with two syllables on one note. |
| New words of the same shape never move or lose a lock. | With as many syllables on each line, each lock keeps its position and pitch. With the same stresses too, a finished tune stays whole, rhythm included. | Sorting the syllables into lines. |
| A saved song keeps its locks. | What's saved or put in a link opens with the same dials and voices, and each lock at its pitch, start and length. A finished round opens note for note. All this supposes that the verse reads back the same. | That the verse does read back. Also the title, the names, older versions' songs, a verse that's too long to set, the browser's storage and the songbook. |
| Changing the singers, gap, ranges, octaves, intervals or tempo doesn't lose a tune that fits. | The tune stays, unless a dial is turned straight back. Then its earlier tune returns, and one Undo brings back the other. A range that a drag only passes changes neither the song nor its history. Key, Time, Leaps and Bounce aren't covered, since they regrow the tune. | Telling when a slider is let go. |
| Regrow never leaves a finished round stuck. | It always gives a finished round, though that may be the same one. | That it finds a new tune. |
| A Regrow that stays stuck costs nothing. | The song, its history and the offer of Keep my tune are just as they were. | That other presses which change nothing in sight leave them too. |
| A singer's new range keeps the tune if it can. | When the page chooses their octave, it picks one that keeps the tune, if any does. | The order in which octaves are tried, the choice when none keeps the tune, and restoring the octave on turning back. |
| Moving a tune shifts every note alike. | Every note and the key move by the same number of semitones. The rhythm, which notes are locked, the words and the other dials stay, and one Undo takes it back. A finished tune's move is refused only if the result wouldn't be a round, and then nothing changes. | That only someone's reach or G2–A5 can stop a move, and the reason that's given. |
| Keep my tune offers the smallest move that works. | Once the tune that the page remembers is replaced or stuck, there's an offer whenever some move makes it a round for the present singers, and it's the smallest such move. Taking it keeps the same notes locked and moves them all alike, and one Undo takes it back. | Which tune the page remembers, and what ends the offer. |
| If the search gives up, it points to the troublesome bars. | It names just the bars where the notes that it blames start. It blames every lock that's out of someone's reach or clashes with another lock, and never gives those reasons falsely. That it names at least one bar is checked on every call. | That it gives up only after failing to find a harmony, that it names every place where it failed, and which notes it blames there. These are tested by trying every tune on small cases. Also the singers and pitches in the advice. |
| The choir sings the score. | No singer has a note before their entry. From then on each aims at the score's pitch, in their own octave and range, until the recording's last chord. | That they can be heard, in tune and in time, which is tested by measuring the sound. Also muting. |
| The paper brings each singer in when the choir does. | The time round and the place in the tune that are worked out for a singer add up to the very moment of their first note. | That the number is drawn at that place, and the wording of the directions. |
| The recording ends together, on a held chord. | The ending that's worked out has only allowed intervals. It begins as the last singer reaches the last syllable for the second time, or on the next strong beat if that chord would clash. By then everyone has reached that syllable twice. A choir that's given this ending holds those notes for two bars with no dip, and stops at one moment. | That the recording sings this ending and the printout gives it, and that every round can be recorded. Also a hold's vowel, that it has no fresh start, and the file's length. |

The search has a budget of guesses, so it can give up on a round that's possible. It solves each group of notes that meet on strong beats by itself. Until the budget runs out, it's proved to miss no way of fitting the key's notes to such a group.

Everything else is only tested, such as that the tunes are singable, how notes are spelled, where the words stand, that Undo's keys and buttons agree, and the downloads.

## The code

It's all in site/src. The page starts at `app.stet`, and each other file begins by saying what it's for.

| Where | What it does |
|-|-|
| `music/` | It has the rules of a round, its rhythm and its ending. `verse.stet` reads a verse, `following.stet` follows syllables through an edit, and `joined.stet` explains the old verses that have two syllables on one note. |
| `search/` | It finds, mends and moves tunes. |
| `session.stet` | It says what each control does to the song and its history. `studio.stet` holds the page's session, and supplies the seeds for its searches. |
| `runs/` | A *run* is a stretch of changes to one control. This has what each kind remembers, with typing in `typing.stet` and turning a dial in `turning.stet`. |
| `singing/` | It makes the sound. |
| `score/` | It draws the score and what goes under it. `lettering.stet` places the words, by the guesses in `widths.stet`, and `sheet.stet` lays out a downloaded score. |
| `panels/` | It draws the controls, with a file for each panel. |
| `keeping/` | It saves, shares and exports. |

In the code, `written` and `sung` mean what they do in the rules. A `Voice` is a singer's own range and octave, and a `Synthesizer` makes their sound. An `Arrival` is when a singer comes in, and their `entry` is the colored number that marks it.

A file's tests are beside it, in a .tests file of the same name, or at its end if they're few. `helpers.tests` builds verses and tunes for them, and `page_helpers.tests` uses the page and reads it back.

The page uses Stet's look, icons, menus, tabs, toasts, tooltips, shortcuts, range slider and undo. It leaves out dialogs, since each change to a song can be undone. A refused move isn't a toast, which would cover its button, and nor is the notice of a recording, which has to last just as long as the work. The songbook is a shelf of pictures, and the list of singers, the directions for coming in and the printout's last chord are captions of up to four names. None has anything to sort, so none is a data table.
