# A Round for Us

A web page that grows a melody for your own verse, so that it harmonizes with itself when two to four singers start it a few bars apart. It sings the round on synthesized vowels, and draws it as a circular score.

It's written in Stet, whose pages are experimental. This one has been tried only in Chromium.

    stet run --watch    # serves the page, with Node 22.15 or later
    stet release        # writes the site to site/dist; its sound needs https or localhost
    stet prove --thorough && stet test --thorough --scripts

## Making a round

1. **Type a verse** of up to 80 syllables, with hyphens between them and a star on each stressed one: `*Light the *lan-tern`. You can also tap a syllable to stress it. Four lines of four stresses work well.
2. **Set the dials:** how many sing, their gap and shared range, the intervals that they may form, and the tune's key, time and character. Under Voices, give any singer a name, and a range and octave of their own. Turning a dial straight back brings the tune back.
3. **Press Sing.** Mute a singer to take that part yourself.
4. **Lock what you like, and Regrow the rest.** Tap a bar's number to lock the bar. Drag a note, or pick it and press Higher or Lower, to lock it where you want it. The notes in its way then move. Tune up and Tune down move the whole tune.
5. **Keep it** as a printout, an SVG score, a WAV recording, a link, or in this browser's songbook.

The score reads clockwise from the colored 1. Higher notes are further out, and a note's ribbon shows how long it lasts. Each singer begins when the first one reaches their number. If anyone waits a whole verse or more, the page, the SVG score and the printout say under the score on which of the first singer's times round each of the others comes in, and at which syllable.

Round the circle, each syllable is nearer to its own note than to any other, and overlaps no other. Tapping it picks that note. The words run along the circle where they fit, and otherwise point outward. They're never smaller than the notes' letters. A word on a very quick note may stand further out, and so does a number that shares its place with another. The paper grows to hold them, so no verse within the limits of 80 syllables and 14 characters to a syllable is too crowded, but a crowded score shows and prints smaller. The words' widths are guessed generously, so an unusually wide font could still make two touch.

### Voices, and moving the tune

- The score and the locks hold the written tune, which stays within G2–A5. A singer with their own range sings it as written, an octave lower or an octave higher. The others sing it as written, in the shared range, which limits only them. The score's "Start on", and the hum of a picked note, are as written. Ranges and intervals apply to what's really sung, and a note moves only where everyone can reach it.
- When a singer's own range is set, the page tries their present octave, as written, lower and higher, and picks the first that keeps the tune. That includes a tune that a stuck search is holding on to. Failing that, it picks the one that leaves the most written pitches within everyone's reach, in the key or not, with ties in that order.
- Each singer's range is a dial, of which Shared is one setting, and their octave is another. Turning the range straight back restores the octave too, and sliding it straight back to the shared range returns the singer to that. A preset always gives them their own.
- A name has up to 12 characters, where an emoji or a letter with its accents is one. A name of only spaces is none. Names never change the tune.
- Singers who are dropped by How many keep their names and voices, but limit nothing and aren't listed. Once one of the rest has a name or a voice, the page, the printout and the SVG score list each one's number, name and first sung note. While the search is stuck, that note shows only if it's locked.
- Tune up and Tune down move a finished tune, its locks and its key by a semitone, as one Undo step. A move out of anyone's reach, or beyond G2–A5, is refused with the reason.
- When a run of changes to ranges, voices or How many has replaced a finished tune or left it stuck, Keep my tune offers the tune from before the run, by the smallest move that makes it a round for the singers as they now are. A run that begins while the search is stuck counts from its first finished tune. Taking the offer is one Undo step. Typing a name leaves the offer, and so does a press that changes nothing, such as a Regrow that stays stuck. Any other change to the song, Undo, Redo or a reload ends it.
- There are twelve keys, and in minor, D♭ and A♭ are called C♯ and G♯. A key's notes are spelled as its signature has them, so F♯ major has E♯, and E♭ minor has C♭.

### Ending together

- In the recording nobody drops out. The earlier singers keep going round until the last singer reaches the verse's last syllable for the second time. Then everyone holds the note that they're on, in their own octave, for two bars. They all stop at once, and the echo has a second to die away. Sing still goes round until it's stopped.
- There's one exception. A last syllable that's off the strong beat, as in `*ring-ing`, can come with a chord that has a forbidden interval. Held for two bars, it would sound on strong beats, which the brief forbids. Just then, everyone sings on to the next strong beat, which is the first of the last singer's third time round, and holds that chord instead, even if it's on the verse's first word.
- A hold is one unbroken sound. Someone who's partway through a note carries it on, with no dip or breath. A vowel that glides, as in "sky", stays open and closes at the very end.
- Under the directions for coming in, the printout gives the cue, and then each singer's name or number, syllable and sung pitch. A song that isn't finished has no such directions.

### Where the brief is silent

- The strong beats are the first and third of 4/4, the first of 3/4, and the first and fourth of 6/8. A note that's held over one counts.
- An interval is measured up from the lower note, and whole octaves are ignored, so a tenth is a third.
- The hyphen U+2010, the non-breaking hyphen and the soft hyphen split syllables as "-" does. An en dash, an em dash or an ellipsis (…) between two syllables of a line ends a word, and is printed with the syllable before it. Other punctuation splits nothing, so `day/night` and `wait...the` each get one note.
- A song, round or link that an earlier version saved with `sky—the` on one note stays so until someone types in its verse. Then the syllable splits, and its first piece keeps any lock, unless each line is left with as many notes as it had, when every lock stays at its position. Words that were saved as too long to set also wait for typing.
- A lock holds its exact pitch, even in a new key or outside a new range, unless the whole tune is moved. It holds its rhythm too, unless the time or the words change. It goes if its syllable is deleted.
- Locking a bar also locks a note that's held into it. Unlocking the bar leaves that note to the bar where it starts, unless it's the only one.
- If a paste or a burst of typing leaves as many lines as before, and as many syllables on each, every lock stays at its position, whatever the spelling. If the stresses are the same too, a finished tune stays whole, rhythm included.
- Otherwise syllables are followed by the caret and their spelling, from the verse as it was before the burst. One that's typed over another takes its lock. A deleted one's lock waits until another control is used. It returns if the syllable is retyped, or if other words fill the gap and give the verse its old shape.
- A wholly new verse doesn't clear the locks. Unlock all does that. A line that's cut and pasted elsewhere counts as deleted, and may lose its locks.
- A burst is one step for Undo, which has 200. It ends when you type in another place, wipe out or paste over several syllables at once, or leave the field.
- A tune that still fits stays when you change the singers, gap, ranges, octaves, intervals or tempo. The exception is turning a dial straight back to where it has rested, which brings back the tune that it had there. Undo then returns the one that gave way.
- In a drag of a range, only where the thumb is picked up and let go count. The score follows it, keeping the tune from the pickup wherever that fits, but nothing on the way is saved or becomes a step. Undo in the middle of a drag takes back just the drag. An arrow key lets the thumb go at each step.
- The keys for Undo and Redo do just what those buttons do, in the verse, the title and a name too, and leave the focus where it is, unless they take away the singer whose name has it. In a field, Ctrl+Y also redoes, and the browser's own Undo is the page's.
- A key that regrows, sings or locks, such as R or S, acts once for each press. The keys for Undo, Redo and moving a note repeat while they're held.
- While the search is stuck, only the locked notes show, and nothing can be sung or exported. A Regrow that still finds no round is as if it hadn't been pressed.
- Each request for a recording gives its own file, in the order asked, of the song as it was at that press. The page shows that it's making one until the last has arrived or failed. A failure names its file, stays until it's dismissed, and doesn't stop the rest.
- The song is saved as you go, even while its verse is too long to set. Each tab has its own, and the next visit opens the one that changed last. Your song goes in the songbook before another replaces it, whether that's a link, an example, a round from the songbook or another tab's.
- Vowels are guessed from English spelling, and are sometimes wrong.

### Limits

- Punctuation that stands alone and blank lines may be dropped, and `--` is one hyphen.
- On a phone, a scroll that starts on a slider can set it. Undo takes that back.
- A song that's removed from the songbook can be put back for only 10 seconds.
- Touching a note's head between two turns of a dial means that it wasn't turned straight back.

## The rules, and how they're kept

The search only proposes a tune. Before it can be sung, it has to pass the check in `site/src/music/round.stet`, which makes it a *round*. So the first two rules below are checked on every search, and the check is proved to pass only tunes that keep them. That it refuses no good harmony is only tested.

Three gaps apply to all the rules:

- The proofs are about the changes to a song, and what the singers aim to sing. That each control makes the right change, that Undo and Redo retrace the history, and all that's drawn, printed or heard, are only tested.
- The proofs about typing compare the song with how it was when the burst of typing began. Where a burst ends is only tested.
- The proofs don't rule out a panic, which is an error that undoes that one click.

| Rule | Proved | Only tested |
|-|-|-|
| Every syllable gets exactly one note, within the singers' ranges. | A round has as many notes as syllables, and they fill the circle with no gap or overlap. Every singer can reach each one, in their own octave. | Splitting the typed verse into syllables, and putting its stresses on strong beats. |
| Notes that sound together on strong beats form only the allowed intervals. | This holds for what every pair of singers really sings, however many times they go round. Each interval has the right name for its semitones. | Which beats are strong in each time signature. |
| The controls keep the locks, even if the search gives up. | A lock keeps its pitch, start and length through Regrow, the dials, a change of voice, name or title, and moving or locking other notes. Changing the time or tapping a stress is proved to keep just its pitch. | Nothing beyond the gaps above. |
| A locked bar is locked all through. | In a finished round, tapping an open bar locks every note that's heard in it, at the pitch that shows, and changes no other lock. A bar counts as locked only if all those notes are. | Which notes a second tap frees. |
| A lock follows its syllable. | The syllables before and after an edit keep their locks, at the same pitches. Among repeated words, that's proved only for adding or removing syllables at the caret. | Which lock goes where inside the edit, when a deleted lock returns, reading the caret, and old verses with two syllables on one note. |
| New words of the same shape never move or lose a lock. | With as many syllables on each line, each lock keeps its position and pitch. With the same stresses too, a finished tune stays whole, rhythm included. | Sorting the syllables into lines. |
| A saved song keeps its locks. | What's saved or put in a link opens with the same dials and voices, and each lock at its pitch, start and length. A finished round opens note for note. All this supposes that the verse reads back the same. | That the verse does read back. Also the title, the names, older versions' songs, a verse that's too long to set, the browser's storage and the songbook. |
| Changing the singers, gap, ranges, octaves, intervals or tempo doesn't lose a tune that fits. | The tune stays, unless a dial is turned straight back. Then its earlier tune returns, and one Undo brings back the other. A range that a drag only passes changes neither the song nor its history. Key, Time, Leaps and Bounce aren't covered, since they regrow the tune. | Telling when a slider is let go. |
| Regrow never leaves a finished round stuck. | It always gives a finished round, though that may be the same one. | That it finds a new tune. |
| A Regrow that stays stuck costs nothing. | The song, its history and the offer of Keep my tune are just as they were. | That other presses which change nothing in sight leave them too. |
| A singer's new range keeps the tune if it can. | When the page chooses their octave, it picks one that keeps the tune, if any does. | The order in which octaves are tried, the choice when none keeps the tune, and restoring the octave on turning back. |
| Moving a tune shifts every note alike. | Every note and the key move by the same number of semitones. The rhythm, which notes are locked, the words and the other dials stay, and one Undo takes it back. A finished tune's move is refused only if the result wouldn't be a round, and then nothing changes. | That only someone's reach or G2–A5 can stop a move, and the reason that's given. |
| Keep my tune offers the smallest move that works. | Once the tune that the page remembers is replaced or stuck, there's an offer whenever some move makes it a round for the present singers, and it's the smallest such move. Taking it keeps the same notes locked and moves them all alike, and one Undo takes it back. | Which tune the page remembers, and what ends the offer. |
| If the search gives up, it points to the troublesome bars. | It names just the bars where the notes that it blames start. It blames every lock that's out of someone's reach or clashes with another lock, and never gives those reasons falsely. That it names at least one bar is checked on every call. | That it gives up only after failing to find a harmony, that it names every place where it failed, and which notes it blames there. These are tested by trying every tune on small cases. Also the singers and pitches in the advice. |
| The choir sings the score. | No singer has a note before their entry. From then on each aims at the score's pitch, in their own octave and range, until the recording's last chord. | That they can be heard, in tune and in time, which is tested by measuring the sound. Also muting. |
| The paper brings each singer in when the choir does. | The time round and the place in the tune that are worked out for a singer add up to the very moment of their first note. | That the number is drawn at that place, and the wording of the directions. |
| The recording ends together, on a held chord. | The ending that's worked out has only allowed intervals. It begins as the last singer reaches the last syllable for the second time, or on the next strong beat if that chord would clash. By then everyone has reached that syllable twice. A choir that's given this ending holds those notes for two bars with no dip, and stops at one moment. | That the recording sings this ending and the printout gives it, and that every round can be recorded. Also a hold's vowel, that it has no fresh start, and the file's length. |

The search has a budget of guesses, so it can give up on a round that's possible. It solves each group of notes that meet on strong beats by itself. Until the budget runs out, it's proved to miss no way of fitting the key's notes to such a group.

Everything else is only tested, such as that the tunes are singable, how notes are spelled, where the words stand, that Undo's keys and buttons agree, and the downloads. No test judges whether the voices are pleasant.

## The code

In site/src, `music/` has the rules, including the ending, `search/` finds and moves tunes, and `singing/` makes the sound. `session.stet` says what each control does to the song and its history, and `studio.stet` holds the page's session. `score/` and `panels/` draw the page, and `keeping/` saves and exports.

The page uses Stet's look, icons, menus, tabs, toasts, tooltips, shortcuts, range slider and undo. It leaves out dialogs, since each change to a song can be undone. A refused move isn't a toast, which would cover its button, and nor is the notice of a recording, which has to last just as long as the work. The songbook is a shelf of pictures, and the list of singers, their entries and the printout's last chord are captions of up to four names. None has anything to sort, so none is a data table.
