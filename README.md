# A Round for Us

A web page that grows a melody for your own verse, so that it harmonizes with itself when two to four singers start it a few bars apart. It sings the round on synthesized vowels, and draws it as a circular score.

It's written in Stet, whose pages are experimental. This one has been tried only in Chromium.

    stet run --watch    # serves the page, with Node 22.15 or later
    stet release        # writes the site to site/dist; its sound needs https or localhost
    stet prove --thorough && stet test --thorough --scripts

## Making a round

1. **Type a verse** of up to 80 syllables, with hyphens between them and a star on each stressed one: `*Light the *lan-tern`. You can also tap a syllable to stress it. Four lines of four stresses work well.
2. **Set the dials:** how many sing, their gap and shared range, the intervals that they may form, and the tune's key, time and character. Under Voices, give any singer a name, and a range and octave of their own. Turning a dial straight back brings the tune back.
3. **Press Sing.** Mute a singer to take that part yourself.
4. **Lock what you like, and Regrow the rest.** Tap a bar's number to lock the bar. Drag a note, or pick it and press Higher or Lower, to lock it where you want it. The notes in its way then move. Tune up and Tune down move the whole tune.
5. **Keep it** as a printout, an SVG score, a WAV recording, a link, or in this browser's songbook.

The score reads clockwise from the colored 1. Higher notes are further out, and a note's ribbon shows how long it lasts. Each singer begins when the first one reaches their number.

### Voices, and moving the tune

- The score and the locks hold the written tune, which stays within G2–A5. A singer with their own range sings it as written, an octave lower or an octave higher. The others sing it as written, in the shared range, which limits only them. The score's "Start on", and the hum of a picked note, are as written. Ranges and intervals apply to what's really sung, and a note moves only where everyone can reach it.
- When a singer's own range is set, the page tries their present octave, as written, lower and higher, and picks the first that keeps the tune. That includes a tune that a stuck search is holding on to. Failing that, it picks the one that leaves the most written pitches within everyone's reach, in the key or not, with ties in that order.
- Each singer's range is a dial, of which Shared is one setting, and their octave is another. Turning the range straight back restores the octave too, and sliding it straight back to the shared range returns the singer to that. A preset always gives them their own.
- A name has up to 12 characters, where an emoji or a letter with its accents is one. A name of only spaces is none. Names never change the tune.
- Singers who are dropped by How many keep their names and voices, but limit nothing and aren't listed. Once one of the rest has a name or a voice, the page, the printout and the SVG score list each one's number, name and first sung note. While the search is stuck, that note shows only if it's locked.
- Tune up and Tune down move a finished tune, its locks and its key by a semitone, as one Undo step. A move out of anyone's reach, or beyond G2–A5, is refused with the reason.
- When a run of changes to ranges, voices or How many has replaced a finished tune or left it stuck, Keep my tune offers the tune from before the run, by the smallest move that makes it a round for the singers as they now are. A run that begins while the search is stuck counts from its first finished tune. Taking the offer is one Undo step. Typing a name leaves the offer, and so does a press that changes nothing. Any other change to the song, Undo, Redo or a reload ends it.
- There are twelve keys, and in minor, D♭ and A♭ are called C♯ and G♯. A key's notes are spelled as its signature has them, so F♯ major has E♯, and E♭ minor has C♭.

### Ending together

- In the recording nobody drops out. The earlier singers keep going round until the last singer reaches the verse's last syllable for the second time. Then everyone holds the note that they're on, in their own octave, for two bars. They all stop at once, and the echo has a second to die away. Sing still goes round until it's stopped.
- **One exception, for the owner to confirm.** A last syllable that's off the strong beat, as in `*ring-ing`, can come with a chord that has a forbidden interval. Held for two bars, it would sound on strong beats, which the brief forbids. Just then, everyone sings on to the next strong beat, which is the first of the last singer's third time round, and holds that chord instead.
- A hold is one unbroken sound. Someone who's partway through a note carries it on, with no dip or breath. A vowel that glides, as in "sky", stays open and closes at the very end.
- Under the directions for coming in, the printout gives the cue, and then each singer's name or number, syllable and sung pitch. A song that isn't finished has no such directions.

### Where the brief is silent

- The strong beats are the first and third of 4/4, the first of 3/4, and the first and fourth of 6/8. A note that's held over one counts.
- An interval is measured up from the lower note, and whole octaves are ignored, so a tenth is a third.
- The hyphen U+2010, the non-breaking hyphen and the soft hyphen split syllables as "-" does. An en dash, an em dash or an ellipsis (…) between two syllables of a line ends a word, and is printed with the syllable before it. Other punctuation splits nothing, so `day/night` and `wait...the` each get one note.
- A song, round or link that an earlier version saved with `sky—the` on one note stays so until someone types in its verse. Then the syllable splits, and its first piece keeps any lock, unless each line is left with as many notes as it had, when every lock stays at its position. Words that were saved as too long to set also wait for typing.
- A lock holds its exact pitch, even in a new key or outside a new range, unless the whole tune is moved. It holds its rhythm too, unless the time or the words change. It goes if its syllable is deleted.
- Locking a bar also locks a note that's held into it. Unlocking the bar leaves that note to the bar where it starts, unless it's the only one.
- If a paste or a burst of typing leaves as many lines as before, and as many syllables on each, every lock stays at its position, whatever the spelling. If the stresses are the same too, a finished tune stays whole, rhythm included.
- Otherwise syllables are followed by the caret and their spelling, from the verse as it was before the burst. One that's typed over another takes its lock. A deleted one's lock waits until another control is used. It returns if the syllable is retyped, or if other words fill the gap and give the verse its old shape.
- A wholly new verse doesn't clear the locks. Unlock all does that. A line that's cut and pasted elsewhere counts as deleted, and may lose its locks.
- A burst is one step for Undo, which has 200. It ends when you type in another place, wipe out or paste over several syllables at once, or leave the field.
- A tune that still fits stays when you change the singers, gap, ranges, octaves, intervals or tempo. The exception is turning a dial straight back to where it has rested, which brings back the tune that it had there. Undo then returns the one that gave way.
- In a drag of a range, only where the thumb is picked up and let go count. The score follows it, keeping the tune from the pickup wherever that fits, but nothing on the way is saved or becomes a step. Undo in the middle of a drag takes back just the drag. An arrow key lets the thumb go at each step.
- A key that regrows, sings or locks, such as R or S, acts once for each press. The keys for Undo, Redo and moving a note repeat while they're held.
- While the search is stuck, only the locked notes show, and nothing can be sung or exported.
- The song is saved as you go, even while its verse is too long to set. Each tab has its own, and the next visit opens the one that changed last. Your song goes in the songbook before another replaces it, whether that's a link, an example, a round from the songbook or another tab's.
- Vowels are guessed from English spelling, and are sometimes wrong.

## The rules, and how they're kept

The search only proposes a tune. It becomes a `Round`, which is all that the choir can sing, by passing the check in `site/src/music/round.stet`. So the first two rules are checked on every search, and that check is proved to accept only tunes that keep them. That it refuses no lawful harmony is only tested.

The proofs cover calls that return. They don't rule out a panic, which would undo that one click.

| Rule | Proved | Where the proof stops |
|-|-|-|
| Every syllable gets exactly one note, which every singer sings within their range. | A round has as many notes as syllables, each within every singer's range in that singer's octave, and they fill the circle with no gap or overlap. | Reading the typed verse, and putting its stresses on strong beats, are only tested. |
| Notes that sound together on strong beats form only the allowed intervals, even as the tune wraps. | In a round, this holds for the pitches that every pair of singers really sings, however many times they go round. Each interval is named by the semitones that it spans. | Which beats each time signature makes strong is only tested. |
| The controls keep the locks, even if the search gives up. | Regrow, the dials, a singer's range, octave or name, the title, and moving or locking other notes keep each lock that's showing, with its pitch, start and length. Changing the time or tapping a stress keeps its pitch. All of that holds in the middle of a run of changes to one control too. | That each button calls the right change, and that Undo and Redo retrace the history, are only tested. |
| A locked bar is locked all through. | Tapping an open bar of a finished round locks every note that's heard in it, at the pitch that shows, and changes no lock outside it. A bar counts as locked only if all those notes are. | Which of them a second tap frees, and the padlock's drawing, are only tested. |
| A lock follows its syllable. | Each syllable has the lock of the one that it's matched with, and a new one has none or a waiting one. Before and after the changed stretch, each is matched with itself. Among repeated words, that's proved if syllables were just added or removed at the caret. | This compares with the song that showed when the burst of typing began. Reading the caret, where a burst ends, which locks wait and where they return, and the matching within a changed stretch are only tested. So are telling that an old verse has joined syllables, and all the matching when they split. |
| New words of the same shape never move or lose a lock. | With as many syllables on each line, each lock keeps its position and pitch. With the same stresses too, a finished tune keeps every note's pitch, start and length. | This too compares with the song from when the burst began. Where a burst ends, and sorting the syllables into lines, are only tested. |
| A saved song keeps its locks. | What's saved or put in a link opens with the same words, dials and voices, and each lock at its pitch, start and length. A finished round opens note for note. | This supposes that the verse reads back as it's typed, which is only tested. So are the title, the names, songs from older versions, a verse that's too long to set, the browser's storage, and putting a replaced song in the songbook. |
| A dial doesn't lose a tune that fits. | The tune stays, unless the dial goes back to where it has rested since it was taken up. Then the tune from there returns, and one Undo brings back the other. A range that's only passed changes neither the song, its history nor where the dial has rested, and shows every lock. Regrowing a finished round never ends stuck. | Telling a slider that's let go from one that's passing is only tested. |
| A singer's new range keeps the tune if it can. | If any octave keeps the tune, the one that's picked does. | The order in which they're tried, the choice when none does, and restoring the octave on turning back are only tested. |
| Moving a tune shifts every note alike. | Every note and the key move by the same number of semitones. The rhythm, which notes are locked, the words and the other dials stay, and one Undo takes it back. A finished tune's move is refused only if the result wouldn't be a round, and then nothing changes. | That only reach or G2–A5 can stop a move, and the wording of the reason, are only tested. |
| Keep my tune offers the smallest move that works. | While the remembered tune isn't the finished one that's showing, there's an offer just if some move makes it a round for the present singers, and no smaller move does. Taking it keeps the same notes locked, moves them all alike, and one Undo takes it back. | Which tune is remembered, and what ends the offer, are only tested. |
| If the search gives up, it points to the troublesome bars. | It names just the bars in which blamed notes start. A lock is blamed as out of someone's reach, or two for clashing as they're really sung, only when that's so, and every such lock is blamed. The step that solves the *knots*, which are groups of notes tied together by meeting on strong beats, blames other notes only in a knot for which it found nothing. | That it names at least one bar is checked on every call. That the search gives up only on that step's word, that every unsolved knot is named, and which of a knot's notes are picked out, are only tested, by trying every tune on small cases. The singers and pitches that the advice names are only tested too. |
| The choir sings the score. | Each singer has a note from their entry on and none before, and never aims at any pitch but that note's, in their own octave and range. In the recording, the score stands still once the last chord begins. | Until that chord, a singer who aimed at no loudness would pass. The sound and its timing are only tested, by measuring the pitches in the samples, with up to four singers, upbeats, uneven rhythms and each time signature. |
| The recording ends together, on a held chord. | The hold begins as the last singer reaches the last syllable for the second time, or, just if that chord would clash, on the next strong beat. By then everyone has reached that syllable twice. Each aims at the note that they were on, in their octave, with no dip, for two bars, and all stop at the same moment. The chord has only allowed intervals. | The printout and the recording get their ending from one function, but what's printed is only tested. So are that every round can be recorded, that a hold has no fresh start, its vowel, and the file's length. |

The search has a budget, so it can give up on a round that's possible. Until that runs out, the solver is proved to miss no way of fitting the key's notes to a knot.

Everything else is only tested: that the tunes are singable, how notes are spelled, the drawing, the list of singers, and the downloads. No test judges whether the voices are pleasant.

## The code

In site/src, `music/` has the rules, including the ending, `search/` finds and moves tunes, and `singing/` makes the sound. `session.stet` says what each control does to the song and its history, and `studio.stet` holds the page's session. `score/` and `panels/` draw the page, and `keeping/` saves and exports.

The page uses Stet's look, icons, menus, tabs, toasts, tooltips, shortcuts, range slider and undo. It leaves out dialogs, since each change can be undone. A refused move isn't a toast, which would cover its button. The songbook is a shelf of pictures, and the list of singers and the printout's last chord are captions of up to four names. None has anything to sort, so none is a data table.
