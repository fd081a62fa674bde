# The Moss on the Sill

This is a game for the browser, about how little of a life anyone sees. You are a patch of moss on a kitchen
windowsill. One family lives in the house from 1946 to 2025, and you can wake only twelve times to watch them.

## Running it

You need Stet and Node 22.15 or later. The tests also need `chromium`, which is the only browser that the game has
been tried in.

    stet run --watch    # serves the game at http://127.0.0.1:8080
    stet prove          # proves the claims
    stet test --scripts # runs the tests, and the scripts in test/
    stet release        # writes the site to site/dist

The release works at the top of a site or in any folder.

## Playing it

Choose a house number, and its family moves in. About thirty-five splashes will reach the sill. You feel each one
coming, and choose to **wake** (W) or **sleep on** (S). A waking shows one scene, and someone who's torn over a
decision may see you turn green and think again.

Afterward (N) the moss guesses who they all were. It goes only by faces, so it often takes a daughter for her
mother. If you know better, you can have a hunch of your own. At the end, its memoir is set beside the true
chronicle, and your hunches are scored against its guesses.

The game is saved as you go. The same number and choices always give the same family, and the ending has a link that
takes a friend to your house.

### An example

1. Type 7 in "House number", and press "Settle on the sill".
2. Wake in 1946, and press "Who were they?". Edith and Harold are moving in, and the moss calls them Wren and
   Conker.
3. Curl up, sleep on until 1969, and wake again. A young woman has a ring, and the moss thinks: "23 years, and
   hardly a day older."
4. Curl up, sleep through the rest, and press "Read the memoir".

Under 1969, the chronicle says: "This “Wren” was Frances, mistaken for her mother, Edith." This plays the same game
without a browser:

    $ stet eval site/src/words/memoir.tests 'passage_of(house_seven([1946, 1969]), 1969).mistakes'
    passage_of(house_seven([1946, 1969]), 1969).mistakes => ["This “Wren” was Frances, mistaken for her mother, Edith."]

## What's proved, in brief

It's proved, for every house and every way of playing it, that you wake at most twelve times and that a year once
lived never changes. It's also proved that the moss goes only by resemblance, that it changes a guess only on
evidence, and that nobody is swayed while it sleeps.

The story's good sense, the truth of the ending, the words, a few points of the pictures and saving in a real
browser are only tested. Nothing checks what the sound is like.

The proofs cover site/src/rules, which works out the life and the screen from a house number and the player's
choices. That the page gives those rules the right things, and saves and draws what they say, is only tested. So is
that the game never hangs or panics, since some indexes and sums are checked only as it runs. The rules below say
where each proof stops.

## Rules that must always hold

An *answer* is your choice at one splash, to wake or to sleep on. A *life* is one playing of a house.

### Time

**You wake at most twelve times.** That's proved, and so is that until the twelfth waking, every splash and nothing
else is offered, and takes exactly one answer, which may be to wake. Which years have a splash is only tested.

**Time only moves forward.** It's proved that one more answer changes no year that has been lived, that each waking
is later than the last, and that no move takes back an answer. That a reload or a second tab can't take back a saved
answer, or answer the same splash again, is only tested.

**The family's life continues consistently through every sleep.** It's proved that the chronicle has one entry for
each year lived, in order, and that nobody is in the room before their birth or after their death. That holds
because each year's event is checked as the game runs, and passed over if it would break this. That none is passed
over is tested in 500 houses. It's also proved that waking changes nothing in its year but the decision of someone
who was torn, that nobody is swayed while the moss sleeps, and that until someone is swayed the family is exactly
the one that would have lived there unwatched.

It's only tested that those who have left stay away, that ages make sense, and that decisions have their
consequences. slow/every_house.sh tries those in all 9999 houses, whoever is swayed. It's also only tested that
later years depend just on who was swayed, and that a list of phrases in the scenes agree with the chronicle.

### The moss's mind

**The moss identifies people solely by resemblance.** Its memory is given looks, and never a name or an id. These
are proved:

- A waking adds just the faces that were on show, and no face is ever forgotten. Sleep changes no memory.
- A face is taken for someone only if it resembles one that's already filed under them. It's taken for a stranger
  only if everyone whom it resembles has been matched to another face in the room.
- The closest match wins, unless it went to another face in the room that's at least as close. Closeness counts both
  the first impression of someone and the best likeness since.
- A baby resembles all babies and nobody else. Anyone older resembles themselves at any age from childhood on. They
  never resemble the other sex, or someone who differs in two of these: hair color, curl, eyes, nose and freckles.
  Gray hair hides its color. Skin tone isn't one of the five, so a face can be taken for one that differs in skin
  and one thing more.

How a tie is settled, and the names that the moss makes up, are only tested. So is that its thoughts set each face
beside one that it resembles, and say nothing false about what's on show.

**It keeps a mistake until evidence corrects it.** Evidence is two people side by side in a later scene: one whom
the moss calls by an old face's name, and a rival who resembles that old face and is a closer match. These are
proved:

- No guess changes without evidence, and each change is noted once. A wrong guess may become another wrong one.
- A name always belongs to the first face that it was given to. A right guess, which is one with that face's
  features, is never given up, even against evidence.
- Evidence brings a correction, to the closest rival, with two exceptions. One is a face that shows no difference
  but age from its name's first face. The other is a name that someone else keeps in the same old scene, since
  nobody is in a room twice.
- Two faces of one old scene exchange names if a waking gives evidence for both, and neither falls under the first
  exception.

Two limits aren't proved: a face under the first exception is never corrected, and three faces can't pass their
names round.

### Hunches

**A hunch changes nothing of the family, or of the moss's guesses and memoir.** It's proved that a hunch changes
neither the house number nor the answers, from which all of those are replayed. That the page shows the same memoir
with hunches as without is only tested.

**Once you've gone on from a waking, its hunches are fixed for the rest of that life.** It's proved that no later
move or hunch changes them, and that a hunch meant for another screen or another life, as from a second tab, does
nothing.

**Until the memoir is open, the page treats a right hunch and a wrong one alike.** The compiler checks that only the
ending asks who each face really was. That no other screen gives it away by other means is only tested, in one life.

### The ending

**The ending tells the truth,** and what it says of the house slept through is what you find when you sleep through
it. It's proved that the family that yours is compared with is exactly that of any player who never wakes. All that
the ending says of either family is only tested, in several hundred houses. "Had it slept" and "It would have gone
the same way", beside a decision, speak instead of sleeping through that one splash, after the same earlier answers.

**When the browser resets its graphics, every picture comes back as it was.** That's only tested, with real resets.

### Saving and leaving

**Whatever you did at least three seconds before the browser was killed still stands:** settling, answers, hunches
and leaving. An earlier screen may show for a moment as the page opens, and the sound setting may be lost. The
exception is a save that fails. The game then warns and goes on, and a reload goes back to what was last saved. All
of this is only tested, partly by really killing Chromium.

**A saved life, finished or not, is erased only after you've agreed to leave that life.** Opening a link erases
nothing. "Start over", "Find another sill" and settling by a link, even in the same house, all ask "Leave this
sill?". It's proved that no part of the page leaves without a yes, which relies on Stet's experimental model of a
page. The compiler checks that only beginning, moving, having a hunch, leaving, taking over an older life and the
sound button write to storage. It's proved that neither beginning nor a hunch replaces a saved life, and that
leaving one life never erases another that was begun since, even in the same house. A life that another tab has only
played further is still the same life. That the life being left is the one that you were asked about is only tested.

**A life that an older version saved opens where it was, and never returns once you've left it.** It's taken over as
the page opens. It's proved that taking over copies it exactly, never replaces a life, and never takes the same life
twice, going by the older version's count of lives. That the page does this, and erases the older copy only once the
life is safely saved or left, is only tested. An older version can't open a save that has been moved, so a tab
that's still running one shows its title screen. A life that's begun there waits until the game is opened with no
other life.

### Links

**Settling by a house's link gives the same life as typing its number.** It's proved that a house's link reads back
as an invitation to that house, and that a value names a house just when it's one to four digits that aren't all 0.
It's only tested that settling then gives the same life, and that `house` is found in the address and taken out of
it.

**A link tells nothing but the house number.** It's proved that a link is the site, the address's path, `?house=`
and the number, and no more. That the page shows and copies just that text, in any folder, is only tested.

## Other rules

These are at most tested, except where they say that they're proved.

### The family

- The house passes from mother to eldest daughter.
- About six in ten decisions can be swayed. The rest go the same way whether or not the moss wakes for them.
- A year holds one event, so a death or a homecoming may wait its turn. A parent who has posted the letter lives
  until their child comes home, in the first year that's free.
- The chronicle stops in 2025, even if a wedding, a homecoming or a death is still to come.
- A year runs spring, summer, autumn, winter, and an age that's told goes by the seasons. A birth or a death falls
  in the season of its scene, even one with no splash. The founders, and those who married in, have their birthdays
  in spring. Someone who dies in the season of their birthday has had it.
- A child "would never have been born" unless the house slept through has one with the same year of birth, features
  and forebears. So another father makes another child, and another name doesn't.
- If a child born in the house slept through has such a child's name, a sentence follows for each, in the same
  order: "Another Zara would have been born in 2007, to Claire and Simon." It has that house's year and parents,
  mother first, even if only the face differs. Someone who only married in gets none. A parent is "another Neil" if
  anyone else has that name in the player's family.

### What the moss sees

- The player hears real names in a scene, and the moss doesn't. Age is no evidence to it either.
- A photograph at a funeral counts as a face, but those on the wall don't.
- Two people can have the same portrait, as when both are gray and differed only in hair color.
- The moss doesn't guess again after its second thoughts. So, very rarely, a face in the room keeps a name that it
  got from an old face, which loses that name in the same waking.

### Making hunches, and the score

- From the second waking on, each face in "Who were they?" has a button, "I know better". A funeral's photograph has
  one, and the moss's second thoughts don't. You can say that the face is someone new, or the same person as any
  face from an earlier waking, or go along with the moss again.
- A face has one hunch at most, and an old face can be chosen for only one face of a scene.
- "Who was this?" highlights your present choice. It closes, changing nothing, at a click outside it or when another
  tab goes on.
- Hunches are saved as they're made, and erased with their life. A save from before hunches opens with none.
- A face is *met twice* if its name was first given to it, and an earlier face of that person, even a baby's, ends
  up under another name. The moss has placed every face that's neither met twice nor mistaken. You've placed a face
  if your hunch is right, or if you have none and the moss placed it.
- Only the ending of a life with a hunch gives the score, and a line for each face met twice and each hunch.

It's proved that a hunch is taken just when its face is on show and these rules allow it, that the score counts
faces as above, that a player who's never wrong doesn't lose, and that one who's never right doesn't win. The order,
names and marks of the old faces are only tested. So are the ending's lines, and finding who each face really was
and whom the moss took it for.

### Following a link

- The ending gives a link such as `?house=42`, with no other query and no fragment, and a button that copies it.
- A link opens the title screen with its house in "House number", and the invitation shows while the field has it.
- The first `house` counts. A value that names no house gets "That link doesn't name a house.", which stays whatever
  you type.
- If a life is saved, the title screen offers to go back to it, and "Stay" goes back to it too.
- Settling or going back takes every `house` out of the address, and leaves the rest. Back doesn't return to the
  link.
- If another tab begins a life while you're being asked, "Leave" keeps that life, and the invitation.

### Keys and damaged saves

- W, S and N go by the letter, and not by the key's place. The buttons serve other alphabets.
- A save that's too damaged to read opens the title screen without a word.

## The code

The game is all in site/src. Its rules are in rules/, which has no vars or views, so start at rules/life.stet.

| To read about | Look in |
|-|-|
| The family, and how each year is decided | rules/family.stet and rules/fate.stet |
| The moss's mind | rules/memory.stet, with its parts recognizing.stet and correcting.stet |
| Hunches, the truth and the score | rules/hunches.stet, rules/verdict.stet and rules/score.stet |
| How a life is played | rules/progress.stet, session.stet and pauses.stet |
| How it's kept | rules/save.stet and keeping.stet |
| How an older one is taken over | rules/takeover.stet and older_save.stet |
| The scripts, the moss's thoughts and the memoir | words/ |
| The markup and the pictures | app.stet, views/ and paint/ |

In the code, a *look* is how someone appears, a *sighting* is one look at one waking, and a *face* is a sighting's
number. A *figure* is all the sightings that the moss takes for one person. A picture that keeps still goes through
`keep_painted`, in views/canvas.stet.

A save holds the house number, the answers and the hunches, and the life is replayed from the first two. So a change
to how fate.stet or newcomers.stet rolls its dice changes every saved game, and house 7, which the tests play in. A
checksum in fate.tests catches that. After such a change, run slow/every_house.sh, which takes about five minutes.

Tests are grouped by subject, and share playing.tests and rules/samples.tests. The scripts in test/ play the built
site, and `stet release` runs them only with `--scripts`.

The page uses Stet's look, icons, dialog, tooltips and shortcuts. It leaves out extra/data_table, since the memoir
and the chronicle are prose with nothing to sort or filter, and extra/tree_view, since the family is four rows of
portraits with nothing to open or select. "Who was this?" has plain buttons and not a combobox, since a face is
picked by looking and not by typing.
