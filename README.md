# The Moss on the Sill

Witness eighty years of one household as a patch of moss that can wake only twelve times.

Choose a house number, and its family moves in, in 1946. About thirty-five splashes will reach the
sill before 2025. You feel each one coming, and choose to **wake** (W) or **sleep on** (S). A waking
shows one scene, and someone who's torn over a decision may see you turn green and think again.
Afterward (N) the moss guesses who they all were. It goes only by faces, so it often takes a daughter
for her mother. If you know better, you can have a hunch of your own. At the end, its memoir is set beside
the true chronicle, and your hunches are scored against its guesses.

The game is saved in the browser as you go. The same number and the same answers always give the same
family, so the ending gives you a link that takes a friend to your house.

It's written in Stet, whose pages are experimental, and it has been tried only in Chromium. These
commands need Node 22.15 or later, and the tests need Chromium.

    stet run --watch    # serves it at http://127.0.0.1:8080
    stet prove          # proves the claims
    stet test --scripts # runs the tests, and the scripts in test/, which play the built site in `chromium`
    stet release        # writes the site to site/dist
    slow/every_house.sh # audits every chronicle that the game can tell, in about five minutes

The release works at the top of a site or in any folder, with nothing to set. To serve it at /games/moss/, run
`stet release` and copy what's in site/dist to that folder. The links follow.

## The rules, and how they're kept

An *answer* is your choice at one splash, to wake or to sleep on. "Proved" means for every house and every
run of answers. All the rules below share these gaps:

- The proofs cover site/src/rules, which works out the life and the screen from a house number and its answers.
  That the page gives those rules the right things, and saves and draws what they say, is only tested.
- It's only tested that the game never hangs or panics. The indexes and sums that aren't proved safe are checked
  at run time.
- A reload can undo whatever wasn't saved. The game warns if a save fails.

**You wake at most twelve times.** That's proved, and so is that you can go on waking until the
twelve or the years are used up. It's also proved that until the twelfth waking, every splash is offered
and takes exactly one answer, and that nothing else is offered. Which years have a splash is only tested.

**Time only moves forward.** It's proved that neither waking nor sleeping changes a year that has been
lived, that each waking is later than the last, and that no move takes back an answer. The page replays
the life from 1946 after each answer, and it's proved that this only adds to the life so far. That a reload or
a second tab can't take an answer back, or answer the same splash again, is only tested.

**Whatever you did at least three seconds before the browser was killed still stands:** settling, answers, hunches
and leaving. It may take a moment after the page opens to come back. That's only tested, by really killing Chromium,
and by emptying every storage area that a crash can undo after each kind of step. The sound button's setting can be lost.

**A life that an older version saved opens where it was, and never returns once you've left it.** Those versions
saved where a killed browser could undo it, so the life is taken over as the page opens. It's proved that taking over
copies it exactly, never replaces a life, and never takes the same life twice, going by the older version's count of
lives. That the page does this, and erases the older copy only once the life is safely saved or left, is only tested.
A tab that's still running an older version then shows its title screen. A life that's begun there waits until the
game is opened with no other life.

**A saved life, finished or not, is erased only after you've agreed to leave that life.** "Start over",
"Find another sill" and settling by a link all ask "Leave this sill?", and it's proved that no part of the page
leaves without a yes to that question. That's the one proof about the page itself, and it relies on Stet's
experimental model of a page. The compiler checks that only beginning, making a move, having a hunch, leaving, taking
over an older life and the sound button write to storage. It's proved that neither beginning nor a hunch replaces a
saved life, and that leaving one life never erases another that was begun since, even in the same house. That the
life being left is the one that you were asked about is only tested. A life that another tab has only played further
is still that life.

**The moss identifies people solely by resemblance.** Its memory is given looks, and never a name or an
id. These are proved:

- A waking adds just the faces that were on show, and no face is ever forgotten. Sleep changes no memory.
- A face is taken for someone only if it resembles a face that's already filed under them, and is taken
  for a stranger only if everyone whom it resembles has been matched to another face in the room.
- The closest match wins, unless it went to another face in the room that's at least as close. Closeness
  counts both the first impression of someone and the best likeness since.
- A baby resembles all babies and nobody else. Anyone older resembles themselves at any age from
  childhood on. They never resemble the other sex, or someone who differs in two of these: hair color, curl,
  eyes, nose and freckles. Gray hair hides its color. Skin tone isn't one of the five, so a face can be taken
  for another that differs in skin and one thing more.

How a tie is settled, and the names that the moss makes up, are only tested. So is that its thoughts set
each face beside one that it resembles, and say nothing false about what's on show.

**It keeps a mistake until evidence corrects it.** Evidence is two people side by side in a later scene: one
whom the moss calls by an old face's name, and a rival who resembles that old face and is a closer match. These
are proved:

- No guess changes without evidence, and each change is noted once.
- A right guess is never given up, where right means that the face has the features of the one that its
  name was first given to. A wrong guess may be changed for another wrong one.
- Evidence does bring a correction, to the closest rival, with two exceptions. One is the face that a name was
  first given to, and any that shows no difference from it but age. The other is a name that someone else keeps
  in the same old scene, since the moss never believes that one person was in the room twice.
- A waking never leaves two faces of one old scene with each other's names, if it gives evidence for both and
  neither falls under the first exception.

**The family's life continues consistently through every sleep.** It's proved that the chronicle has one
entry for each year lived, in order, and that nobody is in the room before their birth or after their
death. That holds because each year's event is checked as the game runs, and passed over if it would break
this. It's also proved that waking changes nothing in its year but the decision of someone who was torn, that
nobody is swayed while the moss sleeps, and that until someone is swayed the family is exactly the one that
would have lived there unwatched.

These are only tested: that those who have left stay away, that ages make sense, and that decisions have
their consequences, as when a posted letter brings a homecoming in the first year that's free. `stet test`
tries them in a few hundred houses, and slow/every_house.sh in all 9999, whoever is swayed. That later
years depend only on who was swayed, and not on which other scenes were watched, is only tested, against a
plain model.

That no event is in fact passed over is tested in 500 houses. So is that the scenes' words agree with
the chronicle, for a list of phrases that speak of the past or of someone's age.

**The ending tells the truth.** That's only tested, in several hundred houses with drawn answers. Who was
mistaken for whom is checked against a witness, a test that takes notes through the game and knows people by their
faces. What the moss changed is checked by playing each answer the other way, who would never have been born by
playing the house again asleep, and each age by counting birthdays. The page's own ending is read back in house 7,
and its namesakes in six more.

**All that the ending says of the house slept through is what you find when you sleep through it.** It's
proved that the family that yours is compared with is exactly that of any player who never wakes. What the
ending says of that family, such as its namesakes and their parents, is only tested. "Had it slept", beside a
decision, speaks of sleeping through that one splash, after the same earlier answers. So does "It would have gone
the same way had the moss slept through this one splash."

**When the browser resets its graphics, every picture comes back as it was.** That's only tested, by resetting
Chromium's on the title screen, at an omen, in a scene, in "Who was this?" and in a memoir.

The other words, the pictures and the controls are only tested. The tests check just a few points of the
pictures, and nothing checks what the sound is like.

## Hunches and the score

From the second waking on, each face in "Who were they?" has a button, "I know better". A funeral's
photograph has one, and the moss's second thoughts don't. You can say that the face is someone new, or the
same person as any face from an earlier waking, or go along with the moss again.

- A face has one hunch at most, and an old face can be chosen for only one face of a scene.
- Hunches are saved as they're made, and erased with their life. Old saves open with none.
- A face is *met twice* if its name was first given to it, and an earlier face of that person ends up under
  another name. The moss has placed every face that's neither met twice nor mistaken.
- You've placed a face if your hunch is right, or if you have none and the moss placed it.
- The ending of a life with a hunch gives the score, and a line for each face met twice and each hunch. The
  ending of any other life has none of these.
- "Who was this?" highlights your present choice. It also closes, changing nothing, at a click outside it,
  or when another tab goes on.

It's proved that a hunch is taken just when its face is in the "Who were they?" on show, and your choice
is one of those above and isn't an old face that's already taken. The order of the old faces, their names and
the marks are only tested.

It's proved that the score counts faces as above, that a player who's never wrong doesn't lose, and that
one who's never right doesn't win. Finding who each face really was and whom the moss took it for, and the
ending's lines, are only tested, against the witness in several hundred houses.

**A hunch changes nothing of the family, or of the moss's guesses and memoir.** Those are replayed from the
house number and the answers, and it's proved that a hunch changes neither of those two. That the page shows
the same memoir with hunches as without is only tested.

**Once you've gone on from a waking, its hunches are fixed for the rest of that life.** It's proved that no
later move or hunch changes them, and that a hunch meant for another screen or another life, as from a
second tab, does nothing.

**Until the memoir is open, the page treats a right hunch and a wrong one alike.** The compiler checks that
only the ending calls `verdict.guesses`, which says who each face was, and which the score goes by. That
the other screens give nothing away by other means is only tested, in one life.

## Sending a house

The ending gives a link, and a button that copies it. The link is the address that the game is served at,
with `?house=42` as its only query, and no fragment.

- A link opens the title screen, with its house in "House number". The invitation shows while the field has
  that house.
- Its number is one to four digits, from 1 to 9999, and the first `house` counts. Any other value gets "That
  link doesn't name a house.", which stays whatever you type.
- Settling takes every `house` out of the address, and leaves the rest. Back doesn't return to the link.
- **Opening a link erases nothing.** If a life is saved, finished or not, the title screen also offers to go
  back to it, and "Settle on the sill" first asks "Leave this sill?", even for the same house. "Stay" goes back
  to the saved life too. Going back takes `house` out of the address, as settling does.
- If another tab begins a life while you're being asked, "Leave" keeps that life, and the invitation.

**Settling by a house's link gives the same life as typing its number.** It's proved that a house's link reads
back as an invitation to that house, and that a value names a house just when it's one to four digits that
aren't all 0. The rest is only tested: that settling then gives the same life as typing, that `house` is found
among other parts of a query, and that it's taken out of the address.

**A link tells nothing but the house number.** It's proved that a link is the site, the address's path,
`?house=` and the number, and no more. That the page shows and copies just that text is only tested, and a
browser's refusal to copy is tested with a stand-in. The invitation and the link are tested in the built site, served
at the top and in five folders.

## What the brief left open

- The house passes from mother to eldest daughter, so there's always a daughter to mistake.
- About six in ten decisions can be swayed. The rest go the same way whether or not the moss wakes for them.
- The player hears real names in a scene, and the moss doesn't. Age is no evidence to it either, since it
  comes back green itself. A photograph at a funeral counts as a face, but those on the wall don't.
- A name always belongs to the first face that it was given to.
- A year holds one event, so a death or a homecoming may wait its turn, and the years can run out first.
  A parent who has posted the letter lives until their child comes home.
- A year runs spring, summer, autumn, winter, and an age that's told goes by the seasons. A birth or a death falls
  in the season of its scene, even one with no splash. The founders, and those who married in, have their birthdays
  in spring. Someone who dies in the season of their birthday has had it.
- A child "would never have been born" unless the unwatched house has one with the same year of birth,
  face and forebears. So another father makes another child, even with the same name, and another name
  doesn't.
- If a child born in the house slept through has such a child's name, a quieter sentence follows the line,
  in the line's order: "Another Zara would have been born in 2007, to Claire and Simon." It has that house's
  year and parents, mother first, and is given even if only the face differs. Someone who only married in
  gets none. A parent is "another Neil" if anyone else has that name in the player's family.

## Limits

The owner has settled these. The figures are from games with drawn answers.

- **The chronicle stops in 2025,** even if a wedding, a homecoming or a death is still to come. In about 1
  life in 25, a yes in 2020 or later has no wedding. Far more rarely, a late letter has no homecoming (1 in
  2,000), or an ignored cough no death (1 in 600).
- **When it can't save, the game warns and goes on.** A reload then goes back to the last answer that was
  saved.
- **The moss doesn't guess again after its second thoughts.** In about 1 life in 2,000, a face in the room
  gets a name from an old face that loses it in the same waking. The moss keeps that guess.
- **Two faces can exchange names, and three can't pass them round.** No life in 250,000 had three that were
  waiting for one another.
- **A right guess is never given up,** even against evidence. So a face that differs from its name's first
  face only in age is never corrected.
- **"Had it slept" speaks of one splash,** and **a life that another tab has played further is the same
  life.**
- **Someone first seen as a baby can be met twice,** though the moss can never match a baby to anyone older.
- **Two people can have the same portrait,** as when both are gray and differed only in hair color. That comes
  up in about 1 life in 40.
- **W, S and N go by the letter,** and not by the key's place. The buttons serve other alphabets.
- **A save that's too damaged to read opens the title screen without a word.**

## The code

The game is all in site/src. test/ has the scripts that kill a browser, reset its graphics or serve the site
from a folder. `stet release` runs them only with `--scripts`.

- rules/ has the game, with no vars or views. Start at life.stet. memory.stet is the moss's mind,
  family.stet is the truth, and fate.stet decides each year. hunches.stet has the player's guesses, and
  score.stet judges them. link.stet writes and reads a house's link.
- words/ has the scripts, the moss's thoughts and the memoir.
- paint/ draws on the canvas. A picture that keeps still goes through `keep_painted`, in views/canvas.stet.
- session.stet has the page's state, and app.stet and views/ have its markup.

A save is just the house number, the answers and the hunches, and the life is replayed from the first two.
A hunch knows a face by its place among all that the moss has seen. So a change to how fate.stet or
newcomers.stet rolls its dice changes every saved game, and house 7, which the tests play in.
A test in fate.tests keeps a checksum of 200 families, so that this doesn't happen unnoticed.

The page uses Stet's look, icons, dialog, tooltips and shortcuts. It leaves out extra/data_table, since
the memoir and the chronicle are facing pages of prose with nothing to sort or filter, and
extra/tree_view, since the family is four rows of portraits with nothing to open or select. "Who was
this?" has plain buttons and not a combobox, since a face is picked by looking and not by typing.
