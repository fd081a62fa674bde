# The Moss on the Sill

Witness eighty years of one household as a patch of moss that can wake only twelve times.

Choose a house number, and its family moves in, in 1946. About thirty-five splashes will reach the
sill before 2025. You feel each one coming, and choose to **wake** (W) or **sleep on** (S). A waking
shows one scene, and someone who's torn over a decision may see you turn green and think again.
Afterward (N) the moss guesses who they all were. It goes only by faces, so it often takes a daughter
for her mother. At the end, its memoir is set beside the true chronicle.

The game is saved in the browser as you go. The same number and the same answers always give the same
family, so you can hand a house to a friend.

It's written in Stet, whose pages are experimental, and it has been tried only in Chromium. These
commands need Node 22.15 or later, and the tests need Chromium.

    stet run --watch    # serves it at http://127.0.0.1:8080
    stet prove          # proves the claims
    stet test           # runs the tests
    stet release        # writes the site to site/dist

## The rules, and how they're kept

"Proved" means for every house and every run of answers, for calls that return. That the family's
generator always finishes, without a panic, is only tested.

**You wake at most twelve times.** That's proved, and so is that you can go on waking until the
twelve or the years are used up.

**Time only moves forward.** It's proved that neither waking nor sleeping changes a year that has been
lived, that each waking is later than the last, and that no move takes back an answer. That a reload
or a second tab can't take one back is only tested. Starting over abandons the life for a new one.

**The moss identifies people solely by resemblance.** Its memory is given looks, and never a name or an
id. It's proved that a face is taken for someone only if it resembles a face that's already filed under
them, and is taken for a stranger only if everyone whom it resembles is already in the room. How alike
two faces are, and that the closest match wins, are only tested.

**It keeps a mistake until evidence corrects it.** Evidence is two people side by side: the one whom an
old face was taken for, and another who looks more like it. It's proved that no guess changes without
that, and that the moss never believes that one person was in the room twice. That evidence does bring
a correction is only tested.

**The family's life continues consistently through every sleep.** It's proved that the chronicle has one
entry for each year lived, in order, and that nobody is in the room before their birth or after their
death. The generator proposes each year, and a check passes over any proposal that would break this.
It's also proved that the year of a waking differs from the same year slept through only in the answer
of someone who was torn, and that nobody is swayed while the moss sleeps. These are only tested: that
watching changes no later year unless someone was swayed, that those who have left stay away, that ages
make sense, and that decisions have their consequences.

The words, the pictures, the ending's figures and the controls are only tested. The tests check
just a few points of the pictures, and nothing checks what the sound is like.

## What the brief left open

- The house passes from mother to eldest daughter, so there's always a daughter to mistake.
- About six in ten decisions can be swayed. The rest would have gone the same way, as the chronicle says.
- The player hears real names in a scene, and the moss doesn't. Age is no evidence to it either, since it
  comes back green itself. A photograph at a funeral counts as a face, but those on the wall don't.
- A name always belongs to the first face that it was given to.

## The code

All of it is in site/src.

- rules/ has the game, with no vars or views. Start at life.stet. memory.stet is the moss's mind,
  family.stet is the truth, and fate.stet decides each year.
- words/ has the scripts, the moss's thoughts and the memoir.
- paint/ draws on the canvas.
- session.stet has the page's state, and app.stet and views/ have its markup.

A save is just the house number and the answers, and the life is replayed from them. So a change to how
fate.stet or newcomers.stet rolls its dice changes every saved game, and house 7, which the tests play in.

The page uses Stet's look, icons, dialog, tooltips and shortcuts. It leaves out extra/data_table, since
the memoir and the chronicle are facing pages of prose with nothing to sort or filter, and
extra/tree_view, since the family is four rows of portraits with nothing to open or select.
