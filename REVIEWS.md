# Reviews

Each review tells of the game as it was at the commit that it names. The bugs below have since been mended, and so has
the killed browser. The owner has settled the other questions, which are among README.md's limits.

## 2027-01-09, of 4e46ad5

This review looked where the one below didn't: at the pictures, at releasing, and at what a browser can take away.
Two small bugs were found, and neither loses a save. The code hasn't changed, so the two below are still open.

### Bugs, worst first

**1. README.md's way to serve the game from a folder makes `stet release` fail.**

- *Input.* In a clean checkout, do as README.md says: add `import site` and
  `const config = site.Config { base: "./" }` to app.stet. Run `stet release`.
- *What it did.* "release: FAILED at site/src/views/panels.tests:123: 2 failed, 194 passed.", and "Nothing was
  written to site/dist". The other failure is at sending.tests:48. Both say "The page's script didn't load."
  Without that change the release passes, but in a folder it shows only "This page did not load fully."
- *The right answer.* A site in site/dist that works in a folder. README.md promises it, and the ticket wants the
  link to be the game's address "wherever it's served". The site that the failed release leaves in site/tmp does
  work under /games/moss/, invitation and link included.

**2. When the browser resets its graphics, every portrait goes blank, and the old ones stay so until a reload.**

- *Input.* Use Chromium with an accelerated canvas (`--enable-gpu --ignore-gpu-blocklist --use-gl=angle
  --use-angle=swiftshader --enable-unsafe-swiftshader --enable-gpu-rasterization`). In house 42, wake in 1946, and
  go on to the next splash. Restart the GPU process, as a driver's reset would. I forced that, with DevTools'
  `Browser.crashGpuProcess`, and can't say how often it happens to players. Then wake in 1947.
- *What it did.* The big picture came back by itself. In "Everyone I know", Wren 1946 and Soot 1946 were empty
  boxes, and still were after the next waking. Portraits that are open in "Who were they?" go too, and in a
  memoir all 23 pictures did. Nothing tells the player that a reload brings them back.
- *The right answer.* The faces come back with the picture. Comparing them is how the game is played.

### For the owner to decide

- **Two different people can have exactly the same portrait.** In house 65, wake only in 2003 and 2008. Hilda's
  photograph and her daughter Ruth are the same, pixel for pixel, since both are gray and they differ only in hair
  color. That happens in 253 of 9999 games, one in each house with `drawn_answers(house)`. README.md says that gray
  hair hides its color, but a comment in newcomers.stet overlooked that.
- **W, S and N go by the letter,** so S did nothing on a Russian layout. The buttons still work.

### What else was tried, and held

- **The built page against the rules:** in 200 houses, the memoir and the chronicle in Chromium were word for word
  what `stet eval` gives.
- **Replacing a life under an open page:** 120 times, with another house, screen or hunches, some with "Who was this?"
  open. The words, portraits, keepsakes, name tags and marks were always those of a fresh load.
- **Storage that's blocked outright:** the game warns and goes on, and hunches, muting and leaving all work.
- **A real clipboard:** with permission denied, the page says that it wouldn't copy. It copies once that's granted,
  and over plain HTTP too.
- **Screens and keys:** a phone on its side, five name tags at 360 pixels, forced colors, a hunch by keyboard alone,
  and a tab that was frozen. With the processor slowed six times, a full memoir opens in under a second.
- **The words:** I read every script against the rules that cast it, and two whole games, and found nothing new.

## 2027-01-09, of 6eb2a82

Two bugs were found, both in what the ending says. Each was seen by playing the built site in Chromium. The
figures are from one game in each of the 9999 houses, with the tests' `drawn_answers(house)`.

### Bugs, worst first

**1. "It would have gone the same way without the moss" is said of decisions that go the other way without it.**

- *Input.* Play house 138, waking only in 1972 and 1976, and read the ending. Then play it without ever waking.
- *What it did.* The first ending has "1976 Harold saw the doctor about a cough. It was caught just in time. It
  would have gone the same way without the moss.", and he lives to 76. The second has "1975 Harold had a cough,
  and didn't like to bother the doctor." and "1978 Harold died, aged 57. It had begun with that cough, in 1975."
- *The right answer.* The first ending mustn't say that Harold would have done the same without the moss.
  README.md promises that all that the ending says of the house slept through is what you find when you sleep
  through it. The line is true of the one splash in 1976, but it doesn't say so. The owner settled that reading
  for "Had it slept", and not for these words.
- *Another case.* In house 30, waking only in 1971 and 1974, the line follows "Helen won a place at medical
  school, and took it." Slept through, she "stayed at home to work at the depot."
- *How often.* In 262 games, the same person decides the same matter the other way in the house slept through.
  In 503, the line is under a decision by someone who, the same ending says, "would never have been born" if
  the moss had never woken.

**2. Someone who dies before that year's birthday is said to be a year older than they were.** This one is small.

- *Input.* Play house 7, waking only in 1956 and 2020. Martin is born in "Autumn 1956", and is mourned in
  "Spring 2020".
- *What it did.* The chronicle says "Martin died, aged 64."
- *The right answer.* He was 63. The game shows both seasons, and elsewhere it keeps a birthday in the season
  of the birth.
- *How often.* In 818 games, leaving out births and deaths in winter, which could be at either end of a year.

### For the owner to decide

- **A browser that's killed gives wakings back, with no warning.** In house 42 I woke four times in 30 seconds,
  killed Chromium and opened it again. The game was back at Spring 1946, with no answers. `stet doc PAGES.saving`
  says that up to a minute of saves can go this way. The settled limit covers only a save that fails and warns.
- **A save that can't be read opens the title screen without a word.** I cut one short by hand. I found no way
  for a player to cause it.

### What else was tried, and held

- **Links:** 23 odd addresses, and 15 odd numbers typed over an invitation. A link over a saved life and over
  a memoir, Back and Forward afterward, and Back to a page where "Leave this sill?" was still open.
- **Doing it twice:** double clicks and double taps on "Settle on the sill", "Go back to house 7", "Stay",
  "I know better" and its answers, also where "Leave", "Wake" or "Curl up and sleep" then comes under the finger.
  Only taps about half a second apart counted as two.
- **Keys:** with Ctrl, Alt or Meta, as capitals, after a click on the picture, and behind each dialog.
- **Saves:** two tabs answering at once, going on while the other asks "Who was this?", and leaving a life that
  the other has played further. Full storage, and damaged saves. With full storage the game warns, and a reload
  goes back to the last saved answer, as settled.
- **The story:** none of the 9999 games panicked or told the same line of its chronicle twice, and each had 30
  to 43 splashes. The most crowded life, in house 8995, fits a screen 320 pixels wide.

README.md said that the moss never matches faces that differ in two visible features, but skin tone isn't
counted. In house 45, waking in 1946 and 1969, it matches two women of different skin and nose. That looks
meant, so it's README.md that is corrected.
