# Reviews

Bugs 1 to 4 have since been fixed, and so has the slip of `g`. README.md gives the owner's other cases as limits.

## 2027-01-08, at 2145f89

Two bugs, both in *Undo* once the clock has run. Each case below was seen on the page in Chromium, at 1280 by 800,
on a fresh watch. Letters are keys, and places are in the chart's meters. Use `p` to run the clock to each time.

### 1. Undo, a moment late, doesn't give back a drawn short cut

**Input.** Chart 34. At 08:10, drag Kittiwake straight to Market Quay, at (1096, 442). She'll tie up at 09:42, with
no mud on the way. At 08:47 press `d` by mistake, and at 08:50 press `z`. That's half a second later at Play.

**Right answer.** She has her line back, a few minutes late. The ticket says that Undo "gives her back the plan that
she had", and has to work "a moment late, with the clock running". README.md says that she rejoins a drawn line
"where it's easiest to reach". She's about 30 m from it, with water all the way: drawn back to it by hand, by
(490, 416), she ties up at 09:48 with no mud, and 2 crates spoil.

**What it did.** It sent her round by the channel, to meet the line some 250 m further on. So she misses the tide on
the next bank: "09:50 Aground for 9 h 37 min", and all 32 crates spoil. The preview shows that, but nothing says
that her short cut has gone.

The same happens here:
- Chart 6. At 08:10, drag straight to (1089, 329). Press `j` at 08:54, and `z` at 08:57. She heads away from her
  line, doubles back toward the sea, and ties up at 10:38. It was 09:42, and by hand it's 09:47.
- Chart 142, just one minute late. At 07:40, drag through (300, 400) and (382, 329) to (1096, 357). Press `j` at
  08:49, and `z` at 08:50. She ties up at 09:50. It was 09:14, and by hand it's 09:16.

It's common. Of 8,434 three-minute slips from a clear, straight line to Market Quay on charts 1 to 40, 1,022 left
her more than 20 minutes late.

### 2. After Undo, she sails over a crest that's too shallow for her

**Input.** Chart 120. At 06:00, drag Kittiwake straight to (950, 300). At 07:42 the preview has "07:43 Aground for
8 min" and "07:55 Anchors". Press `m` then, and `z` at 07:43.

**Right answer.** She has the same line back, so she can't pass its crest at (920, 305) until 07:51. SPEC.md says
that a boat grounds exactly when the water is shallower than her hull reaches, and README.md says that she sounds
every meter of a step.

**What it did.** The preview changes to "07:43 Aground for 1 min" and "07:48 Anchors", and she does just that. At
07:45 she has crossed the crest, with 1.65 m of water on it, drawing 1.72 m. She ends with 20 minutes of mud, against
27 with no slip. It's rare, and the most that she was short by on 300 charts was 12 cm.

### For the owner to decide

These follow README.md's rules, but could hurt a player. The preview shows each outcome.

- **A slip of `s` soon can't be taken back.** Chart 1: `m t j t s s`. She puts to sea at 06:08, under two seconds
  later at Play, and all 32 crates spoil. `z` then does nothing.
- **Nor can a slip of `g`, after one minute.** Chart 1: `m t j t s n n g`, and `z` at 08:51. She still leaves for the
  jetty, and the 8 crates aboard spoil. This is README.md's first question.
- **Later still, that `z` takes a good leg instead.** With the same keys and `z` at 09:55, her leg to sea goes, and
  she'll be aground at the jetty for 4 h 52 min. There's no redo. This is README.md's second question.
- **If a slip has tied her up, she stays for the pump after Undo.** Chart 233: at 07:40, drag through (300, 400) and
  (593, 209) to Deep Pier, at (554, 672). Press `j` at 08:34, and `z` at 08:37. She fills her tanks first, and her
  line, which was clear, grounds her for 10 h 24 min. All 27 crates spoil.
- **A start that comes back may no longer be clear.** Chart 9: `n n n n n m t j t s w d`, and `z` at 13:12. She waits
  until 14:40 as before, but from further in, so she's early at the shoal and grounds for 4 minutes.

### What else was tried

None of this found a bug.

- On the rules: 250 whole watches of random orders, drawn lines, waits and Undo, each on its own chart. Undo was never
  refused, an order that was taken back at once left no trace, and *Wait for water* never added mud.
- On every tenth chart: the pilot found each quay and the sea from every anchorage and slot, and no anchorage is
  too shallow.
- On the page: keys after Undo has dimmed, Ctrl+Z, odd chart numbers in the address, a new watch in the middle of
  one, best scores from two tabs, storage that's full or garbled, and *Wait for water* in a crowded harbor.
- The ticket's two mends hold, and a phone's layout was looked at both ways up. Real touch screens and other
  browsers weren't tried.

## 2027-01-08, a second review, at b6e6891

This one looked where the first didn't: at the pointer, at touch, and at every chart. It found two more bugs, numbered
on from those above, which are still open. Each case was seen on the page in Chromium, on a fresh watch, at 1280 by
800 unless it says otherwise. Touch was Chromium's emulation.

### 3. Dragging a berthed boat out by her tag runs her aground on the quay wall

**Input.** Chart 1: `m n n n n n`. It's 12:21, and Kittiwake lies at Market Quay with 1.97 m under her keel. Press on
the words "Needs fuel" in her tag, at (1140, 404), and drag straight out from the quay to (985, 425). Move as a hand
does, up to 20 pixels at a time, since a single jump doesn't show it. In a page test, wait for the tags to settle, and
then `draw(tab, List.filled_by(32, i => (1140 - 5 * i, 404 + 21 * i / 31)))`.

**Right answer.** She casts off and heads out, to anchor at about 12:32 with no mud, as she does when she's dragged by
her hull. A tag is a handle for its boat, and there's a test that she "can be dragged by the end of her tag". The page
put the tag over the quay, and the pen only ever moved toward open water.

**What it did.** Her course first goes the other way, to the foot of the wall: "12:25 Aground for 6 h 53 min". Played
out, she spends just that on the mud, which costs 27 points. It's from 6 h 17 min to 7 h 18 min, by the speed of the
drag. The preview shows it, but once she has touched, *Undo* and the pilot can't get her off.

It happened from each place tried on that tag from x = 1120 eastward, and with the same keys on charts 2, 3 and 5, but
not 4 or 6. Near high water it only costs her a few minutes. It also happens by finger, at 390 by 844. On chart 3,
press `d t j n n n n`, and drag from her tag at (594, 83) out from the jetty: "11:13 Aground for 9 h 18 min".

### 4. On a phone, a tap that slips 7 pixels replaces her plan, and can send her catch to sea

**Input.** Chart 1, by touch at 390 by 844: `m t j t s`, or the same by the buttons. Tap the middle of Kittiwake's
tag, and let the finger slip 10 pixels up the screen, which is under 2 mm.

**Right answer.** She's chosen, and keeps her plan. README.md says that a click chooses a boat and a drag draws her
course. Chromium counts this as a tap, and sends a click. The page's own Play button takes a slip of 14 pixels as a tap.

**What it did.** Her plan becomes "To the sea". She sails at 06:08, under two seconds later at Play, and all 32 crates
spoil. *Undo* is no help after that. A slip of 7 pixels, on her tag or her hull, makes her plan "To an anchorage", and
one of 6 is safe. A tap on Market Quay that slips 7 pixels is ignored.

### For the owner to decide

- **A click on a quay may choose the boat that lies there.** Chart 1: `m t j t s n n b`, and click the middle of Market
  Quay's deck, at (1110, 445), to send Puffin. It chooses Kittiwake instead. A second try, on the signboard, then
  replaces Kittiwake's plan with a trip out and back. README.md says that a click on a quay sends the chosen boat.
- **With *Then* on, a drag from the boat herself adds a long line that nobody drew.** Chart 1: `n n n m t`, and drag
  Kittiwake through (300, 360) to Deep Pier, at (535, 625). Her leg runs from Market Quay straight over the flats to
  where she lies now, and only then follows the pen: "13:13 Aground for 6 h 02 min". The pilot's leg has no mud.
- ***Wait for water* can put another boat on the mud, and save her nothing.** Chart 88:
  `n n b d t j t s b b d t j t s w`. Kittiwake is aground for 4 h 55 min either way. But she now waits at the jetty,
  outside Puffin, who goes from no mud to 4 h 15 min. The preview says so. It follows the rule that on a tie she
  waits, and it's rare: one of 4,161 presses added over an hour to the other boats' mud and none to hers.

### What else was tried

None of this found a bug.

- On all 9,999 charts: the pilot finds each quay and the sea from every anchorage and slot. Every berth is level,
  every anchorage is deep enough at the last low water, and the relief harbormaster scores from 239 to 580.
- In 2,000 random runs of the pilot's orders on 100 charts: whenever *Wait for water* gave no refusal, it had nothing
  left to wait for.
- By touch: tapping, sliding and scrolling on the tide strip never leaves the clock held. The page doesn't overflow
  sideways at seven sizes from 320 by 568 to 1024 by 600, and the report reads well at 390 by 844.
- By mouse and keys: letting go outside the chart or the strip, a right click under the pen, a drag at Fast, a capital
  `M`, a chart number of five digits, and *Try again*.
- For speed: seven boats with six legs each keep up at Fast. After a line of some 40 km, no order took a quarter of a
  second. The report opens in half a second.
- Real touch screens, other browsers and screen readers still haven't been tried.
