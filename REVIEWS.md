# Reviews

## 2027-01-08, at 2145f89

Two bugs, both in *Undo* once the clock has run. Each case below was seen on the page in Chromium, at 1280 by 800,
on a fresh watch. Letters are keys, and places are in the chart's meters. Use `p` to run the clock to each time.

### 1. Undo, a moment late, doesn't give back a drawn short cut

**Input.** Chart 34. At 08:10, drag Kittiwake straight to Market Quay, at (1096, 442). She'll tie up at 09:42, with
no mud on the way. At 08:47 press `d` by mistake, and at 08:50 press `z`. That's half a second later at Play.

**Right answer.** She has her line back, a few minutes late. The ticket says that Undo "gives her back the plan that
she had", and has to work "a moment late, with the clock running". README.md says that she rejoins a drawn line
"where it's easiest to reach". She's about 30 m from it, with water all the way: drawn back to it by hand, by
(490, 416), she ties up at 09:48 with no mud, and 2 crates spoil.

**What it did.** It sent her round by the channel, to meet the line some 250 m further on. So she misses the tide on
the next bank: "09:50 Aground for 9 h 37 min", and all 32 crates spoil. The preview shows that, but nothing says
that her short cut has gone.

The same happens here:
- Chart 6. At 08:10, drag straight to (1089, 329). Press `j` at 08:54, and `z` at 08:57. She heads away from her
  line, doubles back toward the sea, and ties up at 10:38. It was 09:42, and by hand it's 09:47.
- Chart 142, just one minute late. At 07:40, drag through (300, 400) and (382, 329) to (1096, 357). Press `j` at
  08:49, and `z` at 08:50. She ties up at 09:50. It was 09:14, and by hand it's 09:16.

It's common. Of 8,434 three-minute slips from a clear, straight line to Market Quay on charts 1 to 40, 1,022 left
her more than 20 minutes late.

### 2. After Undo, she sails over a crest that's too shallow for her

**Input.** Chart 120. At 06:00, drag Kittiwake straight to (950, 300). At 07:42 the preview has "07:43 Aground for
8 min" and "07:55 Anchors". Press `m` then, and `z` at 07:43.

**Right answer.** She has the same line back, so she can't pass its crest at (920, 305) until 07:51. SPEC.md says
that a boat grounds exactly when the water is shallower than her hull reaches, and README.md says that she sounds
every meter of a step.

**What it did.** The preview changes to "07:43 Aground for 1 min" and "07:48 Anchors", and she does just that. At
07:45 she has crossed the crest, with 1.65 m of water on it, drawing 1.72 m. She ends with 20 minutes of mud, against
27 with no slip. It's rare, and the most that she was short by on 300 charts was 12 cm.

### For the owner to decide

These follow README.md's rules, but could hurt a player. The preview shows each outcome.

- **A slip of `s` soon can't be taken back.** Chart 1: `m t j t s s`. She puts to sea at 06:08, under two seconds
  later at Play, and all 32 crates spoil. `z` then does nothing.
- **Nor can a slip of `g`, after one minute.** Chart 1: `m t j t s n n g`, and `z` at 08:51. She still leaves for the
  jetty, and the 8 crates aboard spoil. This is README.md's first question.
- **Later still, that `z` takes a good leg instead.** With the same keys and `z` at 09:55, her leg to sea goes, and
  she'll be aground at the jetty for 4 h 52 min. There's no redo. This is README.md's second question.
- **If a slip has tied her up, she stays for the pump after Undo.** Chart 233: at 07:40, drag through (300, 400) and
  (593, 209) to Deep Pier, at (554, 672). Press `j` at 08:34, and `z` at 08:37. She fills her tanks first, and her
  line, which was clear, grounds her for 10 h 24 min. All 27 crates spoil.
- **A start that comes back may no longer be clear.** Chart 9: `n n n n n m t j t s w d`, and `z` at 13:12. She waits
  until 14:40 as before, but from further in, so she's early at the shoal and grounds for 4 minutes.

### What else was tried

None of this found a bug.

- On the rules: 250 whole watches of random orders, drawn lines, waits and Undo, each on its own chart. Undo was never
  refused, an order that was taken back at once left no trace, and *Wait for water* never added mud.
- On every tenth chart: the pilot found each quay and the sea from every anchorage and slot, and no anchorage is
  too shallow.
- On the page: keys after Undo has dimmed, Ctrl+Z, odd chart numbers in the address, a new watch in the middle of
  one, best scores from two tabs, storage that's full or garbled, and *Wait for water* in a crowded harbor.
- The ticket's two mends hold, and a phone's layout was looked at both ways up. Real touch screens and other
  browsers weren't tried.
