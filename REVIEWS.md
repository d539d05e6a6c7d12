# Reviews

## 2027-01-08, at c3ff358

Places are in the picture's units (1200 across, with the floor at y = 500). Each finding was seen in
the page. The counts of dives and rhythms come from driving `Show.tick` with a player's moves alone.

**Tried, with nothing found:**
- Some 3,000 dives in the beam, in every act, from many angles and with strings of many lengths. He
  guarded the other trapdoor, facing it and within reach, after each one that cost no link.
- Some 1,200 slips behind the shop. He guarded only when the snout had been over the opening.
- 900 random acts with bait. No panic, no way through the floor, no link stuck in the boards, and no
  endless guard, snag or getaway.
- A pause and a restart during a guard, a phone's screen, full storage, a best saved by another tab
  in mid-act, and a loss after a win.

### Bugs

**1. He never catches on to a peeper who jumps a little higher.**
- Input: open act II, and at once hold the pointer at (410, 585) for 2.5 s, (410, 330) for 0.5 s and
  (410, 585) for 417 ms. Do the same at x = 660, and keep alternating, for 20 peeps. Never look at
  the policeman.
- Right answer: few pop-ups after the first. The ticket says that he "should catch on to a player
  who keeps peeping", and README.md that news from one trapdoor and then the other means he "only
  glances toward the clue before he goes".
- What it did: "Pop-up" paid on 19 of the 20 peeps, for 209 laughs in 68 seconds, with no bonk and
  all 16 links. The third star needs 50. He saw every peep, yet each time he walked to the old spot,
  puzzled for the full time, and never reached his post.
- It needs the right timing. Of 400 rhythms in acts II and III, two did this well, and about two
  dozen earned five or more pop-ups in 20 peeps. Nearly all of those aimed at y = 330 or higher.

**2. With empty jaws he's told to leave, and the door won't let him.**
- Input: in act I, open the door, and press E eleven times in the cellar. Take one bonk, hide until
  the policeman has pocketed the last link, and go to the door at (1065, 430).
- Right answer: advice to fetch a link, since he can't leave without one.
- What it did: with "11 dropped + 1 confiscated", the advice was "The stage door is open! Leave now,
  or stay for more laughs." He stood in the doorway, and nothing happened or said why.

### For the owner to decide

**Should one link that he can't see switch guarding off for the rest of the act?** It follows from
the rules, since every shout is a fresh clue, and "never stuck" is proved only for when nobody shouts.
- Input: in act I, go to (315, 450), press E, and move away. The bait lies just behind the shop's
  edge, where a child can see it and the policeman never can.
- The children shout about it for ever, and he never pockets it or gives up. With the crocodile
  hidden, he stayed between x = 370 and 446 for the whole two minutes that were watched.
- None of 88 dives in the beam then got him to the other trapdoor within a minute.
- Blind peeping earned 5 to 9 pop-ups in 20 peeps, in each of nine rhythms. Without the bait, the
  same rhythms earned one between them. The bait can be fetched again before leaving.

README.md's question about "Missed me" is still open. In act I, blind peeping every three seconds or
so earned up to 58 laughs in 20 peeps with no pop-up at all, where the third star needs 30.
