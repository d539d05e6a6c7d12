# Reviews

## 2027-01-08, at c3ff358

Places are in the picture's units (1200 across, with the floor at y = 500). Each finding was seen in
the page. The counts of dives and rhythms come from driving `Show.tick` with a player's moves alone.

**Tried, with nothing found:**
- Some 3,000 dives in the beam, in every act, from many angles and with strings of many lengths. He
  guarded the other trapdoor, facing it and within reach, after each one that cost no link.
- Some 1,200 slips behind the shop. He guarded only when the snout had been over the opening.
- 900 random acts with bait. No panic, no way through the floor, no link stuck in the boards, and no
  endless guard, snag or getaway.
- A pause and a restart during a guard, a phone's screen, full storage, a best saved by another tab
  in mid-act, and a loss after a win.

### Bugs

**1. He never catches on to a peeper who jumps a little higher.**
- Input: open act II, and at once hold the pointer at (410, 585) for 2.5 s, (410, 330) for 0.5 s and
  (410, 585) for 417 ms. Do the same at x = 660, and keep alternating, for 20 peeps. Never look at
  the policeman.
- Right answer: few pop-ups after the first. The ticket says that he "should catch on to a player
  who keeps peeping", and README.md that news from one trapdoor and then the other means he "only
  glances toward the clue before he goes".
- What it did: "Pop-up" paid on 19 of the 20 peeps, for 209 laughs in 68 seconds, with no bonk and
  all 16 links. The third star needs 50. He saw every peep, yet each time he walked to the old spot,
  puzzled for the full time, and never reached his post.
- It needs the right timing. Of 400 rhythms in acts II and III, two did this well, and about two
  dozen earned five or more pop-ups in 20 peeps. Nearly all of those aimed at y = 330 or higher.

**2. With empty jaws he's told to leave, and the door won't let him.**
- Input: in act I, open the door, and press E eleven times in the cellar. Take one bonk, hide until
  the policeman has pocketed the last link, and go to the door at (1065, 430).
- Right answer: advice to fetch a link, since he can't leave without one.
- What it did: with "11 dropped + 1 confiscated", the advice was "The stage door is open! Leave now,
  or stay for more laughs." He stood in the doorway, and nothing happened or said why.

### For the owner to decide

**Should one link that he can't see switch guarding off for the rest of the act?** It follows from
the rules, since every shout is a fresh clue, and "never stuck" is proved only for when nobody shouts.
- Input: in act I, go to (315, 450), press E, and move away. The bait lies just behind the shop's
  edge, where a child can see it and the policeman never can.
- The children shout about it for ever, and he never pockets it or gives up. With the crocodile
  hidden, he stayed between x = 370 and 446 for the whole two minutes that were watched.
- None of 88 dives in the beam then got him to the other trapdoor within a minute.
- Blind peeping earned 5 to 9 pop-ups in 20 peeps, in each of nine rhythms. Without the bait, the
  same rhythms earned one between them. The bait can be fetched again before leaving.

README.md's question about "Missed me" is still open. In act I, blind peeping every three seconds or
so earned up to 58 laughs in 20 peeps with no pop-up at all, where the third star needs 30.

## 2027-01-08, a second look, at ce9fa97

This one left guarding alone, and looked at the string, bait, the controls and the curtain call.
Each finding was seen in the released page, in Chromium and in real time. The counts come from
driving `Show.tick` and `Show.leave_bait` with a player's moves alone.

**Tried, with nothing found:**
- 1,560 random routes by the hooks, the hiding places and the cellar. No knot went through the
  boards, and the string was reeled out of sight in each of some 1,400 long hides.
- 901 snags, each eased after a quarter of a second by letting go, by keeping still and by going
  back to the hook. All came free, and none snapped.
- Touch, a pointer outside the booth, blocked storage, dark mode, and windows from 320 to 1400 wide.
- A replay started twice, a phone turned during it, and "Play it again" tapped twice.
- Nearly three minutes of act III, which kept 60 frames a second and stayed at about 5 MB.

### Bugs

**1. Five seconds of bait gets rid of the string, and he still has every link.**
- Input: open act III, pick him up at (235, 410), and press E 21 times, about 150 ms apart. Point at
  (235, 370) for half a second and at (247, 476) for a second and a half. Then fly anywhere.
- Right answer: 22 held links can be seen, and are a burden. SPEC.md has "a long string of sausages
  trailing behind", whose links "drag, swing and snag".
- What it did: the panel said "22 held" and "Not seen yet". All 22 hung from one spot in his jaws,
  on top of each other and behind his body. In flight no sausage showed at all, and at rest only the
  tip of one.
- Nothing trails or catches for the rest of the act, and it works in all three. The same 150 random
  flights among the hooks had 218 snags and 328 breaks with the string whole, and none after this.
  The demo's puppeteer stole every link of act III in 50 of 50 tries after it, and in 31 without.

**2. With empty jaws he's told to let the policeman pocket his last links, which loses the act.**
- Input: open act I, and at once hold the pointer at (1020, 290) for 2.5 s. Press E three times, go
  to (880, 400) until he's bonked, and then hide behind the cloud at (880, 215).
- Right answer: advice to snatch a link back. He holds none, and having them all confiscated ends
  the act.
- What it did: at "3 dropped + 9 confiscated", the advice changed from "Touch the dropped sausages
  to snatch them back" to "Your bait is down. Be out of sight when he pockets it." He stayed hidden,
  and two seconds later it was "No supper tonight!" With one link left, the advice was "“Wrong way”
  is spent. Show yourself, then hide again."
- It's rare, since a bonk usually leaves some link where the policeman never gets it. It's akin to
  the first review's bug 2, but here the door is shut, and the advice costs the act.

### For the owner to decide

- **Should E go by its letter or by its place?** It goes by its place, though the button and the
  playbill say "E". With the key events of a Dvorak keyboard, E left no bait, and steered him out
  from behind the shop into sight. With Colemak's it did nothing. P goes by its letter, so with a
  Russian keyboard's it didn't pause.
- **Should the "Paused" sign cover the cellar?** Pause with him at (450, 590). It says "Click him,
  touch him", and hides all of him but the tops of his eyes. A click anywhere in the picture does
  resume play.
