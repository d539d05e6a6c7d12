# The Sausages Go Missing

A Punch and Judy stealth game, in HTML and SVG. You work the crocodile, who has to get a long
string of sausages offstage while six children tell the policeman everything that they can see.

It's written in Stet, whose pages are experimental, and has been tried only in Chromium.

    stet run --watch    # serves the page, and needs Node 22.15 or later
    stet prove          # proves the claims
    stet test           # runs the tests, some of which need Chromium
    stet release        # writes the site to site/dist

## How to play

Choose an act, and pick up the crocodile. Steer with the pointer, a finger, the arrow keys or WASD.
E leaves a link as bait, and P pauses. The "Paused" sign hangs below the cellar, clear of him.

- **Hide** behind scenery or down a trapdoor. If he keeps still there, he reels the string in. The
  children at the ends of the row can see a little way round the edges.
- **Tease** the policeman. Seven gags earn laughs, and enough laughs open the stage door. A gag pays
  its full worth once, and is then spent. He has to move about before the same gag pays again, and
  nothing is funny for three seconds after a bonk, or once he's leaving.
- **Vanish** to make every gag fresh. He's out of sight when neither a child nor the policeman can
  see him or a link that he holds, and he vanishes after one unbroken second of that. He has to be
  seen before each vanishing. A gag on the very tick of a vanishing comes after it.
- **Leave bait** with E or "Leave a link". One link falls from his jaws, unless he holds fewer than
  two, is dazed, snagged or leaving, or play is stopped. He won't snatch it until it has been about
  three links from his jaws, and once he does it's no longer bait. If the policeman pockets it while
  he's out of sight, that's "Wrong way".
- **Pop up.** Go down one trapdoor and come up the other, behind the policeman's back and no further
  from him than his beam is long.
- **Watch the policeman.** If the last that he saw or heard of the crocodile was low over a
  trapdoor, he checks the spot, is puzzled, and then guards the other one. If news from over one
  trapdoor is followed by news from over the other, at any height, he has caught on, and only
  glances toward the clue before he goes. He walks until the trapdoor is within reach, waits three
  seconds facing it, and goes back to his patrol. A fresh clue draws him off. So wait him out, or
  double back.
- **Mind the string.** The truncheon breaks it, and so does tugging when it's caught on a hook.
  Touch a dropped piece to snatch it back before the policeman confiscates it, link by link. What
  you snatch is tied to the tail of the string. He can't hit or pocket a piece that's hidden.
- **Mind your head.** A blow to the head or body, or flying into the policeman, is a bonk, which
  flings all that he holds, and disturbs no link that was already dropped. Three bonks end the act,
  and so does having every sausage confiscated. A blow on the tail isn't a bonk, and can earn
  "Missed me".

While he holds no link, the advice is to snatch one back, ahead of any other.

"Seen by" counts the children who can see him or a link that he holds. They still point at dropped
links, and shout about them. But the policeman can't get a link that's behind scenery, so they tire
of one there ten seconds after it was dropped, and he goes back to his rounds.

He must free a snag before he can leave. Once he's leaving, a blow can still cut the string, but he
always keeps some of it. A piece is stolen once its last link is through the door.
The curtain call counts the links, replays the loudest moment, and gives up to three stars. The
browser remembers each act's best getaway, and whether the sound is on.

The brief leaves open what laughs are for and how an act is lost. The door that needs laughs and
the three bonks are this page's answers. Without the door, a dash across the top would win.

### Limits

- Sight goes by points: six on the crocodile, and the middle of each sausage. So up to half a
  sausage, or his chin, feet or crest, can show unnoticed, and that doesn't stop a vanishing.
- The policeman guards on a hunch. A dive that he neither sees nor hears of doesn't bring one on,
  and a crocodile who was last seen passing low over a trapdoor does.
- He catches on to peeping only by where along the floor the news comes from. A flight that's
  reported over one trapdoor and next over the other looks like peeping. A peeper whose head or
  body is reported anywhere else in between makes him start again. And a few rhythms still get past
  him: 17 of 2,500 that were tried earned over three pop-ups in 20 peeps, and none over seven.
- A snatched piece jumps to the tail of the string at once, however far off that is. With empty jaws
  he grips a piece where he touches it, so both of its ends may trail.
- Only the knots bump into the boards, so a link may briefly lie across them. It can still be
  snatched.
- "Missed me" pays for ducking down a trapdoor, even for a blind peeper, since that's a real dodge
  at the risk of a bonk.
- E goes by its place on the keyboard, as WASD does, and P by its letter. So on another layout, the
  key for bait is the one where QWERTY has its E.

## The rules that it keeps

The proofs are about the code in site/src/rules, and cover the calls that return. They reach as far
as `Show.tick` and `Show.leave_bait`, which are what the page calls. On each tick the crocodile
moves, then everyone looks, and then the policeman acts. So "really there" and "out of sight" mean
at the moment of looking. There are 60 ticks in a second. A beat is the 0.8 seconds that a shout
takes to sink in, and a lead is the clue that the policeman is acting on.

**The policeman acts only on what he sees or what the audience has shouted.**
- Proved: in two shows where he starts a tick alike, and sees and hears the same, he walks, faces
  and aims the same, whatever is hidden. He hears every shout and nothing else.
- Proved: each new lead is something real that he sees, or the latest shout once it's a whole beat
  old. He does turn toward that shout then, unless he can see something or is in the middle of a
  whistle, a blow or a grab.
- Proved: he takes aim only at what he sees within reach. His blow or grab lands on that spot, and
  harms only a crocodile who's in the open near it, or a piece with a sausage that is. A bonk still
  drops his string, even if it's hidden.
- Proved: he can't see behind him, beyond his lantern's beam, through the floor or behind scenery.
- Only tested: that he does see what's lit, gives chase and strikes, that he walks forward at a
  walking pace, how far he can reach, and the bonk for flying into him.

**The policeman never gets stuck on guard.**
- Proved: once he has set out to guard, and is left alone, he's back on patrol within 10.5 seconds.
  He keeps still at the trapdoor, for three seconds at most. He doesn't go on guard again without
  news.
- "Left alone" means that he sees nothing, hears nothing and has no shout sinking in.
- Proved: nobody shouts about a link behind scenery once it has been loose for ten seconds. Only
  tested: that a link's time goes up on every tick of the show, that he pockets those in the open,
  and that he's patrolling and guarding again within 30 seconds.
- Proved: he suspects a trapdoor only for the crocodile or a held link within two links' length of
  its middle, measured along the floor. He sets out facing the other one, and never while a shout is
  sinking in. Anything that he sees, or a shout that's a beat old, draws him off.
- Proved: while he has one trapdoor in mind, a clue of the crocodile's head or body over the other
  makes him suspect peeping, however high it is.
- Only tested: that he does go on guard and how soon, where he stops, that he waits the whole three
  seconds, that he returns to his patrol from anything but guarding, and that "Pop-up" can still be
  earned in each act. So are which clues he weighs, what he does about peeping, and how little that
  then pays.

**Children shout only about things visible from their seats.**
- Proved: each shout is about something that's really there, is the kind of thing that its words
  name, and is visible from the shouter's seat. Nothing is visible in the cellar or the wings, or
  where the line of sight meets scenery or the policeman.
- Proved: "behind you" and "in front of you" are only chosen for a spot on that side of him, "up in
  the air" for one that's higher than his helmet, "over your head" for one that's close to him too,
  and a prop or a trapdoor for one near it.
- Proved: each child points at something real that's visible from their seat, and at nothing only
  if there's none, apart from links that they've tired of. "Seen by" is the number of seats from
  which he, or a link that he holds, is visible. The crocodile's head and every sausage are among
  the things to see.
- Only tested: that they do see what's in the open and shout about it, that his eyes, snout and
  tail are among the things to see, whose turn it is, and the words for each place.
- Sight treats the policeman as a rectangle. A bubble stays up long enough to read, even if the
  thing has moved.

**When the string breaks, its pieces add up to the original number of sausages.**
- Proved: the held, dropped, confiscated and stolen sausages always add up to the act's number. No
  piece is empty, and the two halves of a break add up to the piece that broke.
- Proved: all the links that he holds are one piece. A snatch moves links from dropped to held, and
  gains or loses none.
- Proved: no break, snag or bonk changes the stolen or the confiscated count. Links are confiscated
  one at a time, from a loose piece, and only by the policeman's grab.
- Proved: a bonk changes neither the place nor the speed of a link that was already dropped, and
  bait stays bait.
- Proved: nothing is stolen until he has his laughs and has reached the door. From then on, just the
  pieces that are wholly through it are stolen, and the curtain waits until he holds none. A lost
  act steals nothing.
- Proved: an act is lost only after three bonks, or once every sausage has been confiscated. The
  string is never caught while he's leaving.
- Only tested: where it breaks, when he snatches, how it swings, snags and is reeled in, that a
  mended string trails as far as an unbroken one, and that a getaway ends.

**No gag pays twice without a vanishing, and he vanishes only after a whole second out of sight.**
- Proved: a spent gag stays spent until he vanishes, which makes them all fresh before any gag on
  that tick. A tick's laughs are just the full worth of the gags that it spends, once each.
- Proved: he vanishes just when 60 ticks in a row have passed out of sight, straight after one in
  sight. He's in sight just when a child or the policeman sees one of his points or a held link.
- Only tested: what counts as each gag, moving about between uses, that a spent gag makes no noise,
  that sweeping leaves the door shut, and that each act can be won with every link.

**Bait is one link, which has to be seen to be known about.**
- Proved: leaving bait moves exactly one link from held to dropped, and changes nothing but the
  sausages. It changes nothing at all if he holds fewer than two, or is dazed, snagged or leaving.
- Proved: bait is always a single loose link. So what's proved above of the policeman and the
  children covers it: he learns of it only by sight or a shout, and they shout only if they see it.
- Only tested: the key and the button, that they do nothing in a pause, when he can snatch bait
  back, and "Wrong way".

**The advice doesn't strand him.**
- Proved: while he's sneaking with empty jaws, it tells him to touch a link. It sends him to the
  door only if that's open, he holds a link and the string is free, and tells him to let his bait be
  pocketed only if he holds a link. The claims know each piece of advice by its first words.
- Only tested: the rest of its words, and which advice he gets otherwise.

It's also proved that no laugh is earned while he's safe from a bonk, that the clip for the replay
holds the loudest frame that it was given, that an act's review has its stolen count, and that the
curtain call's count ends at the number that it was given. Handing those over is only tested, as are
the stars, the controls, the playbill's demo and all that's drawn. The notes of two sounds are
tested, but nobody has listened to them.

The claims share their geometry with the code, so that's only tested: distances, which side of the
policeman a spot is on, where a line of sight passes, and what he and the scenery cover.

rules/whole_acts.tests plays generated routes as far as the curtain, and checks every tick. It also
arranges getaways with a mended string, with a snag, and with a blow at each moment in the doorway.
Only one of its routes reaches the door snagged, so retuning the physics may mean finding another.

## The code

| In site/src | |
|-|-|
| rules/ | The play itself, with no vars or views. Start at show.stet. fair_play.stet is all proof. |
| art/ | The SVG. theater.stet puts the layers in order. |
| panels/ | The playbill, the scoreboard and the notices beside the booth. |
| game.stet, controls.stet | The page's state, its clock and its input. |
| score.stet, synth.stet | The sound. |

On a phone the panel lists the gags without their recipes during play, and gives them in a pause.

The panel uses Stet's look. It leaves out widgets/dialog, since a modal would cover the curtain
call, and widgets/shortcuts, which reports presses while steering needs keys that are held.
