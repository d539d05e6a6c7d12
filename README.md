# The Sausages Go Missing

This is a Punch and Judy stealth game for a web browser, drawn in HTML and SVG. You are the
crocodile, and have to get a long string of sausages offstage while six children tell the policeman
everything that they can see. In this file, "he" is always the policeman.

## Running it

The game is written in Stet, whose pages are experimental, and has been tried only in Chromium.

    stet run --watch    # serves the page, and needs Node 22.15 or later
    stet prove          # proves the claims
    stet test           # runs the tests, some of which need Chromium
    stet release        # writes the site to site/dist

## How to play

Choose an act, and pick up the crocodile. Steer with the pointer, a finger, the arrow keys or WASD.
E leaves a link as bait, and P or Escape pauses.

Tease the policeman with near misses, called gags, until you have enough laughs to open the stage
door on the right. Then leave by it with as many links as you can. Between gags, hide behind scenery
or down a trapdoor. If he guards the other trapdoor, wait him out or double back.

To try it, run `stet run --watch` and open http://127.0.0.1:8080.

1. Click "Play act I". A sign says "Pick up the crocodile", and the panel says "12 held".
2. Click "Play", and press E. The panel says "11 held + 1 dropped", and advises "Your bait is down.
   Be out of sight when he pockets it."
3. Hold the up arrow for two seconds. You rise above the butcher's shop, the children point and
   shout, and the panel says that you're "In sight" and seen by "6 children".
4. Press P. The sign says "Paused", and everyone stops.

## The rules

There are 60 ticks in a second. On each tick you move, then everyone looks, and then the policeman
acts. The rules about sight apply at the moment of looking.

### 1. The policeman acts only on what he sees or what the audience has shouted

A shout takes a beat, which is 0.8 seconds, to sink in.

**Proved**
- In two shows where he starts a tick alike, and sees and hears the same, he walks, faces and aims
  the same, whatever is hidden. He hears every shout and nothing else.
- Each new clue that he acts on is something real that he sees, or the latest shout once it's a beat
  old. He does turn toward that shout then, unless he can see something or is in the middle of a
  whistle, a blow or a grab.
- He can't see behind him, beyond his lantern's beam, through the floor or behind scenery.
- He takes aim only at what he sees within reach. His blow or grab lands on that spot, and harms you
  or a piece of string only if you or one of its links is in the open nearby. A bonk still drops
  your string, even if that's hidden.

**Only tested**
- He sees what's lit, gives chase, and strikes what's within five links' length of his shoulder. He
  always walks forward, at a walking pace.
- A blow to your head or body is a bonk, and so is flying into him. A blow on your tail isn't one,
  and can earn "Missed me".

### 2. The policeman never gets stuck on guard

**Proved**
- He suspects a trapdoor only for a clue of you or your string within two links' length of its
  middle, measured along the floor. He sets out facing the other one, and never while a shout is
  sinking in. Anything that he sees, or a shout that's a beat old, draws him off.
- While he has one trapdoor in mind, a clue of your head or body over the other makes him suspect
  peeping, however high it is.
- If he sees and hears nothing, and has no shout sinking in, he's back on patrol within 10.5 seconds
  of setting out. He keeps still at the trapdoor, for three seconds at most, and doesn't go on guard
  again without news.
- Nobody shouts about a link behind scenery, where he can't get it, once it has been loose for ten
  seconds.

**Only tested**
- If the last that he saw or heard of you was low over a trapdoor, he checks the spot, is puzzled,
  and then guards the other one. Which clues he weighs, and how he ranks them, is only tested too.
- Once he suspects peeping, he only glances toward the clue before he goes, so peeping pays little.
- He walks until the trapdoor is within reach, and waits the whole three seconds facing it. He
  returns to his patrol from his other duties too.
- A dropped link's time goes up on every tick. He pockets the links that are in the open, and is
  patrolling and guarding again within 30 seconds of a drop.

### 3. Children shout only about things visible from their seats

**Proved**
- Each shout is about something that's really there, is the kind of thing that its words name, and
  is visible from the shouter's seat. Nothing is visible in the cellar or the wings, or where the
  line of sight meets scenery or the policeman.
- "Behind you" and "in front of you" are only chosen for a spot on that side of him, "up in the air"
  for one that's higher than his helmet, "over your head" for one that's close to him too, and a
  prop or a trapdoor for one near it.
- Each child points at something real that's visible from their seat, if there is anything, apart
  from the old links in rule 2. Your head and every link, held or dropped, are among the things to
  see.
- "Seen by" is the number of seats from which you or your string can be seen.

**Only tested**
- The children take turns to shout about what's in the open, including your eyes, snout and tail,
  and use the right words for each place.
- Those at the ends of the row can see a little way round the edges of scenery.

### 4. When the string breaks, its pieces add up to the original number of sausages

**Proved**
- The held, dropped, confiscated and stolen links always add up to the act's number. No piece is
  empty, and the two halves of a break add up to the piece that broke.
- All the links that you hold are one string. Snatching a piece moves its links from dropped to
  held.
- No break, snag or bonk changes the stolen or the confiscated count. Links are confiscated one at a
  time, from a loose piece, and only by his grab.
- A bonk changes neither the place nor the speed of a link that was already dropped, and bait stays
  bait.
- Nothing is stolen until you have your laughs and have reached the door, and you must free a snag
  before you can leave. From then on the string never catches, and you always keep some of it.
- While you leave, just the pieces that are wholly through the door are stolen, and the curtain
  waits until you hold nothing.
- An act is lost only after three bonks, or once every link has been confiscated. A lost act steals
  nothing.

**Only tested**
- The string drags, swings and catches on hooks. If you keep still in a hiding place, you reel it
  in.
- It breaks where the truncheon hits it, even while you're leaving, or at a hook if you keep
  tugging. A bonk flings all of it from your jaws.
- You snatch a dropped piece back by touching it. It's tied to the tail of your string, which then
  trails as far as an unbroken one.
- A getaway always ends, and so does an act that's lost. Each act can be won with every link.

### 5. No gag pays twice without a vanishing, which takes a whole second out of sight

**Proved**
- Laughs come only from a fresh gag, which pays its full worth and is then spent. Only a vanishing
  makes the gags fresh again, and it comes before any gag on the same tick.
- You vanish just when 60 ticks in a row have passed out of sight, straight after one in sight.
  You're in sight just when a child or the policeman sees you or your string.
- No laugh is earned while you're safe from a bonk, or once you're leaving.

**Only tested**
- There are seven gags, and the panel says how to earn each. "Pop-up" is going down one trapdoor and
  coming up the other, behind his back and no further from him than his beam is long. It can be
  earned in every act. "Wrong way" is being out of sight when he pockets your bait.
- You have to move about before the same gag pays again, and you're safe for about three seconds
  after a bonk.
- A spent gag makes no noise, and sweeping to and fro above his helmet leaves the door shut.

### 6. Bait is one link, which has to be seen to be known about

**Proved**
- Leaving bait moves exactly one link from held to dropped, and changes nothing but the sausages. It
  does nothing if you hold fewer than two, or are dazed, snagged or leaving.
- Bait is always a loose link, so rules 1 and 3 cover it like any other.

**Only tested**
- E and the "Leave a link" button each drop one from your jaws, unless play is stopped.
- You can't snatch bait until it has been about three links' length from your jaws. Once you do,
  it's no longer bait.

### 7. The advice doesn't strand you

**Proved**
- While your jaws are empty and you aren't leaving, the advice is to snatch a link, ahead of any
  other.
- It sends you to the door only if that's open, you hold a link and the string is free. It tells you
  to let your bait be pocketed only if you hold a link.

**Only tested**
- Each piece of advice has the right words, and you get the right one at other times.

### 8. The curtain call counts the stolen links, and replays the loudest moment

**Proved**
- An act's review has its stolen count, the counting ends at the number that it was given, and the
  replay holds the loudest frame that it was given.

**Only tested**
- The page hands over the right number and the right frames, and awards up to three stars.
- The browser remembers each act's best getaway, and whether the sound is on.

### What the proofs leave out

The proofs are about the code in site/src/rules, as far as `Show.tick`, `Show.leave_bait` and
`Advice.of`, which the page calls. They cover the calls that return. They share their geometry with
the code, so that's only tested: distances, which side of the policeman a spot is on, where a line
of sight passes, and what he and the scenery cover.

The controls, the playbill's demo and all that's drawn are only tested. So are the notes of two
sounds, but nobody has listened to them.

## Limits

- Sight goes by points: six on the crocodile, and the middle of each link. So up to half a link, or
  your chin, feet or crest, can show unnoticed, and that doesn't stop a vanishing. The children's
  sight treats the policeman as a rectangle.
- A speech bubble stays up long enough to read, even if the thing has moved.
- The "Paused" sign hangs below the cellar, clear of you, but it can cover a speech bubble.
- The policeman doesn't guard for a dive that he neither sees nor hears of, and he does if you were
  only passing low over a trapdoor.
- He catches on to peeping only by where along the floor the news comes from. A flight that's
  reported over one trapdoor and next over the other looks like peeping, and news of your head or
  body anywhere else in between makes him start again. A few rhythms of peeping still get past him.
- "Missed me" pays for ducking down a trapdoor, even if you peep blindly, since that's a real dodge
  at the risk of a bonk.
- A snatched piece jumps to the tail of the string at once, however far off that is. With empty jaws
  you grip a piece where you touch it, so both of its ends may trail.
- Only the knots bump into the boards, so a link may briefly lie across them. It can still be
  snatched.
- E goes by its place on the keyboard, as WASD does, and P by its letter. So on another layout, the
  key for bait is the one where QWERTY has its E.
- On a phone, the panel says how to earn each gag only in a pause.

SPEC.md leaves open what laughs are for and how an act is lost. The door that needs laughs and the
three bonks are this game's answers. Without the door, a dash across the top would win.

## The code

| In site/src | What it holds |
|-|-|
| rules/ | The play itself, with no vars or views. Start at `Show.tick` in show.stet, whose claims are numbered as the rules are here. |
| rules/show/ | The parts of show.stet: flying, looking, blows, laughs, bait and endings. |
| rules/policeman.stet, hunch.stet | His mind, and which clues he believes. |
| rules/sausages.stet, comedy.stet, advice.stet | Where every link is, what earns each gag, and what you're told to do. |
| rules/proofs/ | The proofs about the policeman: fair_play.stet for rule 1, and guarding.stet for rule 2. |
| art/ | The SVG. theater.stet puts the layers in order. |
| panels/ | The playbill, the scoreboard and the notices beside the booth. |
| app.stet, game.stet, controls.stet | The page, its state and clock, and its input. |
| score.stet, synth.stet | The sound. |

Tests sit beside the code that they test, or in a file that's named for their subject. Tests of the
page share helpers.tests, and tests of whole shows share rules/show.tests.

rules/whole_acts.tests plays generated routes and awkward getaways, and checks every tick. Only one
of its routes reaches the door snagged, so retuning the physics may mean finding another.

Some spec functions and checks look like copies of the code, such as `next_scene`, `count_after` and
the `check_` functions in whole_acts.tests. Keep them separate, so that one slip can't change both.

The panel uses Stet's look. It leaves out widgets/dialog, since a modal would cover the curtain
call, and widgets/shortcuts, which reports presses while steering needs keys that are held.
