# The Sausages Go Missing

A Punch and Judy stealth game, in HTML and SVG. You work the crocodile, who has to get a long
string of sausages offstage while six children tell the policeman everything that they can see.

It's written in Stet, whose pages are experimental, and has been tried only in Chromium.

    stet run --watch    # serves the page, and needs Node 22.15 or later
    stet prove          # proves the claims
    stet test           # runs the tests, some of which need Chromium
    stet release        # writes the site to site/dist

## How to play

Choose an act, and pick up the crocodile. Steer with the pointer, a finger, the arrow keys or WASD.
P pauses.

- **Hide** behind scenery or down a trapdoor. If he keeps still there, he reels the string in. The
  children at the ends of the row can see a little way round the edges.
- **Tease** the policeman. Five kinds of near miss earn laughs, and enough laughs open the stage
  door. A gag earns one less each time, down to one. He has to move about before the same gag works
  again, and nothing is funny for three seconds after a bonk.
- **Mind the string.** The truncheon breaks it, and so does tugging when it's caught on a hook.
  Touch a dropped piece to snatch it back before the policeman confiscates it, link by link.
- **Mind your head.** Being hit, or flying into the policeman, is a bonk, which drops everything.
  Three bonks end the act, and so does having every sausage confiscated.

A piece is stolen once its last link is through the door. The curtain call counts the links,
replays the loudest moment, and gives up to three stars. The browser remembers each act's best
getaway, and whether the sound is on.

The brief leaves open what laughs are for and how an act is lost. The door that needs laughs and
the three bonks are this page's answers. Without the door, a dash across the top would win.

## The rules that it keeps

The proofs are about the code in site/src/rules, and cover the calls that return.

**The policeman acts only on what he sees or what the audience has shouted.**
- Proved: adding, moving or removing anything that he can't see makes no difference to how he
  reacts. He hears nothing but the children's shouts. Each new lead is something that he sees or has
  already heard, and he strikes and grabs only at his lead. He can't see behind him, through the
  floor or behind scenery.
- Only tested: that he does give chase, that he turns just one beat after a shout, and the shape of
  his lantern's beam.

**Children shout only about things visible from their seats.**
- Proved: each shout is about one of the parts that the children were shown, and that part is
  visible from the shouter's seat as they shout. Nothing is visible in the cellar or the wings, or
  where the line of sight meets scenery or the policeman. "Behind you" and "in front of you" are
  only chosen for a spot on that side of him.
- Only tested: that they do shout, the rest of their words, the geometry of the sight lines and the
  scenery, and the list of parts.
- Sight goes by five points on the crocodile and the middle of each sausage, and treats the
  policeman as a rectangle. A bubble stays up long enough to read, even if the thing has moved.

**When the string breaks, its pieces add up to the original number of sausages.**
- Proved: the held, dropped, confiscated and stolen sausages always add up to the act's number. No
  piece is empty, and the two halves of a break add up to the piece that broke.
- Only tested: where it breaks, and how it swings, snags and is reeled in.

It's also proved that the clip for the replay holds the loudest frame that it was given, and that
the curtain call's count ends at the number that it was given. Handing them the right frames and
the right number is only tested, as are the laughs, the stars, the controls and what's drawn. The
notes of two sounds are tested, but nobody has listened to them.

## The code

| In site/src | |
|-|-|
| rules/ | The play itself, with no vars or views. Start at show.stet. |
| art/ | The SVG. theater.stet puts the layers in order. |
| panels/ | The playbill, the scoreboard and the notices beside the booth. |
| game.stet, controls.stet | The page's state, its clock and its input. |
| score.stet, synth.stet | The sound. |

The panel uses Stet's look. It leaves out widgets/dialog, since a modal would cover the curtain
call, and widgets/shortcuts, which reports presses while steering needs keys that are held.
