import ./show { Show }
import ./understudy

test "every link is counted in turn, and then every frame of the clip is shown" {
  var play = Show(:high_street)
  var film = Reel(play)
  for _ in 0..each(0, 600) {
    play.tick(understudy.hand(play))
    film.record(play)
  }

  stolen = each(0, 1, 22)
  var finale = Finale(stolen), counts = Set<Int>(), frames = Set<Int>()
  while finale.segment != :bowing {
    if finale.segment == :counting {
      counts.add(finale.counted())
    } else {
      frames.add(finale.frame)
    }

    finale.tick(film)
  }

  expect counts.size == stolen + 1 and frames.size == film.clip.size
}
