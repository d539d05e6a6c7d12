import ./acts { Act }
import ./understudy
import ./vector { Vector }

test "the clip is an unbroken run of frames around the loudest of the whole act" {
  var play = Show(each(Act.all))
  var reel = Reel(play), noises: List<Int> = [0]
  while play.progress is not :over(_) and play.ticks < 3000 {
    play.tick(understudy.hand(play))
    reel.record(play)
    noises.push(play.noise)
  }

  loudest = noises.find(noises.max() else 0) else panic("there's a loudest")
  (first, last) = (max(loudest - 130, 0), min(loudest + 80, play.ticks))
  expect loudest > 0 and reel.loudest().ticks == loudest
  expect reel.clip.map(frame => frame.ticks) == List.filled_by(last - first + 1, i => first + i)
}

test "a shout beats silence, and a bonk beats a shout" {
  var play = Show(:high_street)
  var reel = Reel(play), titles: List<Text> = [reel.title()]
  while play.bonks == 0 {
    play.tick(Vector(1000.0, 410.0))
    reel.record(play)
    if titles.last() != reel.title() { titles.push(reel.title()) }
  }

  expect titles == ["Not a peep", "He’s over THERE!", "Bonk!"]
}
