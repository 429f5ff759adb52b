import ../planner
import ../samples { yard }
import ./footage { Footage }

test "the captions follow the move, one at a time" {
  footage = Footage(planner.plan(yard))
  captions = script(footage.shots[1], footage.reel)
  expect captions.map(caption => caption.from) == [0.0, 3.76, 9.06, 13.76, 19.06, 22.56]
  expect captions.map(caption => caption.until)
    == [3.76, 9.06, 13.76, 19.06, 22.56, footage.reel.seconds]
}

test "a move that's too short to coast has no caption for coasting" {
  var job = yard
  job.site.destination = 0.5
  footage = Footage(planner.plan(job))
  captions = script(footage.shots[1], footage.reel)
  expect captions.size == 5
    and captions.all(caption => caption.words != commentary(:timed, :coasting))
}
