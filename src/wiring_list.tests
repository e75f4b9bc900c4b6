import ./samples

test "each bulb is listed under its own drum's circuit, with its own lamp" {
  var list = List<u8>()
  write(samples.three_drums(), bytes => list.extend(bytes))
  expect list.utf8_lossy().lines()[1..] == [
    "quick:1,5,wink,eye,1,0.0,500.0,red,5",
    "quick:2,5,wink,eye,2,250.0,500.0,red,5",
    "slow:1,7.5,wave,crest,1,0.0,0.0,green,7.5",
    "slow:2,7.5,wave,crest,2,250.0,0.0,green,7.5",
    "slow:3,5,wave,foam,1,500.0,0.0,red,5",
    "steady:1,7.5,lantern,wick,1,500.0,500.0,green,7.5",
  ]
}
