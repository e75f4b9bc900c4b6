# A Durga Puja entrance: the goddess's face under a running arch, a lotus that opens, a drummer,
# and a turning wheel and an oil lamp above them. Lengths are in millimeters.
limit 300
motor 1440

lamp gold   watts=2.5 color=ffb020
lamp white  watts=2.5 color=fff0d8
lamp red    watts=2   color=ff2818
lamp pink   watts=2   color=ff50a0
lamp green  watts=2   color=30e040
lamp blue   watts=3   color=3080ff
lamp flame  watts=7   color=ff8a10 warm=70 cool=200

drum gate frame=200 diameter=120
drum side frame=200 diameter=180

panel arch drum=gate
  line  left  gold 24 -1100,0 -1100,1150
  arc   left  gold 35 0,1200 1100 180 91.3
  line  right gold 24 1100,0 1100,1150
  arc   right gold 35 0,1200 1100 0 88.7
  line  rim   red 20 -1180,0 -1180,1140
  arc   rim   red 63 0,1200 1180 180 0
  line  rim   red 20 1180,1140 1180,0
  line  inner green 20 -1020,0 -1020,1140
  arc   inner green 55 0,1200 1020 180 0
  line  inner green 20 1020,1140 1020,0
  frame rim left:1/4 left:2/4 right:1/4 right:2/4 inner:1/2
  frame rim left:2/4 left:3/4 right:2/4 right:3/4 inner:1/2
  frame rim left:3/4 left:4/4 right:3/4 right:4/4 inner:2/2
  frame rim left:4/4 left:1/4 right:4/4 right:1/4 inner:2/2

panel durga drum=gate at=0,950
  curve face  gold 56 -520,380 -600,-420 0,-640 600,-420 520,380
  curve eyes  white 28 -80,50 -230,230 -470,130 -280,-40 -80,50
  curve eyes  white 28 80,50 230,230 470,130 280,-40 80,50
  arc   eyes  blue 8 -250,92 36 0 360
  arc   eyes  blue 8 250,92 36 0 360
  curve brows gold 13 -80,170 -240,320 -460,240
  curve brows gold 13 80,170 240,320 460,240
  curve third red 16 0,190 -90,290 0,400 90,290 0,190
  curve nose  gold 6 -65,-190 0,-260 65,-190
  curve lips  red 24 -160,-370 -60,-300 0,-345 60,-300 160,-370 0,-510 -160,-370
  arc   ring  white 18 205,-225 115 0 360
  curve crown gold 30 -560,400 0,540 560,400
  line  crown gold 56 -570,440 -600,720 -370,600 -290,870 -140,700 0,1080 140,700 290,870 370,600 600,720 570,440
  arc   gems  green 6 -290,650 30 0 360
  arc   gems  red 10 0,690 55 0 360
  arc   gems  green 6 290,650 30 0 360
  frame face eyes brows nose lips crown ring:1/3 ring:2/3 third gems:7-16
  frame face eyes brows nose lips crown ring:2/3 ring:3/3 third gems:7-16
  frame face eyes brows nose lips crown ring:3/3 ring:1/3 third gems:7-16
  frame face eyes brows nose lips crown ring:1/3 ring:2/3 gems:1-6 gems:17-22
  frame face eyes brows nose lips crown ring:2/3 ring:3/3 gems:1-6 gems:17-22
  frame face eyes brows nose lips crown ring:3/3 ring:1/3 gems:1-6 gems:17-22

panel lotus drum=side at=-2050,420
  curve bud   pink 30 0,60 -210,420 0,680 210,420 0,60
  curve inner pink 30 -35,49 -417,216 -400,550 -77,463 -35,49
  curve inner pink 30 35,49 77,463 400,550 417,216 35,49
  curve outer pink 30 -57,19 -464,-70 -647,210 -335,330 -57,19
  curve outer pink 30 57,19 335,330 647,210 464,-70 57,19
  line  heart gold 6 0,220 0,470
  curve stem  green 8 0,0 -50,-150 0,-290
  curve stem  green 22 -60,-240 -300,20 -560,-120 -330,-330 -60,-240
  curve stem  green 22 40,-240 300,20 560,-120 330,-330 40,-240
  curve water blue 32 -680,-390 -510,-310 -340,-390 -170,-470 0,-390 170,-310 340,-390 510,-470 680,-390
  frame stem water:1/4 water:2/4 bud
  frame stem water:2/4 water:3/4 bud
  frame stem water:3/4 water:4/4 bud inner
  frame stem water:4/4 water:1/4 bud inner outer
  frame stem water:1/4 water:2/4 bud inner outer heart
  frame stem water:2/4 water:3/4 bud inner outer heart
  frame stem water:3/4 water:4/4 bud inner outer
  frame stem water:4/4 water:1/4 bud inner

panel drummer drum=side at=1950,0
  arc   body   gold 16 -230,1010 100 0 360
  line  body   gold 10 -230,870 -270,480
  line  body   white 28 -470,0 -410,250 -270,440 -120,250 -170,0 -80,0
  curve dhak   red 36 120,690 380,760 590,560 590,420 500,300 220,250 40,400
  curve dhak   white 18 110,660 -20,570 45,430 170,520 110,660
  line  raised gold 10 -200,830 -50,820 30,970
  line  raised white 6 50,1010 150,1170
  line  struck gold 8 -210,800 -160,660 -70,650
  line  struck white 4 -40,630 50,560
  curve plume1 green 26 470,700 300,980 400,1250 560,980 470,700
  curve plume2 blue 26 520,680 500,980 720,1180 730,860 520,680
  frame body dhak raised plume1
  frame body dhak raised plume1
  frame body dhak struck plume2
  frame body dhak struck plume2

panel wheel drum=side at=-2050,1850
  arc   rim    blue 54 0,0 450 0 360
  arc   hub    red 8 0,0 45 0 360
  curve spoke1 gold 9 0,100 90,270 -60,385
  curve spoke1 gold 9 -100,0 -270,90 -385,-60
  curve spoke1 gold 9 0,-100 -90,-270 60,-385
  curve spoke1 gold 9 100,0 270,-90 385,60
  curve spoke2 gold 9 50,87 213,189 141,363
  curve spoke2 gold 9 -87,50 -189,213 -363,141
  curve spoke2 gold 9 -50,-87 -213,-189 -141,-363
  curve spoke2 gold 9 87,-50 189,-213 363,-141
  curve spoke3 gold 9 87,50 279,57 303,244
  curve spoke3 gold 9 -50,87 -57,279 -244,303
  curve spoke3 gold 9 -87,-50 -279,-57 -303,-244
  curve spoke3 gold 9 50,-87 57,-279 244,-303
  frame rim hub spoke1
  frame rim hub spoke2
  frame rim hub spoke3

panel pradip drum=side at=2050,1700
  curve bowl   red 44 -420,40 0,-50 420,40 0,-480 -420,40
  curve beads  gold 9 -220,-70 0,-170 220,-70
  line  wick   white 5 0,40 0,200
  curve left   flame 26 0,30 -260,220 -90,580 170,220 0,30
  curve tall   flame 28 0,30 -220,220 0,660 220,220 0,30
  curve right  flame 26 0,30 -170,220 90,580 260,220 0,30
  frame bowl wick beads:1/2 tall
  frame bowl wick beads:2/2 left
  frame bowl wick beads:1/2 left
  frame bowl wick beads:2/2 tall
  frame bowl wick beads:1/2 right
  frame bowl wick beads:2/2 right
