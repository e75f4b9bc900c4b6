limit 100                    # watts on one circuit
lamp gold watts=2.5 color=ffb020
drum gate frame=200

panel sun drum=gate
  arc disk gold 48 0,0 150 0 360
  arc rays gold 36 0,0 300 0 360
  frame disk rays:1/3        # all of the disk, and every third ray from the first
  frame disk rays:2/3
  frame disk rays:3/3
