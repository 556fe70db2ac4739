pattern,frames,brightness
white,300,100
red,60,20
green,60,20
rest,30,0
red,60,40
green,60,40
rest,30,0
red,60,60
green,60,60
rest,30,0
