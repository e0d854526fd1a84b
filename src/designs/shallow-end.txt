name: The Shallow End
tip: Try `open 1`, and watch the ball. Then find it enough water to float out.
water: A 12, C 18
pumps: C to B
#############*#
#C        ##/B#
#         #/  #
##########/   #
#Ao  #####    #
#\\  #####    #
###      1    #
###\\\\\\\    #
##########    #
##########    #
###############
