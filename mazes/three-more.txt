name: Pull the Plug
tip: The way out is in the floor, and a floating ball can't sink to it.
water: A 19, B 4, C 8
pumps: B to C

##############
#C       #####
#        #####
####1#########
#### ###///###
#o## ##/  2 B#
#A        #  #
#\\\\\\   #  #
#######   3  #
###########  #
###########\ #
############*#


name: Two Jugs
tip: Draining 9 is too little, and 15 too much. Find something in between.
water: A 23
pumps: A to B, B to A, B to C, C to A

####*###########
#o## ###########
#A## ###########
#      #########
#\\    #########
###\   ##B  #C #
####\   #   #  #
#####   #   #  #
################


name: Downhill Only
tip: With no pumps, water that's gone down stays down. Keep some for later.
water: A 17, B 2, D 4

##################
#Ao    ###########
#      ###########
#\     1C    #####
##2#####     #####
## #####3#########
## ##### ##////###
## ##### #/  4D ##
## B         #   *
##\\\\\\\\\  # \\#
##############5###
###########E     #
##################
