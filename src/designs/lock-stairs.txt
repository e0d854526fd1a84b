name: The Lock Stairs
tip: Shut each gate behind you, and the same water can lift the ball twice.
water: A 12, D 11, E 12
pumps: B to C, E to C
###################*#
#E     ###########/D#
#      ##########/  #
###########//////   #
#Ao ######/  C  3   #
#   ######      #\  #
#\  ###////     #####
##\  #/   2     #####
###\  1   ###########
####\\\  B###########
#######   ###########
#####################
