name: The Deep End
tip: Down, up, down and up again, with hardly a bucket to spare.
water: A 12, B 11
pumps: B to C, D to E
#####################*#
###########/C#######/E#
##########/  ######/  #
########//   ######\ /#
#Ao ####      ###### ##
#   ####2##\   #####4##
#   #### ###\   ###/ ##
#\  ###/ ####\  ##/  ##
##\ ##/ B#####\ 3  D ##
###1#/   ######\\\\\ ##
###    ############# ##
###\\##################
#######################
