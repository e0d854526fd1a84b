name: Turn of the Tide
tip: The ball doesn't come down the way it went up.
water: A 32
pumps: A to B, B to A, B to C
###################*#
#Ao ######B       #C#
#   ###/ #        # #
#\   //  #        # #
##\      #        # #
###\\    ########## #
#######\  ######### #
########\  ######## #
#########\  ####### #
##########\  ////// #
###########\  1     #
############\\#######
#####################
