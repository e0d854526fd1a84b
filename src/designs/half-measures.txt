name: Half Measures
tip: Too much water carries the ball past the drain. Measure some out.
water: A 27
pumps: A to D, B to A
###################*#
########/A#B    ##/D#
#######/  #     #/  #
######/   #     #   #
#o###/    #     3   #
# ##/     #######\ /#
#         ######## ##
#\\\#\ /########## ##
######1#########// ##
#####\ C      2    ##
######\\\\\\\\\\#####
#####################
