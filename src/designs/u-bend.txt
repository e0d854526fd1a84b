name: The U-Bend
tip: A floating ball ignores the floor. It only rolls once it's aground.
water: A 14, C 7
pumps: B to C, B to D
##############*#
#Ao   #D   ##/C#
#     #    #/  #
#\   /#    3   #
##\ /#######\ /#
###1#########2##
###  ######// ##
###\   B      ##
####\\\\\\\   ##
################
