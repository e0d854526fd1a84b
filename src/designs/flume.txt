name: The Flume
tip: Put the water away before you drop the ball, and fetch it when you need it.
water: A 17, E 8
pumps: A to D, C to E
##*###################
##E\####/Ao \#####  D#
##  \###     #####   #
##   \##     #####   #
##\  /##\   /#####   #
###\ ####\ /######\ /#
####4#####1########2##
#### \\###  ////// B##
####   \##\         ##
####C   \##\\      /##
#####     3       /###
#####   //////////####
######################
