name: Slow to Pass
water: A 6, B 0, C 0, D 1, E 1, F 1, G 1, H 1, I 1, J 1, K 1, L 1, M 1, N 1, O 1, P 1, Q 1, R 1, S 1, T 98, U 0, V 0
pumps: A to B, B to C, C to A, T to U, T to V, U to T, U to V, V to T, V to U
###*######################
#o# #B#C  ####N6O#P7Q9R8S#
#A  ######################
#\\ #D1E#F2G#H3I#J4K#L5M##
##########################
#T      #U      #V      ##
#       #       #       ##
#       #       #       ##
#       #       #       ##
#       #       #       ##
#       #       #       ##
#       #       #       ##
#       #       #       ##
#       #       #       ##
#       #       #       ##
#       #       #       ##
#       #       #       ##
#       #       #       ##
#       #       #       ##
##########################
