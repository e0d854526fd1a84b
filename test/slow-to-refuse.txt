name: Slow to Refuse
water: A 0, B 8, C 150, D 2, E 1, F 1, G 1, H 1, I 1, J 1, K 1, L 1, M 1, N 1, O 1, P 1, Q 1, R 1, S 1, T 1, U 1, V 1, W 1, X 1, Y 1, Z 1
pumps: C to B, C to A, B to A, B to C, A to B, A to C
*#########################
#A    #B      6C         #
#     1       #          #
#     #       #          #
#     #       #          #
#     #       #          #
#     2       #          #
#     #       #          #
#     3       #          #
#     #       #          #
#     4       #          #
#     #       #          #
#     5       #          #
#     #       #          #
#     #       #          #
#     #       #          #
##########################
###P#Q#R#S#T#U#V#W#X#Y#Z##
#oD#E#F#G#H#I#J#K#L#M#N#O#
##########################
