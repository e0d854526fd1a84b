// Mazes that several tests use, each as it would be written in a file.
import ./maze_file { Sketch }

pub const shipped: [u8] = embed "../mazes/three-more.txt"

pub const paddling_pool = `
  name: Paddling Pool
  tip: Keep the water on the ball's side.
  water: A 8, C 12
  pumps: C to B
  #########*#
  #C     #/B#
  #      #  #
  ########  #
  #Ao ####  #
  #\\ ####  #
  ###    1  #
  ###\\\\\  #
  ########  #
  ########  #
  ########  #
  ###########
  `

pub const old_friend = `
  name: Old Friend
  water: A 12, C 18
  pumps: C to B
  #############*#
  #C        ##/B#
  #         #/  #
  ##########/   #
  #Ao  #####    #
  #\\  #####    #
  ###      1    #
  ###\\\\\\\    #
  ##########    #
  ##########    #
  ###############
  `

pub const flume_again = `
  name: Flume Again
  pumps: A to D, C to E
  water: A 17, E 8
  ##*###################
  ##E\####/Ao \#####  D#
  ##  \###     #####   #
  ##   \##     #####   #
  ##\  /##\   /#####   #
  ###\ ####\ /######\ /#
  ####4#####1########2##
  #### \\###  ////// B##
  ####   \##\         ##
  ####C   \##\\      /##
  #####     3       /###
  #####   //////////####
  ######################
  `

pub const too_little = `
  name: Too Little
  water: A 8, C 10
  pumps: C to B
  #########*#
  #C     #/B#
  #      #  #
  ########  #
  #Ao ####  #
  #\\ ####  #
  ###    1  #
  ###\\\\\  #
  ########  #
  ########  #
  ########  #
  ###########
  `

pub const plughole = `
  name: Plughole
  water: A 4
  #####
  #Ao #
  #\ /#
  ##1##
  #B  *
  # \\#
  # ###
  # ###
  # ###
  #####
  `

pub const chimney = `
  name: Chimney
  water: A 2, B 1
  ##*##
  ##B##
  ##1##
  ##o##
  ##A##
  #####
  `

pub const adrift = `
  name: Adrift
  water: A 3
  ##*##
  ##B##
  ##1##
  ## ##
  ##o##
  ##A##
  #####
  `

pub const nine_locks = `
  name: Nine Locks
  water: A 4, C 3, E 3, G 3, I 3
  ####################*#
  #oA#B#C#D#E#F#G#H#I#J#
  ## # # # # # # # # # #
  ## 1 2 3 4 5 6 7 8 9 #
  ######################
  `

pub const left_ajar = `
  name: Left Ajar
  water: A 9, B 3, C 18
  pumps: C to B
  open: 3, 2
  #############*####
  #C        ##/B####
  #         #/  ####
  ##########/   2D #
  #Ao  #####    #  #
  #\\  #####    #  #
  ###   1E 3    #  #
  ###\\\\\\\    #  #
  ##########    #  #
  ##########    #  #
  ##################
  `

pub const level_pools = `
  name: Level Pools
  water: A 12, C 18, D 2
  pumps: C to B
  open: 2
  ################*#
  ####C        ##/B#
  ####         #/  #
  #############/   #
  #D 2Ao  #####    #
  ####\\  #####    #
  ######      1    #
  ######\\\\\\\    #
  #############    #
  #############    #
  ##################
  `

pub const teaspoon = `
  name: Teaspoon
  water: A 60
  pumps: A to B, B to C, C to A
  ###*################
  #o# ################
  #A#                #
  # #                #
  # #                #
  #      #############
  #\\ ################
  ####################
  #B#C               #
  ###                #
  ###                #
  ###                #
  ###                #
  ####################
  `

// The picture in a file of one maze. Every other line has a colon.
pub fn picture_of(file: Str) -> Text { file.lines().filter(line => not line.has(':')).join("\n") }

// A dry maze with this picture, and any pumps as they'd be written in a file.
pub fn sketch_of(picture: Str, pumps: Str = "") -> Sketch {
  pumps_line = if pumps.is_empty() { "" } else { "pumps: {pumps}" }
  maze_file.mazes_in("name: Sample\n{pumps_line}\n{picture}")[0]
}

// Left Ajar's picture, under another name and other lines.
pub fn ajar_as(name: Str, lines: [Str]) -> Text {
  "name: {name}\n{lines.join("\n")}\n{left_ajar.lines()[4..].join("\n")}"
}

pub const ajar_water_and_pumps = "water: A 9, B 3, C 18\npumps: C to B"

pub fn overflow() -> Text { ajar_as("Overflow", [ajar_water_and_pumps, "open: 2"]) }
