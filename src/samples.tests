// Mazes that several tests use. Each is a whole maze file, unless its name ends in `_picture`.
import ./designs
import ./maze_file { Sketch }

pub const shipped: [u8] = embed "../mazes/three-more.txt"

// The ball has to drop into B and roll to the right before it can rise. A holds 2 buckets, B holds
// 7, C holds 1 and D holds 6.
pub const dip_picture = `
  ######*########
  #oA###C#D     #
  #1####2########
  # B    ########
  #\\\\\ ########
  ###############
  `

pub const pool = `
  name: Pool
  tip: Mind: it's wet.
  water: C 2, A 3
  pumps: C to B, B to A
  ######*#
  #A o#/B#
  #\  1  #
  ######2#
  ####C  #
  ########
  `

pub const paddling_pool = `
  name: Paddling Pool
  tip: Keep the water on the ball's side.
  water: A 8, C 12
  pumps: C to B
  #########*#
  #C     #/B#
  #      #  #
  ########  #
  #Ao ####  #
  #\\ ####  #
  ###    1  #
  ###\\\\\  #
  ########  #
  ########  #
  ########  #
  ###########
  `

pub const plughole = `
  name: Plughole
  water: A 4
  #####
  #Ao #
  #\ /#
  ##1##
  #B  *
  # \\#
  # ###
  # ###
  # ###
  #####
  `

pub const chimney = `
  name: Chimney
  water: A 2, B 1
  ##*##
  ##B##
  ##1##
  ##o##
  ##A##
  #####
  `

pub const adrift = `
  name: Adrift
  water: A 3
  ##*##
  ##B##
  ##1##
  ## ##
  ##o##
  ##A##
  #####
  `

pub const nine_locks = `
  name: Nine Locks
  water: A 4, C 3, E 3, G 3, I 3
  ####################*#
  #oA#B#C#D#E#F#G#H#I#J#
  ## # # # # # # # # # #
  ## 1 2 3 4 5 6 7 8 9 #
  ######################
  `

pub const left_ajar = `
  name: Left Ajar
  water: A 9, B 3, C 18
  pumps: C to B
  open: 3, 2
  #############*####
  #C        ##/B####
  #         #/  ####
  ##########/   2D #
  #Ao  #####    #  #
  #\\  #####    #  #
  ###   1E 3    #  #
  ###\\\\\\\    #  #
  ##########    #  #
  ##########    #  #
  ##################
  `

pub const level_pools = `
  name: Level Pools
  water: A 12, C 18, D 2
  pumps: C to B
  open: 2
  ################*#
  ####C        ##/B#
  ####         #/  #
  #############/   #
  #D 2Ao  #####    #
  ####\\  #####    #
  ######      1    #
  ######\\\\\\\    #
  #############    #
  #############    #
  ##################
  `

pub const teaspoon = `
  name: Teaspoon
  water: A 60
  pumps: A to B, B to C, C to A
  ###*################
  #o# ################
  #A#                #
  # #                #
  # #                #
  #      #############
  #\\ ################
  ####################
  #B#C               #
  ###                #
  ###                #
  ###                #
  ###                #
  ####################
  `

pub const ajar_water_and_pumps = "water: A 9, B 3, C 18\npumps: C to B"

// These borrow another maze's picture.
pub const overflow: Str = ajar_as("Overflow", [ajar_water_and_pumps, "open: 2"])

pub const too_little: Str =
  variant_of(paddling_pool, "Too Little", ["water: A 8, C 10", "pumps: C to B"])

pub const old_friend: Str = variant_of(designs.file_named("shallow-end.txt"), "Old Friend", [
  "water: A 12, C 18", "pumps: C to B",
])

pub const flume_again: Str = variant_of(designs.file_named("flume.txt"), "Flume Again", [
  "pumps: A to D, C to E",
  "water: A 17, E 8",
])

// The picture in a file of one maze. Every other line has a colon.
pub fn picture_of(file: Str) -> Text { file.lines().filter(line => not line.has(':')).join("\n") }

// A file with the picture of `original`, under another name and other lines.
fn variant_of(original: Str, name: Str, lines: [Str]) -> Text {
  "name: {name}\n{lines.join("\n")}\n{picture_of(original)}"
}

pub fn ajar_as(name: Str, lines: [Str]) -> Text { variant_of(left_ajar, name, lines) }

// A dry maze with this picture, and any pumps as they'd be written in a file.
pub fn sketch_of(picture: Str, pumps: Str = "") -> Sketch {
  pumps_line = if pumps.is_empty() { "" } else { "pumps: {pumps}" }
  maze_file.mazes_in("name: Sample\n{pumps_line}\n{picture}")[0]
}
