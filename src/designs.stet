// The mazes, easiest first. picture.stet has the key to the pictures.
import ./puzzle { Design }

pub const all: List<Design> = [
  Design {
    name: "The Shallow End",
    tip: "Try `open 1`, and watch the ball. Then find it enough water to float out.",
    picture: `
      #############*#
      #C        ##/B#
      #         #/  #
      ##########/   #
      #Ao  #####    #
      #\\  #####    #
      ###      1    #
      ###\\\\\\\    #
      ##########    #
      ##########    #
      ###############
      `,
    water: [12, 0, 18],
    pumps: "CB",
    par: 3,
  },
  Design {
    name: "The U-Bend",
    tip: "A floating ball ignores the floor. It only rolls once it's aground.",
    picture: `
      ##############*#
      #Ao   #D   ##/C#
      #     #    #/  #
      #\   /#    3   #
      ##\ /#######\ /#
      ###1#########2##
      ###  ######// ##
      ###\   B      ##
      ####\\\\\\\   ##
      ################
      `,
    water: [14, 0, 7, 0],
    pumps: "BC BD",
    par: 6,
  },
  Design {
    name: "Turn of the Tide",
    tip: "The ball doesn't come down the way it went up.",
    picture: `
      ###################*#
      #Ao ######B       #C#
      #   ###/ #        # #
      #\   //  #        # #
      ##\      #        # #
      ###\\    ########## #
      #######\  ######### #
      ########\  ######## #
      #########\  ####### #
      ##########\  ////// #
      ###########\  1     #
      ############\\#######
      #####################
      `,
    water: [32, 0, 0],
    pumps: "AB BA BC",
    par: 7,
  },
  Design {
    name: "The Lock Stairs",
    tip: "Shut each gate behind you, and the same water can lift the ball twice.",
    picture: `
      ###################*#
      #E     ###########/D#
      #      ##########/  #
      ###########//////   #
      #Ao ######/  C  3   #
      #   ######      #\  #
      #\  ###////     #####
      ##\  #/   2     #####
      ###\  1   ###########
      ####\\\  B###########
      #######   ###########
      #####################
      `,
    water: [12, 0, 0, 11, 12],
    pumps: "BC EC",
    par: 7,
  },
  Design {
    name: "The Flume",
    tip: "Put the water away before you drop the ball, and fetch it when you need it.",
    picture: `
      ##*###################
      ##E\####/Ao \#####  D#
      ##  \###     #####   #
      ##   \##     #####   #
      ##\  /##\   /#####   #
      ###\ ####\ /######\ /#
      ####4#####1########2##
      #### \\###  ////// B##
      ####   \##\         ##
      ####C   \##\\      /##
      #####     3       /###
      #####   //////////####
      ######################
      `,
    water: [17, 0, 0, 0, 8],
    pumps: "AD CE",
    par: 8,
  },
  Design {
    name: "Half Measures",
    tip: "Too much water carries the ball past the drain. Measure some out.",
    picture: `
      ###################*#
      ########/A#B    ##/D#
      #######/  #     #/  #
      ######/   #     #   #
      #o###/    #     3   #
      # ##/     #######\ /#
      #         ######## ##
      #\\\#\ /########## ##
      ######1#########// ##
      #####\ C      2    ##
      ######\\\\\\\\\\#####
      #####################
      `,
    water: [27, 0, 0, 0],
    pumps: "AD BA",
    par: 10,
  },
  Design {
    name: "The Deep End",
    tip: "Down, up, down and up again, with hardly a bucket to spare.",
    picture: `
      #####################*#
      ###########/C#######/E#
      ##########/  ######/  #
      ########//   ######\ /#
      #Ao ####      ###### ##
      #   ####2##\   #####4##
      #   #### ###\   ###/ ##
      #\  ###/ ####\  ##/  ##
      ##\ ##/ B#####\ 3  D ##
      ###1#/   ######\\\\\ ##
      ###    ############# ##
      ###\\##################
      #######################
      `,
    water: [12, 11, 0, 0, 0],
    pumps: "BC DE",
    par: 13,
  },
]
