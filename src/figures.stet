// The caller's figures. Each is a set pattern of steps, and each step takes one turn of the game.
import ./floor { Hold, Shift }

// The dancers make the shift, and then take hands in the hold.
pub table Step    | shift: Shift    | hold: Hold | call: Str {
  set             | :stand          | :across    | "Set to the dancer opposite!"
  turn            | :cross_over     | :across    | "Both hands, and turn half way!"
  link_arms       | :stand          | :sides     | "Face along the line, and link arms!"
  swing           | :change_sides   | :sides     | "Swing into each other's places!"
  right_across    | :cross_over     | :across    | "Right hands across the set!"
  left_along      | :change_sides   | :sides     | "Left hands along the line!"
  chain_right     | :change_sides   | :sides     | "Right hands, and pass on!"
  chain_left      | :change_middles | :middles   | "Left hands to the next!"
  first_corners   | :first_corners  | :corners   | "Look to your corner! First corners, cross!"
  second_corners  | :second_corners | :corners   | "Second corners, cross!"
  circle_four     | :circle_four    | :across    | "In fours, one place round, and face across!"
  circle_eight    | :circle_eight   | :across    | "All eight, one place round, and face across!"
  cast_off        | :cast_off       | :across    | "Top couple to the bottom, and the rest move up!"
  middles_cross   | :middles_cross  | :middles   | "Middles, cross over and join hands! Ends, across!"
  slip_up         | :one_line_slips | :across    | "The window side, slip up one place!"
  under_the_arch  | :change_sides   | :sides     | "Under your neighbour's arm!"
  bow_and_curtsey | :stand          | :across    | "Bow and curtsey!"
}

pub table Figure    | title: Str          | steps: [Step] {
  set_and_turn      | "Set and turn"      | [:set, :turn]
  arming            | "Arming"            | [:link_arms, :swing]
  rights_and_lefts  | "Rights and lefts"  | [:right_across, :left_along, :right_across]
  grand_chain       | "Grand chain"       | [:chain_right, :chain_left, :chain_right]
  corners           | "Corners"           | [:first_corners, :second_corners]
  hands_four        | "Hands four"        | [:circle_four, :circle_four]
  great_ring        | "Great ring"        | [:circle_eight, :circle_eight, :circle_eight]
  cast_off          | "Cast off"          | [:cast_off, :middles_cross]
  thread_the_needle | "Thread the needle" | [:slip_up, :under_the_arch]
  honours           | "Honours"           | [:bow_and_curtsey]
}
