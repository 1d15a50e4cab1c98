import ./samples { house_with }

test "a plan shows walls, windows, doors and shade" {
  expect plan_of(house_with("n1+n2+n3 n6 e3+e4+e5 s3 s4 w3")) == """
            n1     n2       n3     n4       n5     n6
       ####oooooooooooooooooooo###################oooo####
    w1 ##               |. . . . . . . .|. . . . . . . .## e1
       ##   parlor 7     .  kitchen 4  .x. . dairy 5 . .##
    w2 ##               |. . . . . . . .|. . . . . . . .## e2
       ##------   ------+---------------+------   ------##
    w3 oo               |. . . . . . . .|               oo e3
       ##   library 7    . . hall 6  . .|   pantry 7    oo
    w4 ##               |. . . . . . . .|               oo e4
       ##---------------+------   ------+------xxx------oo
    w5 ##:::::::::::::::|               |               oo e5
       ##:: bedroom 0 ::x   nursery 9      workshop 7   ##
    w6 ##:::::::::::::::|               |               ## e6
       ####################oooo###oooo####################
            s1     s2       s3     s4       s5     s6
    """
}
