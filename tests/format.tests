// `format` draws the combined grid as text.

import gridalign { compare }
import ../helpers { words }

test "a table has a line for the columns' marks only if there are any" {
  expect compare(words("a b"), words("a c")).format(word => word) == "     -  +\n  a  b  c\n"
  expect compare(words("a b"), words("a b")).format(word => word) == "  a  b\n"
}

test "a table marks moved, removed and inserted lines, and leaves a gap where the last two cross" {
  changes = compare(words("a b c d / e f g h / i j k l"), words("c a b X / g e f Y / P Q R S"))
  expect changes.format(word => word) == """
       >        -  +
       c  a  b  d  X
       g  e  f  h  Y
    -  k  i  j  l
    +  P  Q  R     S

    """
}
