// The twelve orchards of the season, from the easiest to the hardest.
import ./orchard { Orchard }

pub data Level { name: Text, note: Text, orchard: Orchard }

pub const levels: List<Level> = [
  Level {
    name: "First Rung",
    note: "One ladder and one tree. A fruit counts if its center is inside the triangle, or on its edge.",
    orchard: Orchard.from_map(1, """
      . . . ^ . . . . . . . . .
      . . . . . . o . . . . . ^
      . ^ . . . . . . . . o . .
      . . o . . 1 1 1 . . . . .
      . . . . 1 1 1 1 1 . . . .
      . . . . 1 1 1 1 1 . . ^ .
      ^ . . . . 1 1 1 . . . . .
      . . o . . . . . . . o . .
      . . . . . ^ . . . . . . .
      . . . . . . . . ^ . . . .
      """),
  },
  Level {
    name: "Elbow Room",
    note: "Two ladders now. They can't overlap, touch or share a foot.",
    orchard: Orchard.from_map(2, """
      . . . . ^ . . ^ . . . . .
      . . . . . o . . . . . . .
      . o . . 1 1 . o . . . ^ .
      . . . 1 1 1 1 . . . . . .
      . . . 1 1 1 o 1 1 . . o .
      . . ^ . 1 . 1 1 1 1 . . .
      . . . . o . . 1 1 1 . . .
      . . . . . . . . 1 . . . .
      . . . . ^ . . . . . o . .
      . . . . . . o . . ^ . . ^
      """),
  },
  Level {
    name: "Pear Corner",
    note: "Pears hang higher than apples, so their ladder needs a narrower stance.",
    orchard: Orchard.from_map(2, """
      . . . . . . . . . o . . .
      . o . o . . . . . . . . .
      . . . . . ^ . . 2 2 . . .
      . . . 1 1 . o 2 2 2 . ^ .
      . . 1 1 1 1 . . 2 2 . . .
      . . 1 1 1 1 . . . . . . .
      . o . 1 1 1 . 1 o . . o .
      . . . . . . . . . . ^ . .
      . . . o . o . ^ . . . . .
      . ^ . . ^ . . . . . . . ^
      """),
  },
  Level {
    name: "Plum High",
    note: "Plums hang highest of all. Keep a ladder's feet within five paces.",
    orchard: Orchard.from_map(3, """
      . . ^ . o . ^ . . o . o .
      . . . . . . . . . 2 . . .
      . . 3 3 . . . . 2 2 2 . .
      o . 3 3 3 o . . 2 2 o . .
      . . . 3 . . . o . . . . .
      . ^ . . o . 1 1 . . . . .
      . . . . 1 1 1 1 1 . . ^ .
      . . o . . 1 1 1 1 . o . .
      . . . . o . . . . . . . .
      ^ . . . . . ^ . . . . ^ .
      """),
  },
  Level {
    name: "The Long Rows",
    note: "From here on, some fruit has to be left for the birds.",
    orchard: Orchard.from_map(3, """
      . o . . . . . o . . ^ . .
      ^ . . . . . . . . . . . .
      . o 1 1 1 1 1 1 1 1 1 o .
      . . . o . o . o . . . . .
      . . . 2 2 2 2 2 2 2 . o .
      . o . . . . . . . . . . .
      . . ^ . 3 3 3 3 3 . . . .
      . . . . . o . o . . o . ^
      ^ . . . ^ . . . . ^ . . .
      . . . . . . . . . . . . .
      """),
  },
  Level {
    name: "Fairy Ring",
    note: "The old folk planted in a circle, and never said why.",
    orchard: Orchard.from_map(3, """
      . . . ^ . . o . o . . . .
      ^ . . . . 1 1 1 . . . . ^
      . . o . 1 . . o 2 o . . .
      . . . 1 . . . . . 2 . . .
      ^ . . 1 . . 3 3 . 2 . . .
      . . . 1 . 3 3 o . 2 . . ^
      . . o 1 o . . . . 2 . . .
      . . . . 1 . o . 2 o . o .
      . . o . . 1 1 1 . . . . .
      . . . ^ . . . . . o . ^ .
      """),
  },
  Level {
    name: "The Old Giant",
    note: "Three grafts on one trunk, with the plums at the very top.",
    orchard: Orchard.from_map(3, """
      ^ . . o . . . . . o . . .
      . . . . . . o . . . ^ . .
      . o . . o 1 1 1 o . . . .
      . . ^ . 1 2 2 2 1 . . . ^
      . . . 1 2 3 3 3 2 1 . o .
      ^ . o 1 2 3 3 3 2 1 . . .
      . . . . 1 2 2 2 1 . . . .
      . . . o . 1 1 1 o . o . .
      . . . . . o . . . . . ^ .
      . . . . ^ . . o . o . . .
      """),
  },
  Level {
    name: "Four Winds",
    note: "Five trees and four ladders. Someone will have to stretch.",
    orchard: Orchard.from_map(4, """
      . o . . . o . o . . . o .
      ^ . 2 2 . . . . . 3 3 . .
      . 2 2 2 . ^ . . 3 3 3 . ^
      . . 2 o . . 1 . . 3 . . .
      . o . . . 1 1 1 . o . . .
      . . . o . 1 1 1 . . ^ . o
      . . 3 . ^ . 1 . . 2 . . .
      o 3 3 3 . . o . 2 2 2 . .
      . . 3 3 . . . . . 2 2 . ^
      . o . o . o . . ^ . . o .
      """),
  },
  Level {
    name: "Crossed Paths",
    note: "The greediest ladder gets in everyone's way.",
    orchard: Orchard.from_map(4, """
      . o . . . ^ . . . . o . .
      ^ . 1 1 . . . . o 2 2 . ^
      . . o 1 1 . . . 2 2 . . .
      . . . . 1 1 o 2 2 o . o .
      . o . . o 3 3 3 . . . . .
      . . . . . 3 3 3 o . . . .
      . . ^ . 2 2 o 1 1 . ^ . .
      . . . 2 2 . . . 1 1 . . .
      . . 2 2 o . . ^ . 1 1 . o
      ^ . o . . . o . o . . . .
      """),
  },
  Level {
    name: "Patchwork",
    note: "Every kind grows beside every other. Go wide, or go high?",
    orchard: Orchard.from_map(4, """
      . . . ^ . o . o . o . ^ .
      . o 1 . 2 . 1 . 2 . 1 . o
      . . . 3 o 1 . 3 . 1 . . .
      . o 2 . 1 . 2 o 1 . 2 . ^
      . . . 1 . 3 . 1 . 3 . o .
      . . 1 . 2 o 1 . 2 . 1 . .
      ^ . . 3 . 1 . 3 o 1 o . .
      . o 2 . 1 . 2 . 1 . 2 . o
      . . . ^ . . . o . . . ^ .
      ^ . o . o . . . . . . . .
      """),
  },
  Level {
    name: "Serpentine",
    note: "The whole crew is out, along the bed of an old stream.",
    orchard: Orchard.from_map(5, """
      ^ . . o . o . . o . o . ^
      . o 1 1 1 1 2 2 2 2 . . .
      . 1 1 . . o . o . 2 2 o .
      o 3 3 o . . . . . . . . .
      . . 3 3 3 2 2 2 1 1 o . ^
      . ^ . . . . . 2 1 1 1 . .
      . . o . ^ . . o . . 3 3 o
      . . 2 2 . o . . . 3 3 . .
      ^ . . 2 2 1 1 1 1 1 . ^ .
      . o . . . . . . o . o . .
      """),
  },
  Level {
    name: "Harvest Home",
    note: "The last orchard of the year. Supper is waiting in the barn.",
    orchard: Orchard.from_map(5, """
      ^ . o . . o . . . ^ . o .
      . . 1 1 . . 3 3 o . 2 . ^
      . 1 1 1 1 . 3 3 . 2 2 2 .
      . . 1 1 . . o . o . 2 . o
      o . . o . 2 2 2 . . o . .
      . 3 3 . 2 2 2 2 o 1 1 . o
      o 3 3 3 o 2 2 . 1 1 1 1 .
      . . 3 . . . o . . 1 1 . .
      ^ . . . . 1 1 1 . . . . o
      . o . o . o . . o . . ^ .
      """),
  },
]
