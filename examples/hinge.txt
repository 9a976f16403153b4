[0001] FIG. 1 shows a hinge 10 with a lever 12.
[0002] The hinge 10 is made of type 316 steel, and is 2.5 mm thick.
[0003] FIG. 2 shows washers 22 under the arm 12.
