# Club Knockout Bracket

A double-elimination tournament bracket, as a library for a program in C.
