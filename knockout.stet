// A double-elimination tournament, for a program in C to call.
