# rekey
A map that moves from one key scheme to another while it's in use.
