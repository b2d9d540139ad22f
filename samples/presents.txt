diapers
bibs
sox
socks
Diapers
crib
#undo
stuffed animal
board books
