Diapers, 98%
Onesies, 97%
Baby wipes, 95%
Board books, 95%
Blanket, 92%
Stuffed animal, 90%
Bibs, 88%
Burp cloths, 85%
Swaddles, 85%
Socks, 82%
Pajamas, 80%
Bottles, 80%
Pacifiers, 78%
Hooded towel, 75%
Gift card, 75%
Teether, 72%
Rattle, 70%
Baby lotion, 68%
Washcloths, 65%
Crib sheets, 62%
Diaper cream, 60%
Bath toys, 58%
Hat, 55%
Sleep sack, 55%
Diaper bag, 50%
Play mat, 48%
Thermometer, 45%
#1 Dad mug, 45%
Bébé robe, 42%
Brush & comb, 40%
I <3 Mom bib, 38%
Pony, 0%
